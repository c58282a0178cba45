// Correct functions that reply by position, for the other tests to break. A negative number is a
// bad item.
import batchcheck { Options, Outcome, Promise }

// One small limit keeps a test quick.
pub const quick = Options { limits: [8] }

pub data Refused {}

pub const samples: List<Int> = [3, 1, -7, 4, -2]

pub fn square(number: Int) -> Outcome<Int> {
  if number < 0 { :failed("{number} is negative") } else { :ok(number * number) }
}

pub fn squares(numbers: [Int]) -> List<Outcome<Int>> { numbers.map(square) }

// An import of rows, where each bad one has a reason of its own.
pub const rows: List<Int> = [1, 2, 3, -1, -2]

// The rows from 1 to `last`, and the two bad ones.
pub fn rows_up_to(last: Size) -> List<Int> { List.filled_by(last, at => at + 1) + [-1, -2] }

pub fn is_bad(row: Int) -> Bool { row < 0 }

pub fn import_row(row: Int) -> Outcome<Int> {
  if is_bad(row) { :failed("bad {-row}") } else { :ok(row * row + 1) }
}

pub fn imports(batch: [Int]) -> List<Outcome<Int>> { batch.map(import_row) }

pub const promises: List<Promise> = [
  :per_item,
  :stops_at_first_failure,
  :per_chunk(3),
  :all_or_nothing,
]

// An import that keeps the promise. `fail_all` is given a batch or a chunk that has a bad row, and
// returns the failure that each of its rows gets if the promise fails it.
pub fn keeping(
  promise: Promise,
  batch: [Int],
  fail_all: fn([Int]) -> List<Outcome<Int>> = own_failures,
) -> List<Outcome<Int>> {
  first_bad = batch.find_where(is_bad) else return imports(batch)
  match promise {
    :per_item => imports(batch)
    :stops_at_first_failure => imports(batch[..first_bad + 1]) + fail_all(batch)[first_bad + 1..]
    :per_chunk(length) => batch.chunks(length)
      .map(chunk => if chunk.any(is_bad) { fail_all(chunk) } else { imports(chunk) })
      .join([])
    :all_or_nothing => fail_all(batch)
  }
}

pub const rolled_back = Outcome<Int>.failed("rolled back")

// The bad rows give their own reasons, and the others are rolled back.
pub fn own_failures(group: [Int]) -> List<Outcome<Int>> {
  group.map(row => if is_bad(row) { import_row(row) } else { rolled_back })
}

pub fn all_rolled_back(group: [Int]) -> List<Outcome<Int>> { group.map(_ => rolled_back) }
