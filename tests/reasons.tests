// Items that fail together may share a reason, but a reason mustn't move to another item.
import batchcheck { check, Length, Options, Outcome, Promise }
import random
import ./faulty { must_fail, Small }
import ./subjects { import_row, rows }

const rolled_back = Outcome<Int>.failed("rolled back")

fn is_bad(row: Int) -> Bool { row < 0 }

// Keeps the promise. Each item that fails gets the outcome that `failure_at` has for its position.
fn importing(
  promise: Promise,
  batch: [Int],
  failure_at: fn(Int) -> Outcome<Int>,
) -> List<Outcome<Int>> {
  List.filled_by(batch.size, at => {
    has_failed = is_bad(batch[at]) or must_fail(promise, batch, at, is_bad)
    if has_failed { failure_at(at) } else { import_row(batch[at]) }
  })
}

fn own_failure(row: Int) -> Outcome<Int> {
  if is_bad(row) { import_row(row) } else { rolled_back }
}

test "bad items that get each other's reasons are a permutation" {
  promise = each(Promise.all_or_nothing, :per_chunk(1), :per_chunk(3))
  report = check(rows, promise, batch => {
    var bad = batch.filter(is_bad)
    importing(promise, batch, at => {
      if is_bad(batch[at]) { import_row(bad.pop() else panic("it's listed")) } else { rolled_back }
    })
  })

  expect report.findings.any(finding => {
    finding.cause is :permutation and finding.example.items.sorted() == [-2, -1]
  })
}

test "a reason that moves to a good item is wrong for the bad one" {
  report = check([1, 2, -1], :all_or_nothing, batch => {
    importing(:all_or_nothing, batch, at => own_failure(batch[(at - 1).floor_mod(batch.size)]))
  })

  expect report.findings.any(finding => {
    finding.example.items == [1, -1] and finding.example.symptoms == [none, :wrong_reason]
  })
}

test "the first bad item's reason may be shared, but not with another chunk's lone bad item" {
  promise = each(Promise.all_or_nothing, :stops_at_first_failure, :per_chunk(1), :per_chunk(3))
  report = check(rows, promise, batch => {
    importing(promise, batch, _ => import_row(batch.first_where(is_bad) else panic("one failed")))
  })

  expect report.is_independent() == (promise is not :per_chunk(_))
  expect report.findings.all(finding => finding.symptom == :wrong_reason)
}

test "a reason that's taken from another chunk is found though chunks are long" {
  length = each(50, 100, 1000)
  report = check(rows, :per_chunk(length), batch => {
    first_bad = batch.first_where(is_bad) else return batch.map(import_row)
    batch.chunks(length)
      .map(chunk => importing(:all_or_nothing, chunk, _ => import_row(first_bad)))
      .join([])
  })

  expect report.findings.any(finding => {
    finding.symptom == :wrong_reason and finding.example.items.size == length + 1
  })
}

test "every item may give a general reason, even alone" {
  report = check(rows, :per_chunk(3), batch => importing(:per_chunk(3), batch, _ => rolled_back))
  expect report.problems() == ""
}

test "a chunk may share the reason of its last bad item" {
  report = check(rows, :per_chunk(3), batch => importing(:per_chunk(3), batch, at => {
    chunk = batch[at - at % 3..].first_items(3)
    import_row(chunk.last_where(is_bad) else panic("one failed"))
  }))

  expect report.problems() == ""
}

test "only a chunk's first bad item need give its reason, though the rest give that of a sample" {
  report = check(rows, :per_chunk(3), batch => importing(:per_chunk(3), batch, at => {
    is_first = not batch[at - at % 3..at].any(is_bad)
    if is_first and batch[at] != -1 { own_failure(batch[at]) } else { rolled_back }
  }))

  expect report.problems() == ""
}

type Sharing = own_reasons | that_of_one_bad_item | general_reason

// The outcomes of items that all have to fail, of which at least one is bad.
fn failed_together(group: [Int], edit rng: random.Rng) -> List<Outcome<Int>> {
  sharing = Sharing.all[rng.below(Sharing.all.size)]
  bad = group.filter(is_bad)
  shared = import_row(bad[rng.below(bad.size)])
  group.map(row => match sharing {
    :own_reasons => own_failure(row)
    :that_of_one_bad_item => shared
    :general_reason => rolled_back
  })
}

test "a kept promise passes however each group of items that fail together shares its reasons" (
  chunk: Small?,
  seed: Int,
) {
  var rng = random.new(seed)
  promise: Promise = if chunk is some(length) { :per_chunk(length) } else { :all_or_nothing }
  report = check(
    rows + [-3],
    promise,
    batch => {
      if batch is [row] { return [import_row(row)] }
      batch.chunks(chunk else batch.size)
        .map(group => {
          if group.any(is_bad) { failed_together(group, edit rng) } else { group.map(import_row) }
        })
        .join([])
    },
    Options { limits: [8], seed },
  )

  expect report.problems() == ""
}

type Chunk = Int where 1 <= it <= 60
type BadRows = Int where 1 <= it <= 6

// Where a failed chunk gets its reason, in a function that keeps only one for the whole batch.
type Source = first_bad_item | last_bad_item | lowest_row

test "one reason for every chunk passes only if no allowed batch could show it" (
  source: Source,
  chunk: Chunk,
  bad_rows: BadRows,
  neighbors: Chunk?,  // The most that an item may have, if there's a limit.
  seed: Int,
) {
  report = check(
    [1, 2, 3] + List.filled_by(bad_rows, at => -1 - at),
    :per_chunk(chunk),
    batch => {
      bad = batch.filter(is_bad)
      importing(:per_chunk(chunk), batch, _ => import_row(match source {
        :first_bad_item => bad[0]
        :last_bad_item => bad[bad.size - 1]
        :lowest_row => bad.min() else panic("one failed")
      }))
    },
    Options { limits: [], max_length: neighbors.map(most => Length(most + 1)), repeats: 1, seed },
  )

  has_second_chunk = chunk <= (neighbors else chunk)
  expect report.is_independent() == (bad_rows == 1 or not has_second_chunk)
}
