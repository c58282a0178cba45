// Whatever the samples and the cap, a pass rests on batches that could have shown a fault.
import batchcheck { BlindCheck, check, check_by_id, check_by_key, Length, Options, Promise, Report }
import ./faulty { Small, Tolerance }
import ./labeled { by_id, by_key, items_of, key_of }
import ./subjects { keeping, rows }

type GoodRows = List<Small> where 2 <= it.size <= 12
type Few = Size where it <= 4
type Longest = Length where 2 <= it <= 12

// A check of a correct function.
data Setup {
  good: GoodRows,
  bad_count: Few,
  promise: Promise,
  tolerance: Tolerance,
  is_ranked_downward: Bool,
  longest: Longest,
  partners: Small,
}

fn Setup.bad(self) -> List<Int> { List.filled_by(@bad_count, at => -1 - at) }

fn Setup.solo_calls(self) -> Size { 2 * (@good.size + @bad_count) }

fn Setup.is_close(self, answer: Int, alone: Int) -> Bool {
  alone - @tolerance.below <= answer <= alone + @tolerance.above
}

// Whether two good rows would be seen to be wrong if they had each other's answers.
fn Setup.are_apart(self, row: Int, other: Int) -> Bool {
  (answer, other_answer) = (row * row + 1, other * other + 1)
  not @is_close(answer, other_answer) or not @is_close(other_answer, answer)
}

fn Setup.has_two_apart(self) -> Bool {
  @good.any(row => @good.any(other => @are_apart(row, other)))
}

fn Setup.checked(self, max_calls: Length?, edit calls: List<List<Int>>) -> Report<Int, Int> {
  check(
    @bad() + @good.map(Int),
    @promise,
    batch => {
      calls.push(copy batch)
      keeping(@promise, batch)
    },
    Options { max_length: Length(@longest), partners: Length(@partners), repeats: 1, max_calls },
    row => if @is_ranked_downward { -row } else { row },
    (answer, alone) => @is_close(answer, alone),
  )
}

fn Setup.is_pair_apart(self, batch: [Int]) -> Bool {
  batch is [row, other] and row > 0 and other > 0 and @are_apart(row, other)
}

fn has_both_orders(batches: [List<Int>], bad: Int) -> Bool {
  batches.any(batch => batch is [first, second] and first == bad and second > 0)
    and batches.any(batch => batch is [first, second] and first > 0 and second == bad)
}

test "a pass has paired each bad sample both ways round, and two good ones that can be told apart" (
  setup: Setup,
) {
  for spare in 1..=20 {
    var calls = List<List<Int>>()
    report = setup.checked(setup.solo_calls() + spare, edit calls) catch BlindCheck(_) { continue }
    expect report.is_independent()
    expect setup.bad().all(bad => has_both_orders(calls, bad))
    expect calls.any(batch => setup.is_pair_apart(batch)) == setup.has_two_apart()
  }
}

test "a check starts with those pairs, the good one first" (setup: Setup) {
  if setup.bad_count == 0 and not setup.has_two_apart() { return }

  var calls = List<List<Int>>()
  _ = setup.checked(none, edit calls)
  batches = calls[setup.solo_calls()..]
  expect setup.is_pair_apart(batches[0]) == setup.has_two_apart()

  mixed = batches[if setup.has_two_apart() { 1 } else { 0 }..].first_items(2 * setup.bad_count)
  expect setup.bad().all(bad => has_both_orders(mixed, bad))
}

test "a pass takes one batch, and two for each bad sample, or three with a second chunk" (
  setup: Setup,
) {
  if setup.bad_count == 0 and not setup.has_two_apart() { return }

  has_second_chunk = setup.promise is :per_chunk(length) and length < setup.longest
  lowest = setup.solo_calls() + 1 + setup.bad_count * if has_second_chunk { 3 } else { 2 }
  var calls = List<List<Int>>()
  expect setup.checked(lowest - 1, edit calls) fails BlindCheck.too_few_calls
  expect setup.checked(lowest, edit calls).is_independent()
}

test "by id and by key, the opening pairs are made with the sample that size_of ranks smallest" {
  options = Options { max_calls: 60 }
  var calls = List<List<Int>>()
  report = if each(true, false) {
    check_by_id(rows, :per_item, sent => {
      calls.push(items_of(sent))
      by_id(sent)
    }, options, size_of: row => -row)
  } else {
    check_by_key(rows, :per_item, key_of, batch => {
      calls.push(copy batch)
      by_key(batch)
    }, options, size_of: row => -row)
  }

  expect report.is_independent()
  expect calls[55..] == [[3, 2], [3, -1], [-1, 3], [3, -2], [-2, 3]]
}
