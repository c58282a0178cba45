import /batchcheck { is_exact }
import ./alignment { Shift }
import ./benches { echo, uncapped }
import ./finding { SizeEffect }

// Each of the samples 0 to 3 is its own index, and its own answer when it's alone. `calls` is how
// many may be made to look into the batch.
fn diagnosed(
  batch: [Size],
  answers: fn([Int]) -> List<Int>,
  calls: Size? = none,
) -> Finding<Int, Int> {
  digits = uncapped([0, 1, 2, 3], echo)
  trial = digits.submit(batch, (numbers, labels) => echo(answers(numbers), labels), is_exact)
  var made = 0
  diagnose(trial, batch, [0, 1, 2, 3], [], Options {}, next => {
    if calls == made { fail OutOfCalls {} }
    made += 1
    digits.submit(next, (numbers, labels) => echo(answers(numbers), labels), is_exact)
  })
}

test "a sort is a permutation" {
  found = diagnosed([0, 1, 3, 2], numbers => numbers.sorted())
  expect found.cause is :permutation and found.example.items == [3, 2]
}

test "a duplicate that's dropped is a shift" {
  found = diagnosed([0, 1, 1, 2], numbers => Set.of(numbers).keys())
  expect found.cause is :shift(Shift { from: 2, places: -1 }) and found.example.items == [1, 1, 2]
}

test "a duplicate that's dropped from the end is blamed on its twin" {
  found = diagnosed([0, 2, 1, 1], numbers => Set.of(numbers).keys())
  expect found.symptom == :miscounted and found.example.items == [1, 1]
  expect found.cause is :neighbor_effect(evidence) and evidence.restored.items == [1, 0]
}

test "a neighbor that only matters in a long batch is still blamed" {
  found = diagnosed([1, 3, 3, 3, 3, 3, 3], numbers => {
    numbers.map(number => if numbers.size >= 5 and numbers.has(3) { 3 } else { number })
  })

  expect found.example.items == [1, 0, 0, 0, 3]
  expect found.cause is :neighbor_effect(evidence) and evidence.neighbor == 4
}

test "no neighbor is blamed where only removing one helps" {
  found = diagnosed([0, 1, 2, 3, 0, 1, 2], numbers => copy numbers.first_items(4))
  expect found.cause is :size_effect(effect) and not effect.varies_with_neighbors
  expect found.example.items.size == 5
}

test "neighbors that change an answer but never restore it are mentioned, and not blamed" {
  found = diagnosed([0, 1, 2], numbers => {
    List.filled_by(numbers.size, at => numbers[..at + 1].sum() + at)
  })

  expect found.cause is :size_effect(SizeEffect { victim: 1, varies_with_neighbors: true })
}

test "a fault that goes away partway through the search is blamed on nobody" {
  var faulty_calls = each(1..33)  // The whole search takes 33 calls.
  found = diagnosed([1, 2], numbers => {
    if numbers.size == 1 { return copy numbers }
    faulty_calls -= 1
    if faulty_calls >= 0 and numbers.has(2) { [9, 9] } else { copy numbers }
  })

  expect found.cause is :unrepeatable
}

test "a replacement that only sometimes cures gets no neighbor blamed" {
  var cures = 2
  found = diagnosed([1, 2], numbers => {
    if numbers == [1, 0] { cures -= 1 }
    if numbers.size == 1 or (numbers == [1, 0] and cures >= 0) { copy numbers } else { [9, 9] }
  })

  expect found.cause is :unrepeatable
}

test "a neighbor is blamed where only a mixture of others is a cure" {
  found = diagnosed([1, 1, 1], numbers => {
    if numbers.size == 3 and Set.of(numbers).size < 3 { [9, 9, 9] } else { copy numbers }
  })

  expect found.cause is :neighbor_effect(evidence) and evidence.restored.items == [1, 0, 2]
}

test "a batch that's wrong for a different item each time is unrepeatable" {
  var pairs = 0
  found = diagnosed([1, 2], numbers => {
    if numbers.size == 1 { return copy numbers }
    pairs += 1
    if pairs % 2 == 0 { [numbers[0], 9] } else { [9, numbers[1]] }
  })

  expect found.cause is :unrepeatable
}

test "an example isn't shrunk into a different fault" {
  found = diagnosed([0, 1, 2, 3], numbers => match numbers.size {
    4 => [9, 9, 9, 9]
    2 | 3 => []
    else => copy numbers
  })

  expect found.symptom == :wrong_answer and found.example.items.size == 4
}

test "neighbors that only change another item's outcome aren't mentioned" {
  found =
    diagnosed([1, 2], numbers => if numbers.size == 2 { [9, 9 + numbers[0]] } else { copy numbers })
  expect found.cause is :size_effect(SizeEffect { victim: 0, varies_with_neighbors: false })
}

test "a cause that the reply shows is kept when the calls run out, with the smallest example so far" {
  (calls, smallest) = each((0, 6), (1, 2))
  found = diagnosed([3, 2, 1, 0, 1, 2], numbers => numbers.sorted(), calls)
  expect found.cause is :permutation and found.example.items.size == smallest
}

fn upset_by_two(numbers: [Int]) -> List<Int> {
  if numbers.size > 1 and numbers.has(2) { numbers.map(_ => 9) } else { copy numbers }
}

test "a neighbor effect is unexplained until the last call that confirms it" {
  // It takes 2 cuts, 10 repeats, 2 replacements and 20 confirmations.
  found = diagnosed([1, 2], upset_by_two, calls: each(0..34))
  expect found.cause is :unexplained and found.symptom == :wrong_answer
  expect found.example.items == [1, 2]
  expect diagnosed([1, 2], upset_by_two, calls: 34).cause is :neighbor_effect(_)
}

test "an unexplained batch has the smallest example so far" {
  found = diagnosed([1, 2, 0, 0, 0, 0], upset_by_two, calls: 1)
  expect found.cause is :unexplained and found.example.items == [1, 2]
}

fn sums(numbers: [Int]) -> List<Int> {
  List.filled_by(numbers.size, at => numbers[..at + 1].sum() + at)
}

test "a size effect is unexplained until it's known whether neighbors change the outcome" {
  var needed = 0
  _ = diagnosed([0, 1], numbers => {
    needed += 1
    sums(numbers)
  })

  // One of those calls was the wrong batch itself.
  expect diagnosed([0, 1], sums, calls: needed - 2).cause is :unexplained
  expect diagnosed([0, 1], sums, calls: needed - 1).cause
    is :size_effect(SizeEffect { victim: 1, varies_with_neighbors: true })
}
