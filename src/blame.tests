import /batchcheck { is_exact }
import ./benches { uncapped }
import ./outcome { Outcome, Reply }

// Every answer is 0 if the batch has at least `needed` twos, unless it's a batch of one.
fn upset_by_twos(numbers: [Int], needed: Int) -> Reply<Int> {
  is_upset = numbers.size > 1 and numbers.count(number => number == 2) >= needed
  :outcomes(numbers.map(number => Outcome.ok(if is_upset { 0 } else { number })))
}

fn isolated(
  victim: Size,
  wrong: [Size],
  right: [Size],
  run: fn([Int], [Text]) -> Reply<Int>,
) -> Blame<Int, Int>? {
  digits = uncapped([0, 1, 2], run)
  spoiled = digits.submit(wrong, run, is_exact)
  restored = digits.submit(right, run, is_exact)
  isolate(victim, spoiled, restored, batch => digits.submit(batch, run, is_exact))
}

test "of several culprits, the example keeps just enough that replacing one is a cure" {
  needed = each(1, 2, 4)
  blame = isolated(
    3,
    [2, 0, 2, 1, 2, 0, 2],
    [0, 0, 0, 1, 0, 0, 0],
    (numbers, _) => upset_by_twos(numbers, needed),
  ) else panic("nobody was blamed")

  expect blame.spoiled.items.count(number => number == 2) == needed
  expect blame.spoiled.items[blame.neighbor] == 2

  var replaced = copy blame.spoiled.items
  replaced[blame.neighbor] = 0
  expect blame.restored.items == replaced
}

test "nobody is blamed where the same batch was both right and wrong" {
  var pairs = 0
  expect isolated(0, [1, 2], [1, 2], (numbers, _) => {
    if numbers.size == 2 { pairs += 1 }
    upset_by_twos(numbers, pairs)
  }) is none
}
