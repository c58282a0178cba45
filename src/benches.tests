// Sets up a bench, for the tests of the modules that use one.
import /batchcheck { is_exact }
import ./bench { Bench }
import ./budget { Budget }
import ./outcome { Outcome, Reply }

// Establishes the solo results, with no cap on the calls.
pub fn uncapped<Item: Owned + Copy>(
  samples: [Item],
  ask: fn([Item], [Text]) -> Reply<Int>,
) -> Bench<Item, Int> {
  var budget = Budget.new(none)
  bench.establish(samples, :per_item, :by_position, 1, edit budget, ask, is_exact)
}

// Answers each number with itself.
pub fn echo(numbers: [Int], _labels: [Text]) -> Reply<Int> {
  :outcomes(numbers.map(number => Outcome.ok(number)))
}
