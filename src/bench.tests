import /batchcheck { is_exact }
import ./benches { uncapped }

fn moody(words: [Text], _labels: [Text]) -> Reply<Int> {
  if words.has("rejected") { return :rejected("refused") }

  var outcomes = List<Outcome<Int>>()
  for word in words {
    match word {
      "failed" => outcomes.push(:failed("no"))
      "dropped" => {}
      "doubled" => outcomes.grow_by(2, :ok(0))
      else => outcomes.push(:ok(word.size))
    }
  }

  :outcomes(outcomes)
}

const moods: List<Text> = ["fine", "failed", "rejected", "dropped", "doubled"]

test "a solo result is an answer, a failure, a rejection or a miscount" {
  expect uncapped(moods, moody).solos
    == [:ok(4), :failed("no"), :rejected("refused"), :miscounted(0), :miscounted(2)]
}

test "a trial records what was sent, what came back and which items were wrong" {
  bench = uncapped(moods, moody)
  expect bench.submit([1, 0, 0], moody, is_exact).is_right()

  trial = bench.submit([2, 0], moody, is_exact)
  expect trial.items == ["rejected", "fine"]
  expect trial.reply is :rejected(_)
  expect trial.symptoms == [none, :needless_failure]
}

test "a solo result that depends on the call before it is refused" {
  var previous = 0
  expect uncapped([0, 0, 5], (numbers, _) => {
    outcomes = numbers.map(number => Outcome.ok(max(number, previous)))
    previous = numbers[0]
    :outcomes(outcomes)
  }) fails UnstableSample { index: 1 }
}
