// The proofs are about Ints. A float can also be infinite, or NaN, which doesn't equal itself.
import batchcheck { check, Kind, Outcome, Report, UnstableSample }
import ./subjects { quick }

const nan = 0.0 / 0.0

fn succeed(answers: [F64]) -> List<Outcome<F64>> { answers.map(answer => Outcome.ok(answer)) }

fn kinds<Item: Owned + Copy>(report: Report<Item, F64>) -> List<Kind> {
  report.findings.map(finding => finding.cause.kind())
}

test "padding of NaN that's left in the reply isn't a permutation" {
  report = check([1.0, 2.0], :per_item, numbers => {
    succeed(if numbers.size == 3 { numbers + [nan] } else { copy numbers })
  }, quick)

  expect kinds(report) == [:size_effect] and report.findings[0].symptom == :miscounted
}

// By this rule infinity is close to every finite answer, and not to itself.
fn is_within_a_thousandth(answer: F64, alone: F64) -> Bool {
  (answer - alone).abs() <= 0.001 * max(answer.abs(), alone.abs())
}

test "an item's own solo answer is right, even if the tolerance says that it isn't close" {
  report = check(
    [1.0, 2.0, 0.0],
    :per_item,
    numbers => succeed(numbers.map(number => 1.0 / number)),
    quick,
    is_close: is_within_a_thousandth,
  )

  expect report.problems() == ""
}

test "neighbors haven't changed an outcome that's NaN among all of them" {
  with_twos = each(nan, 7.0)
  report = check([1.0, 2.0], :per_item, numbers => {
    garbage = if numbers.has(2.0) { with_twos } else { nan }
    succeed(numbers.map(number => if numbers.size == 3 { garbage } else { number }))
  }, quick)

  expect report.findings[0].cause is :size_effect(effect)
    and effect.varies_with_neighbors == not with_twos.is_nan()
}

test "a sample whose solo answer is NaN is refused, since no answer could equal it" {
  expect check([1.0, 2.0, nan], :per_item, succeed, quick) fails UnstableSample { index: 2 }
}
