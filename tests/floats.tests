// The proofs are about Ints. A float can also be infinite, or NaN, which doesn't equal itself.
import batchcheck { check, Kind, Outcome, Report }
import ./subjects { quick }

const nan = 0.0 / 0.0

fn succeed(answers: [F64]) -> List<Outcome<F64>> { answers.map(answer => Outcome.ok(answer)) }

fn kinds<Item: Owned + Copy>(report: Report<Item, F64>) -> List<Kind> {
  report.findings.map(finding => finding.cause.kind())
}

test "padding of NaN that's left in the reply isn't a permutation" {
  report = check([1.0, 2.0], :per_item, numbers => {
    succeed(if numbers.size == 3 { numbers + [nan] } else { copy numbers })
  }, quick)

  expect kinds(report) == [:size_effect] and report.findings[0].symptom == :miscounted
}

// By this rule infinity is close to every finite answer, and not to itself.
fn is_within_a_thousandth(answer: F64, alone: F64) -> Bool {
  (answer - alone).abs() <= 0.001 * max(answer.abs(), alone.abs())
}

test "an item's own solo answer is right, even if the tolerance says that it isn't close" {
  report = check(
    [1.0, 2.0, 0.0],
    :per_item,
    numbers => succeed(numbers.map(number => 1.0 / number)),
    quick,
    is_close: is_within_a_thousandth,
  )

  expect report.problems() == ""
}
