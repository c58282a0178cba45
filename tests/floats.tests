// The proofs are about Ints. A float can also be infinite, or NaN, which doesn't equal itself.
import batchcheck { check, Options, Outcome, Promise, UnstableSample }
import ./faulty { Defects, Refusal, Subject }
import ./reports { kinds, summary }
import ./subjects { quick, samples }

const nan = 0.0 / 0.0

fn succeed(answers: [F64]) -> List<Outcome<F64>> { answers.map(answer => Outcome.ok(answer)) }

test "padding of NaN that's left in the reply isn't a permutation" {
  report = check([1.0, 2.0], :per_item, numbers => {
    succeed(if numbers.size == 3 { numbers + [nan] } else { copy numbers })
  }, quick)

  expect kinds(report) == [:size_effect] and report.findings[0].symptom == :miscounted
}

// By this rule infinity is close to every finite answer, and not to itself.
fn is_within_a_thousandth(answer: F64, alone: F64) -> Bool {
  (answer - alone).abs() <= 0.001 * max(answer.abs(), alone.abs())
}

test "an item's own solo answer is right, even if the tolerance says that it isn't close" {
  report = check(
    [1.0, 2.0, 0.0],
    :per_item,
    numbers => succeed(numbers.map(number => 1.0 / number)),
    quick,
    is_close: is_within_a_thousandth,
  )

  expect report.problems() == ""
}

test "neighbors haven't changed an outcome that's NaN among all of them" {
  with_twos = each(nan, 7.0)
  report = check([1.0, 2.0], :per_item, numbers => {
    garbage = if numbers.has(2.0) { with_twos } else { nan }
    succeed(numbers.map(number => if numbers.size == 3 { garbage } else { number }))
  }, quick)

  expect report.findings[0].cause is :size_effect(effect)
    and effect.varies_with_neighbors == not with_twos.is_nan()
}

test "a sample whose solo answer is NaN is refused, since no answer could equal it" {
  expect check([1.0, 2.0, nan], :per_item, succeed, quick) fails UnstableSample { index: 2 }
}

// The same outcomes with rounding errors. The largest answer overflows, and padding is NaN.
fn as_floats(outcomes: [Outcome<Int>]) -> List<Outcome<F64>> {
  List.filled_by(outcomes.size, at => match outcomes[at] {
    :ok(0) => :ok(nan)
    :ok(16) => :ok(F64.infinity())
    :ok(answer) => :ok(F64(answer) + F64(outcomes.size + at) * 1e-9)
    :failed(reason) => :failed(reason)
  })
}

test "a function gets the same findings whether it answers in Ints or in floats" (
  promise: Promise,
  defects: Defects,
  refusal: Refusal?,
  seed: Int,
) {
  subject = Subject { promise, defects, refusal }
  options = Options { max_length: 10, repeats: 1, seed }
  exact = check(samples, promise, numbers => subject.run(numbers), options)
  rounded = check(
    samples,
    promise,
    numbers => as_floats(subject.run(numbers)),
    options,
    is_close: (answer, alone) => (answer - alone).abs() < 0.001,
  )

  expect summary(rounded) == summary(exact)
}
