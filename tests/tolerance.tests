import batchcheck { check, Options, Outcome, UnstableSample }
import random
import ./reports { kinds }
import ./subjects { quick }

fn is_close(answer: F64, alone: F64) -> Bool { (answer - alone).abs() < 0.001 }

// The rounding depends on the batch's length, as a vectorized kernel's does.
fn halves(numbers: [F64]) -> List<Outcome<F64>> {
  numbers.map(number => Outcome.ok(number / 2.0 + F64(numbers.size) * 1e-9))
}

test "rounding is a size effect, unless the tester allows for it" {
  // The first two answers are close to each other, and mustn't be taken for one another.
  samples = [1.0, 1.001, 5.0]
  expect check(samples, :per_item, halves, quick).findings[0].cause is :size_effect(_)
  expect check(samples, :per_item, halves, quick, is_close: is_close).is_independent()
}

test "a permutation is recognized through rounding" {
  report =
    check([5.0, 1.0], :per_item, numbers => halves(numbers.reversed()), quick, is_close: is_close)
  expect kinds(report) == [:permutation]
}

// The first two answers are close to each other.
const with_twins: List<F64> = [1.0, 1.001, 5.0, 9.0]

test "chunks that change places are a permutation, though two answers are close" {
  report = check(
    with_twins,
    :per_item,
    numbers => numbers.chunks(100).map(halves).reversed().join([]),
    Options { limits: [100] },
    is_close: is_close,
  )

  expect kinds(report) == [:permutation]
}

test "losing the first outcome of a long batch is a shift, though two answers are close" {
  report = check(
    with_twins,
    :per_item,
    numbers => halves(if numbers.size > 100 { numbers[1..] } else { numbers }),
    Options { limits: [100] },
    is_close: is_close,
  )

  expect report.findings.any(finding => finding.cause is :shift(shift) and shift.places == -1)
}

test "a fault that needs both of two close answers is still blamed on one of them" {
  report = check(with_twins, :per_item, numbers => {
    halves(
      if numbers.has(1.0) and numbers.has(1.001) { numbers.map(_ => 0.0) } else { copy numbers }
    )
  }, quick, is_close: is_close)

  expect kinds(report) == [:neighbor_effect]
  expect report.findings[0].example.items == [1.0, 1.001]
}

test "an error beyond the tolerance is still found" {
  report = check([5.0, 1.0], :per_item, numbers => {
    halves(numbers.map(number => number + (numbers[0] - number) / 100.0))
  }, quick, is_close: is_close)

  expect kinds(report) == [:neighbor_effect]
}

test "the tolerance applies to solo results too" {
  var rng = random.new(0)
  expect check(
    [5.0, 1.0],
    :per_item,
    numbers => jittery(numbers, edit rng),
    quick,
  ) fails UnstableSample { .. }
  report =
    check([5.0, 1.0], :per_item, numbers => jittery(numbers, edit rng), quick, is_close: is_close)
  expect report.is_independent()
}

fn jittery(numbers: [F64], edit rng: random.Rng) -> List<Outcome<F64>> {
  numbers.map(number => Outcome.ok(number + rng.float() * 1e-6))
}
