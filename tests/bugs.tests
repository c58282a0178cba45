// The usual tricks of bulk functions, each done wrong.
import batchcheck { check, Options, Outcome, Report, Shift }
import random
import ./reports { kinds }
import ./subjects { quick, Refused, samples, square, squares }

fn checked(run: fn([Int]) -> List<Outcome<Int>> fails Refused) -> Report<Int, Int> {
  check(samples, :per_item, run, quick)
}

test "a correct function has no findings" {
  report = check(samples, :per_item, squares)
  expect report.is_independent() and report.batches() > 500
  expect report.good_samples == 3 and report.bad_samples == 2
}

test "sorting and not restoring the order is a permutation" {
  report = checked(numbers => squares(numbers.sorted()))
  expect kinds(report) == [:permutation] and report.findings[0].example.items == [3, 1]
}

test "replying in the order that the work finished is a permutation" (seed: Int) {
  var rng = random.new(seed)
  report = checked(numbers => squares(rng.sample(numbers, numbers.size)))
  expect kinds(report) == [:permutation]
}

test "joining chunks in the wrong order is a permutation just past the limit" {
  report = checked(numbers => numbers.chunks(8).map(squares).reversed().flat_map(chunk => chunk))
  expect kinds(report) == [:permutation] and report.findings[0].example.items.size == 9
}

test "filtering out bad items is a miscount, and shifts the items after them" {
  report = checked(numbers => squares(numbers.filter(number => number >= 0)))
  expect kinds(report) == [:miscount, :shift]
  expect report.findings[0].example.items == [-7]
  expect report.findings[1].cause is :shift(Shift { from: 1, places: -1 })
}

test "dropping duplicates is a shift, or at the end a neighbor effect" {
  report = checked(numbers => squares(Set.of(numbers).keys()))
  expect kinds(report) == [:neighbor_effect, :shift]
  expect report.findings.map(finding => finding.example.items) == [[3, 3], [3, 3, 1]]
}

test "a stray outcome at the front is a shift, even where the batch starts with a duplicate" {
  report = checked(numbers => squares(if numbers.size > 1 { [0] + numbers } else { copy numbers }))
  expect kinds(report) == [:shift]
  expect report.findings[0].cause is :shift(Shift { from: 0, places: 1 })
}

test "an index that's off by one in long batches is a shift" {
  report =
    checked(numbers => squares(if numbers.size > 8 { numbers[1..] + [0] } else { copy numbers }))
  expect report.findings[0].cause is :shift(Shift { from: 1, places: -1 })
  expect report.findings[0].example.items.size == 9
}

test "padding to the largest item is a neighbor effect" {
  report = checked(numbers => numbers.map(number => {
    square(if number < 0 { number } else { numbers.max() else number })
  }))

  expect kinds(report) == [:neighbor_effect]
  expect report.findings[0].cause is :neighbor_effect(blame)
    and blame.spoiled.items == [3, 1]
    and blame.restored.items == [1, 1]
}

test "a bad item that any good neighbor pads into a good one is a neighbor effect" {
  report = check([3, 1, -7], :per_item, numbers => {
    squares(numbers.map(number => if number < 0 { numbers.max() else number } else { number }))
  }, quick)

  expect kinds(report) == [:neighbor_effect]
  expect report.findings[0].cause is :neighbor_effect(blame) and blame.restored.items == [-7, -7]
}

test "a limit on the good items alone is a size effect, though a bad neighbor would relieve it" {
  report = checked(numbers => {
    if numbers.count(number => number >= 0) > 8 { [] } else { squares(numbers) }
  })

  expect kinds(report) == [:size_effect] and report.findings[0].example.items.size == 9
}

test "size_of brings the smallest and the largest of many samples together" {
  many = List.filled_by(40, at => (at + 10) * 2 % 41)
  report = check(
    many,
    :per_item,
    numbers => squares(numbers.map(number => if numbers == [0, 40] { 1 } else { number })),
    Options { limits: [], partners: 1 },
    size_of: number => number,
  )

  expect kinds(report) == [:neighbor_effect]
}

test "a limit that the tester didn't know of is found exactly" {
  report = check(samples, :per_item, numbers => squares(numbers.first_items(13)), quick)
  expect kinds(report) == [:size_effect] and report.findings[0].example.items.size == 14
}

test "losing the last item of a full chunk is a size effect" {
  report = checked(numbers => {
    var outcomes = squares(numbers)
    if numbers.size % 8 == 0 { _ = outcomes.pop() }
    outcomes
  })

  expect kinds(report) == [:size_effect] and report.findings[0].example.items.size == 8
}

test "padding that's left in the reply is a size effect" {
  report = checked(numbers => {
    squares(if numbers.size > 1 and numbers.size % 2 == 1 { numbers + [0] } else { copy numbers })
  })

  expect kinds(report) == [:size_effect] and report.findings[0].example.items.size == 3
}

test "a surplus outcome in every reply is reported, though it leaves no solo results" {
  report = checked(numbers => squares([0] + numbers))
  expect kinds(report) == [:miscount] and report.batches() == samples.size
}

fn squares_of_ten_at_most(numbers: [Int]) -> List<Outcome<Int>> {
  if numbers.size > 10 { fail Refused {} }
  squares(numbers)
}

test "refusing long batches is a size effect, unless the tester gives that limit" {
  expect kinds(check([3, 1], :per_item, squares_of_ten_at_most, quick)) == [:size_effect]
  expect check([3, 1], :per_item, squares_of_ten_at_most, Options { max_length: 10 })
    .is_independent()
}

test "neighbors haven't changed a reason that has a new request number each time" {
  var request = 0
  report = check([3, 1, 4], :per_item, numbers => {
    request += 1
    numbers.map(number => {
      if numbers.size > 8 { :failed("request {request} is too long") } else { square(number) }
    })
  }, quick)

  expect report.findings[0].cause is :size_effect(effect) and not effect.varies_with_neighbors
}

// What a wrong answer depends on, apart from its batch.
type Noise = ticks_every(Period) | cycles_through(Period)
type Period = Int where 1 <= it <= 99

test "neighbors are said to change an outcome only if it depends on them" (
  depends_on_neighbors: Bool,
  noise: Noise?,
) {
  var calls = 0
  report = check([3, 1, 4], :per_item, numbers => {
    calls += 1
    if numbers.size < 3 { return squares(numbers) }

    from_neighbors = if depends_on_neighbors { numbers.sum() } else { 0 }
    from_noise = match noise {
      some(:ticks_every(period)) => calls / period
      some(:cycles_through(period)) => calls % period
      none => 0
    }

    numbers.map(_ => square(10 + from_neighbors + 100 * from_noise))
  }, quick)

  [finding] = report.findings else panic("there's one fault")
  expect finding.cause is :size_effect(effect)
    and (effect.varies_with_neighbors == depends_on_neighbors
      or (noise is not none and not effect.varies_with_neighbors))
}

test "a function that fails at random gets no neighbor blamed" {
  var rng = random.new(each(0..5))
  report = checked(numbers => {
    if numbers.size > 1 and rng.chance(0.5) { fail Refused {} }
    squares(numbers)
  })

  expect kinds(report) == [:unrepeatable]
}

test "effects with different symptoms are separate findings" {
  report = checked(numbers => {
    if numbers.size == 5 { return [] }
    if numbers.size == 6 or numbers == [1, 3] { fail Refused {} }
    squares(if numbers == [4, 3] { [5, 3] } else { copy numbers })
  })

  expect report.findings.map(finding => (finding.cause.kind(), finding.symptom)) == [
    (:neighbor_effect, :needless_failure),
    (:neighbor_effect, :wrong_answer),
    (:size_effect, :miscounted),
    (:size_effect, :needless_failure),
    (:size_effect, :wrong_reason),  // The refused batch of six starts with a bad item.
  ]
}

test "ten samples of a correct function take under a thousand calls" {
  var calls = 0
  report = check([1, 2, 3, 4, 5, 6, 7, 8, -1, -2], :per_item, numbers => {
    calls += 1
    squares(numbers)
  })

  expect report.is_independent() and calls < 1000
}
