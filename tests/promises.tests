// Failures that spread further than was promised, or not as far.
import batchcheck { BlindCheck, check, Length, Options, Outcome, Promise }
import sim
import tasks
import ./reports { kinds }
import ./subjects { imports, is_bad, keeping, promises, quick, Refused, samples }

// Keeps the promise. The items that fail together share a reason, which depends on the batch.
fn citing(promise: Promise, numbers: [Int]) -> List<Outcome<Int>> {
  keeping(promise, numbers, group => {
    first_bad = group.find_where(is_bad) else panic("the group has a bad item")
    List.filled(group.size, Outcome<Int>.failed("item {first_bad} is bad"))
  })
}

fn refuses_bad_items(numbers: [Int]) -> List<Outcome<Int>> {
  if numbers.any(number => number < 0) { fail Refused {} }
  imports(numbers)
}

test "a function passes under the promise that it keeps, and under no other" {
  promised = promises[each(0..4)]
  kept = promises[each(0..4)]
  report = check(samples, promised, numbers => citing(kept, numbers), quick)
  expect report.is_independent() == (promised == kept)
}

type FewNumbers = List<i8> where it.size <= 8

test "a kept promise passes with any samples" (promise: Promise, more: FewNumbers, seed: Int) {
  report = check(more.map(Int) + [1, 2], promise, numbers => citing(promise, numbers), Options {
    ..quick,
    max_length: 40,  // A generated chunk length may be in the billions.
    seed,
  })

  expect report.is_independent()
}

type Short = Int where 1 <= it <= 40
type FewLimits = List<Short> where it.size <= 2
type Bad = Int where -8 <= it <= -1

// A failure that takes down its chunk of `kept` items, or with none the whole batch, can be told
// from the promised one exactly when the two would cut the longest batch allowed in different
// places.
test "a promise of chunks passes exactly when it's kept in every batch that's allowed" (
  promised: Short,
  kept: Short?,
  only_with: Bad?,  // If this is given, batches without it are treated as promised.
  limits: FewLimits,
  max_length: Short?,
  seed: Int,
) {
  allowed = max_length else Int.max_value()
  behavior: Promise = if kept is some(length) { :per_chunk(length) } else { :all_or_nothing }
  report = check(
    [3, 1, 4, -1, -2, -3, -4, -5, -6, -7, -8],
    :per_chunk(promised),
    numbers => {
      expect numbers.size <= allowed
      is_spared = only_with is some(bad) and not numbers.has(bad)
      citing(if is_spared { :per_chunk(promised) } else { behavior }, numbers)
    },
    Options { limits: limits.map(limit => Length(limit)), max_length, repeats: 1, seed },
  ) catch BlindCheck(why) {
    expect max_length == 1 and why == :no_batch
    return
  }

  expect max_length != 1
  expect report.is_independent() == (min(promised, allowed) == min(kept else allowed, allowed))
}

// How a function that cuts a long batch into pieces might mishandle a bad item.
type Slip = contained_in_its_piece | unnoticed_in_later_pieces | undoes_earlier_pieces | fails_all

fn slipping(slip: Slip, promise: Promise, limit: Short, numbers: [Int]) -> List<Outcome<Int>> {
  if numbers.size <= limit { return citing(promise, numbers) }

  later = numbers[limit..]
  match slip {
    :contained_in_its_piece => numbers.chunks(limit).map(piece => citing(promise, piece)).join([])
    :unnoticed_in_later_pieces =>
      citing(promise, numbers[..limit] + later.map(number => number.abs()))
    :undoes_earlier_pieces =>
      citing(if later.any(number => number < 0) { :all_or_nothing } else { promise }, numbers)
    :fails_all => citing(:all_or_nothing, numbers)
  }
}

// Tries the bad item at every position of every batch that's allowed.
fn can_be_seen(slip: Slip, promise: Promise, limit: Short, max_length: Short) -> Bool {
  for length in 1..=max_length {
    for position in 0..length {
      numbers = List.filled_by(length, at => if at == position { -1 } else { 1 })
      promised = citing(promise, numbers).map(outcome => outcome is :ok(_))
      if slipping(slip, promise, limit, numbers).map(outcome => outcome is :ok(_)) != promised {
        return true
      }
    }
  }

  false
}

test "a slip past a limit for just one bad sample passes only if no allowed batch could show it" (
  promise: Promise,
  slip: Slip,
  only_with: Bad,
  limit: Short,
  max_length: Short,
  seed: Int,
) {
  report = check(
    [3, 1, 4, -1, -2, -3, -4, -5, -6, -7, -8],
    promise,
    numbers => {
      is_spared = numbers.any(number => number < 0 and number != only_with)
      if is_spared { citing(promise, numbers) } else { slipping(slip, promise, limit, numbers) }
    },
    Options { limits: [limit], max_length, repeats: 1, seed },
  ) catch BlindCheck(why) {
    expect max_length == 1 and why == :no_batch
    return
  }

  expect max_length != 1
  expect report.is_independent() == not can_be_seen(slip, promise, limit, max_length)
}

test "failing the whole call keeps a promise of all or nothing" {
  expect check(samples, :all_or_nothing, refuses_bad_items, quick).is_independent()
}

test "a failure that spreads too far is blamed on the bad item" {
  report = check(samples, promises[each(0..3)], refuses_bad_items, quick)
  expect kinds(report) == [:neighbor_effect] and report.findings[0].symptom == :needless_failure
  expect report.findings[0].cause is :neighbor_effect(blame)
    and blame.spoiled.items[blame.neighbor] < 0
    and blame.restored.outcome(blame.victim) is some(:ok(_))
}

test "being atomic only within a chunk breaks a promise of all or nothing" {
  report = check(samples, :all_or_nothing, numbers => citing(:per_chunk(8), numbers), quick)
  expect kinds(report) == [:broken_promise] and report.findings[0].example.items.size == 9
}

test "being atomic only within a chunk for one of several bad samples breaks the promise too" {
  // The other bad samples are refused up front, and this one is only noticed as its chunk is saved.
  noticed_late = each(-1, -3, -8)
  (chunk, options) = each((500, Options {}), (100, Options { limits: [100], max_length: 101 }))
  report = check([1, 2, 3, -1, -2, -3, -4, -5, -6, -7, -8], :all_or_nothing, numbers => {
    _ = refuses_bad_items(numbers.filter(number => number != noticed_late))
    citing(:per_chunk(chunk), numbers)
  }, options)

  expect kinds(report) == [:broken_promise] and report.findings[0].example.items.size == chunk + 1
}

test "the items after a stop still need outcomes" {
  report = check(samples, :stops_at_first_failure, numbers => {
    first_bad = numbers.find_where(number => number < 0) else return imports(numbers)
    imports(numbers[..first_bad + 1])
  }, quick)

  expect kinds(report) == [:neighbor_effect] and report.findings[0].symptom == :miscounted
}

test "a bad item that gets through is a lost failure, and not a broken promise" {
  report = check(samples, :all_or_nothing, numbers => {
    _ = refuses_bad_items(numbers.first_items(8))
    imports(numbers.map(number => number.abs()))
  }, quick)

  expect kinds(report) == [:size_effect] and report.findings[0].symptom == :lost_failure
  expect report.findings[0].example.items.size == 9
}

test "a bad item that's given another's reason is a neighbor effect" {
  report = check(samples, :per_item, numbers => {
    imports(numbers.map(number => if number < 0 { numbers.min() else number } else { number }))
  }, quick)

  expect kinds(report) == [:neighbor_effect] and report.findings[0].symptom == :wrong_reason
}

test "a panic counts as a failure if the tester isolates the call" {
  sim.allow_panics(1000)
  report = check(
    [1, 2],
    :per_item,
    numbers => tasks.isolated(() => {
      if numbers.size > 3 { panic("the buffer is full") }
      imports(numbers)
    }),
    Options { max_length: 4 },
  )

  expect kinds(report) == [:size_effect] and report.findings[0].example.items.size == 4
}
