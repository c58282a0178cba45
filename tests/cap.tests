// A cap on the calls stops a check, which then reports on the batches that it has judged.
import batchcheck {
  BlindCheck, check, check_by_id, check_by_key, Length, Options, Outcome, Promise, Report,
  TooFewGoodSamples, UnstableSample,
}
import ./labeled { by_id, by_key, items_of, key_of }
import ./reports { kinds, only_finding }
import ./subjects { imports, keeping, Refused, rows, rows_up_to }

data Counted { report: Report<Int, Int>, calls: Size }

fn counted(
  samples: [Int],
  max_calls: Length?,
  run: fn([Int]) -> List<Outcome<Int>> fails Refused,
  promise: Promise = :per_item,
) -> Counted {
  var calls = 0
  report = check(
    samples,
    promise,
    batch => {
      calls += 1
      run(batch)
    },
    Options { max_calls },
  )

  Counted { report, calls }
}

fn reverses(batch: [Int]) -> List<Outcome<Int>> { imports(batch).reversed() }

fn overshoots(batch: [Int]) -> List<Outcome<Int>> {
  batch.map(row => :ok(row * row + if batch.size > 1 { 2 } else { 1 }))
}

fn rolls_back(batch: [Int]) -> List<Outcome<Int>> { keeping(:all_or_nothing, batch) }

test "a cap that covers the check changes nothing" {
  Counted { report, calls } = counted(rows, each(none, 601, 602), imports)
  expect calls == 601 and report.is_independent() and not report.is_cut_short()
  expect "{report}" == "0 of 546 batches went wrong (samples: 3 good, 2 bad)."
}

test "a cap of one call less cuts the check short by a batch" {
  Counted { report, calls } = counted(rows, 600, imports)
  expect calls == 600 and report.is_independent() and report.is_cut_short()
  expect report.batches() == 545
}

type Way = position | id | key

test "a correct function passes a check that's cut short, however it replies" {
  options = Options { max_calls: 100 }
  var calls = 0
  report = match each(Way.all) {
    :position => check(rows, :per_item, batch => {
      calls += 1
      imports(batch)
    }, options)
    :id => check_by_id(rows, :per_item, sent => {
      calls += 1
      by_id(sent)
    }, options)
    :key => check_by_key(rows, :per_item, key_of, batch => {
      calls += 1
      by_key(batch)
    }, options)
  }

  expect calls == 100 and report.is_independent() and report.problems() == ""
  expect "{report}" == """
    0 of 45 batches went wrong (samples: 3 good, 2 bad).
    Stopped at the cap of 100 calls.
    """
}

test "a permutation is found under a cap" {
  report = counted([1, 2, 3], 100, reverses).report
  expect report.is_cut_short() and kinds(report) == [:permutation]
  expect report.findings[0].example.items.size == 2
}

test "a wrong batch is unexplained if the calls run out before its cause is found" {
  report = counted([1, 2, 3], 40, overshoots).report
  expect report.is_cut_short() and kinds(report) == [:unexplained]
  expect report.findings[0].symptom == :wrong_answer
  expect report.problems() == """
    1 of 1 batch went wrong (samples: 3 good, 0 bad).
    Stopped at the cap of 40 calls.
    No sample fails alone, so the promise wasn't tested.

    Unexplained in 1 batch: an item's answer isn't the one that it gets alone.
    The calls ran out before the cause was found.
      #  item  alone  in this batch
      0  1     2      3
      1  2     5      6
    """
}

test "earlier findings keep their causes" {
  report = counted([1, 2, 3], 300, overshoots).report
  expect kinds(report) == [:size_effect, :unexplained]
  expect report.findings[0].example.items.size == 2
}

test "a failure that spreads is found under a cap" {
  Counted { report, calls } = counted(rows, 500, rolls_back)
  expect calls == 500 and report.is_cut_short()

  found = report.findings[0]
  expect found.cause is :neighbor_effect(_)
  expect found.example.items.size == 2 and found.example.items.count(row => row < 0) == 1
}

test "a cap that covers a faulty function's check changes nothing" {
  report = counted(rows, 20_000, rolls_back).report
  expect not report.is_cut_short() and "{report}" == "{counted(rows, none, rolls_back).report}"
}

test "by id, a function that answers only the first copy is found under a cap" {
  var calls = 0
  report = check_by_id(
    rows,
    :per_item,
    sent => {
      calls += 1
      items = items_of(sent)
      by_id(sent.filter(each => items.find(each.item) == sent.find(each)))
    },
    Options { max_calls: 200 },
  )

  found = report.findings[0]
  expect calls == 200 and found.cause is :neighbor_effect(_)
  expect found.example.items is [first, second] and first == second
  expect found.example.symptoms == [none, :missing]
}

test "too few good samples are still refused, once each sample has been tried" {
  expect counted([1, -1], each(2, 21, 22, 100), imports) fails TooFewGoodSamples { found: 1 }
}

test "samples that are alike are still refused, once each has been tried" {
  expect counted([3, 3], each(2, 22, 23, 100), imports) fails BlindCheck.samples_alike
}

test "a max_length of 1 is still refused" {
  options = Options { max_length: 1, max_calls: each(1, 55, 57) }
  expect check(rows, :per_item, imports, options) fails BlindCheck.no_batch
}

test "a sample that's unstable on the last call is still refused" {
  var calls = 0
  expect counted(rows, 6, batch => {
    calls += 1
    imports(if calls == 6 { [7] } else { batch })
  }) fails UnstableSample { index: 4 }
}

test "a cap that leaves too few calls for batches is refused in place of a pass" {
  cap = each(1..=59)
  expect counted(rows, cap, imports) fails BlindCheck.too_few_calls
  if cap <= 55 {
    expect counted(rows, cap, reverses) fails BlindCheck.too_few_calls
  }

  expect counted(rows, 60, imports).report.batches() == 5
  expect "{BlindCheck.too_few_calls}".starts_with("max_calls is too low")
}

test "the samples aren't blamed where some weren't tried" {
  expect counted(each([-1, -2, 1, 2], [3, 3, 1, 2]), 2, imports) fails BlindCheck.too_few_calls
}

test "a miscount is reported however soon the calls run out" {
  cap = each(1..=56)
  Counted { report, calls } = counted(rows, cap, batch => imports(batch.filter(row => row != 1)))
  expect calls == cap and report.is_cut_short() and kinds(report)[0] == :miscount
}

test "a report doesn't say that no sample fails alone if some weren't tried" {
  report = counted(rows, 1, batch => imports(batch + batch)).report
  expect report.untried_samples == 4
  expect report.problems().lines()[..3]
    == ["1 of 1 batch went wrong (samples: 0 good, 0 bad).", "Stopped at the cap of 1 call.", ""]
}

test "a failure that spreads past its chunk never passes, whichever bad sample causes it" {
  chunk = each(1, 2, 3, 50)
  fatal = each(-1, -2)
  cap = each(62, 63, 65, 100, 200, 500)
  report = counted(rows, cap, batch => {
    keeping(if batch.has(fatal) { :all_or_nothing } else { :per_chunk(chunk) }, batch)
  }, :per_chunk(chunk)).report

  expect report.findings.any(found => found.symptom == :needless_failure)
}

test "where chunks are promised, a pass takes a third batch for each bad sample" {
  promise = Promise.per_chunk(each(1, 3, 100))
  expect counted(
    rows,
    each(56, 61),
    batch => keeping(promise, batch),
    promise,
  ) fails BlindCheck.too_few_calls

  cap = each(62, 100)
  Counted { report, calls } = counted(rows, cap, batch => keeping(promise, batch), promise)
  expect calls == cap and report.is_independent() and report.batches() == cap - 55
  expect not counted(rows, cap, rolls_back, promise).report.is_independent()
}

test "two batches for each bad sample will do where no second chunk is allowed" {
  options = Options { max_length: 3, max_calls: 60 }
  report = check(rows, :per_chunk(3), batch => keeping(:per_chunk(3), batch), options)
  expect report.is_independent() and report.batches() == 5
}

test "a failure that spreads is found under a cap, among many good samples" {
  found = only_finding(counted(rows_up_to(30), 1800, rolls_back).report)
  expect found.cause is :neighbor_effect(_)
  expect found.example.items.size == 2 and found.example.items.count(row => row < 0) == 1
}

test "a broken promise is found under a cap, among many good samples" {
  promise = each(Promise.all_or_nothing, :stops_at_first_failure)
  expect kinds(counted(rows_up_to(30), 1800, imports, promise).report) == [:broken_promise]
}

test "the first batch shows a reversal" {
  expect kinds(counted(rows, 56, reverses).report) == [:permutation]

  report = counted(rows, 60, batch => {
    if batch.any(row => row < 0) { fail Refused {} }
    reverses(batch)
  }, :all_or_nothing).report

  expect kinds(report) == [:permutation]
}

fn checked_correctly(way: Way, samples: [Int], max_calls: Length) -> Report<Int, Int> {
  options = Options { max_calls }
  match way {
    :position => check(samples, :per_item, imports, options)
    :id => check_by_id(samples, :per_item, sent => by_id(sent), options)
    :key => check_by_key(samples, :per_item, key_of, batch => by_key(batch), options)
  }
}

test "a pass takes one batch, and two for each bad sample, however the function replies" {
  way = each(Way.all)
  (good, lowest) = each((3, 60), (8, 115))
  expect checked_correctly(way, rows_up_to(good), lowest - 1) fails BlindCheck.too_few_calls
  expect checked_correctly(way, rows_up_to(good), lowest).is_independent()
}
