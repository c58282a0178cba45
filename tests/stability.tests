// What has to repeat for a sample's solo result to be believed, before the batches and after them.
import batchcheck { check, Options, Outcome, Promise, TooFewGoodSamples, UnstableSample }
import ./faulty { Defects, Quirks, Refusal, Subject }
import ./reports { kinds, summary }
import ./subjects { import_row, imports, quick, Refused, rows, samples, square, squares }

data RequestRefused { request: Int }

RequestRefused is Shown {
  fn text(self) -> Text { "request {@request} refused" }
}

test "a function that never answers the same way twice is refused" {
  var calls = 0
  expect check(samples, :per_item, numbers => {
    calls += 1
    numbers.map(_ => square(calls))
  }, quick) fails UnstableSample { .. }
}

test "a solo result has to hold for as many repeats as were asked for" {
  repeats = each(1, 3, 10)
  var calls = 0
  expect check(
    samples,
    :per_item,
    numbers => {
      if numbers == [4] { calls += 1 }
      squares(if numbers == [4] and calls == repeats + 1 { [5] } else { copy numbers })
    },
    Options { repeats },
  ) fails UnstableSample { index: 3 }
}

test "a call that fails as a whole may have a new request number each time" {
  var request = 0
  report = check(rows, :all_or_nothing, batch => {
    request += 1
    if batch.any(row => row < 0) { fail RequestRefused { request } }
    imports(batch)
  })

  expect report.problems() == "" and report.bad_samples == 2
}

test "a reason that's an item's own outcome has to repeat" {
  var request = 0
  expect check(rows, :all_or_nothing, batch => {
    request += 1
    is_refused = batch.any(row => row < 0)
    batch.map(row => if is_refused {
      :failed("request {request} refused")
    } else {
      import_row(row)
    })
  }) fails UnstableSample { index: 4 }
}

test "a solo call that fails as a whole, and later returns an outcome, is unstable" {
  var has_refused = false
  expect check(rows, :all_or_nothing, batch => {
    if batch == [-1] and not replace(edit has_refused, true) { fail RequestRefused { request: 1 } }
    imports(batch)
  }) fails UnstableSample { index: 3 }
}

test "a batch that changes later solo results is reported" {
  var is_poisoned = false
  report = check(samples, :per_item, numbers => {
    if numbers.size > 8 { is_poisoned = true }
    if is_poisoned and numbers == [4] { squares([5]) } else { squares(numbers) }
  }, quick)

  expect kinds(report) == [:unrepeatable] and report.findings[0].example.items == [4]
}

test "a sample whose solo call failed is run alone again at the end" {
  var is_poisoned = false
  report = check(samples, :per_item, numbers => {
    if numbers.size > 8 { is_poisoned = true }
    if numbers != [-7] { return squares(numbers) }
    if not is_poisoned { fail Refused {} }
    squares([7])
  }, quick)

  expect kinds(report) == [:unrepeatable] and report.findings[0].symptom == :lost_failure
}

test "an item that's dropped alone, and later isn't, is unrepeatable too" {
  var has_seen_batch = false
  report = check([3, 1, -7], :per_item, numbers => {
    if numbers.size > 1 { has_seen_batch = true }
    squares(
      if has_seen_batch {
        numbers.map(number => number.abs())
      } else {
        numbers.filter(number => number >= 0)
      }
    )
  }, quick)

  expect kinds(report) == [:miscount, :unrepeatable] and report.findings[0].batches == 1
}

// What a check makes of the subject, if the number in its failed calls goes up by `step` each time.
fn findings_on(subject: Subject, step: Int, seed: Int) -> List<Text> {
  var request = 0
  report = check(
    samples,
    subject.promise,
    numbers => {
      request += step
      subject.run(numbers) catch _ { fail RequestRefused { request } }
    },
    Options { max_length: 10, repeats: 1, seed },
  ) catch TooFewGoodSamples(refusal) {
    return ["{refusal}"]
  }

  summary(report)
}

test "a function gets the same findings whether or not its failed calls are numbered" (
  promise: Promise,
  defects: Defects,
  refusal: Refusal,
  is_faulty_alone: Bool,
  quirks: Quirks,
  seed: Int,
) {
  subject = Subject { promise, defects, refusal, is_faulty_alone, quirks }
  expect findings_on(subject, 1, seed) == findings_on(subject, 0, seed)
}
