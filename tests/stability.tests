// What has to repeat for a sample's solo result to be believed.
import batchcheck { check, Options, Outcome, Promise, TooFewGoodSamples, UnstableSample }
import ./faulty { Defects, Quirks, Refusal, Subject }
import ./reports { summary }
import ./subjects { import_row, imports, rows, samples }

data Refused { request: Int }

Refused is Shown {
  fn text(self) -> Text { "request {@request} refused" }
}

test "a call that fails as a whole may have a new request number each time" {
  var request = 0
  report = check(rows, :all_or_nothing, batch => {
    request += 1
    if batch.any(row => row < 0) { fail Refused { request } }
    imports(batch)
  })

  expect report.problems() == "" and report.bad_samples == 2
}

test "a reason that's an item's own outcome has to repeat" {
  var request = 0
  expect check(rows, :all_or_nothing, batch => {
    request += 1
    is_refused = batch.any(row => row < 0)
    batch.map(row => if is_refused {
      :failed("request {request} refused")
    } else {
      import_row(row)
    })
  }) fails UnstableSample { index: 4 }
}

test "a solo call that fails as a whole, and later returns an outcome, is unstable" {
  var has_refused = false
  expect check(rows, :all_or_nothing, batch => {
    if batch == [-1] and not replace(edit has_refused, true) { fail Refused { request: 1 } }
    imports(batch)
  }) fails UnstableSample { index: 3 }
}

// What a check makes of the subject, if the number in its failed calls goes up by `step` each time.
fn findings_on(subject: Subject, step: Int, seed: Int) -> List<Text> {
  var request = 0
  report = check(
    samples,
    subject.promise,
    numbers => {
      request += step
      subject.run(numbers) catch _ { fail Refused { request } }
    },
    Options { max_length: 10, repeats: 1, seed },
  ) catch TooFewGoodSamples(refusal) {
    return ["{refusal}"]
  }

  summary(report)
}

test "a function gets the same findings whether or not its failed calls are numbered" (
  promise: Promise,
  defects: Defects,
  refusal: Refusal,
  is_faulty_alone: Bool,
  quirks: Quirks,
  seed: Int,
) {
  subject = Subject { promise, defects, refusal, is_faulty_alone, quirks }
  expect findings_on(subject, 1, seed) == findings_on(subject, 0, seed)
}
