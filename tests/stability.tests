// What has to repeat for a sample's solo result to be believed.
import batchcheck { check, Outcome, UnstableSample }
import ./subjects { import_row, rows }

data Refusal { request: Int }

Refusal is Shown {
  fn text(self) -> Text { "request {@request} refused" }
}

test "a call that fails as a whole may have a new request number each time" {
  var request = 0
  report = check(rows, :all_or_nothing, batch => {
    request += 1
    if batch.any(row => row < 0) { fail Refusal { request } }
    batch.map(import_row)
  })

  expect report.problems() == "" and report.bad_samples == 2
}

test "a reason that's an item's own outcome has to repeat" {
  var request = 0
  expect check(rows, :all_or_nothing, batch => {
    request += 1
    is_refused = batch.any(row => row < 0)
    batch.map(row => if is_refused {
      :failed("request {request} refused")
    } else {
      import_row(row)
    })
  }) fails UnstableSample { index: 4 }
}

test "a solo call that fails as a whole, and later returns an outcome, is unstable" {
  var has_refused = false
  expect check(rows, :all_or_nothing, batch => {
    if batch == [-1] and not replace(edit has_refused, true) { fail Refusal { request: 1 } }
    batch.map(import_row)
  }) fails UnstableSample { index: 3 }
}
