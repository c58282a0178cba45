// An example has no items that play no part in its fault.
import batchcheck { check, Finding, Options, Outcome, Promise }
import ./bad_limits { gives_up }
import ./faulty { Small }
import ./reports { only_finding }
import ./subjects { import_row, keeping, rows_up_to }

fn limits_threes(most: Size, batch: [Int]) -> List<Outcome<Int>> {
  has_too_many = batch.count(row => row == 3) > most
  batch.map(row => if row == 3 and has_too_many { :failed("too many") } else { import_row(row) })
}

test "a limit on bad items has an example of those and one good item" {
  most = each(100, 200)
  found = only_finding(check(rows_up_to(8), :per_item, batch => gives_up(most, batch)))
  expect found.example.items.size == most + 2
}

test "a limit on the copies of an item has an example of just those" {
  found = only_finding(check(rows_up_to(8), :per_item, batch => limits_threes(50, batch)))
  expect found.cause is :neighbor_effect(_) and found.example.items.size == 51
}

test "a fault that needs every item of its example doesn't take a call for each in every batch" {
  var calls = 0
  found = only_finding(check(rows_up_to(8), :per_item, batch => {
    calls += 1
    batch.first_items(100).map(import_row)
  }))

  expect found.cause is :size_effect(_) and found.example.items.size == 101 and calls < 30_000
}

type Weight = Size where it <= 2
type Most = Size where 2 <= it <= 60
type Harm = fails_good_items | loses_last_outcome

// A function that goes wrong once its batch is too heavy. Samples that weigh nothing play no part.
data Scales { weights: [Weight; 6], most: Most, harm: Harm, promise: Promise }

const weighed = rows_up_to(4)

fn Scales.run(self, batch: [Int]) -> List<Outcome<Int>> {
  outcomes = keeping(@promise, batch)
  weight = batch.sum(row => Int(@weights[weighed.find(row) else panic("it's a sample")]))
  if weight <= @most { return outcomes }
  match @harm {
    :fails_good_items =>
      outcomes.map(each => if each is :ok(_) { :failed("too heavy") } else { each })
    :loses_last_outcome => copy outcomes[..batch.size - 1]
  }
}

fn Scales.is_right(self, batch: [Int]) -> Bool { @run(batch) == keeping(@promise, batch) }

// Whether the batch goes wrong, and no longer does if any item or promised chunk is left out.
fn Scales.needs_all_of(self, batch: [Int]) -> Bool {
  chunk = if @promise is :per_chunk(length) { length } else { 1 }
  for width in [1, chunk] {
    for start in 0..batch.size by width {
      if not @is_right(batch[..start] + batch[min(start + width, batch.size)..]) { return false }
    }
  }

  not @is_right(batch)
}

test "an example is pared even if the other effect has a smaller one with the same symptom" {
  promise = Promise.per_chunk(9)
  scales = Scales { weights: [2, 1, 1, 2, 0, 0], most: 6, harm: :fails_good_items, promise }
  report = check(weighed, promise, batch => scales.run(batch), Options { limits: [40], repeats: 1 })
  expect not report.is_independent()
  for found in report.findings { expect scales.needs_all_of(found.example.items) }
}

test "no item or promised chunk can be left out of an example, however its fault is scattered" (
  weights: [Weight; 6],
  most: Most,
  harm: Harm,
  chunk: Small?,
  seed: Int,
) {
  promise: Promise = if chunk is some(length) { :per_chunk(length) } else { :per_item }
  scales = Scales { weights, most, harm, promise }
  options = Options { limits: [40], repeats: 1, seed }
  for found in check(weighed, promise, batch => scales.run(batch), options).findings {
    expect scales.needs_all_of(found.example.items)
  }
}

test "while an example is pared, a further call never loses its cause or makes it longer" {
  scales = Scales {
    weights: [0, 1, 0, 0, 1, 0],
    most: 12,
    harm: :fails_good_items,
    promise: :per_item,
  }

  var found = List<Finding<Int, Int>>()
  for cap in 100..700 {
    options = Options { limits: [40], repeats: 1, max_calls: cap }
    report = check(weighed, :per_item, batch => scales.run(batch), options)
    if report.findings.first() is some(first) { found.push(first) }
  }

  lengths = found.map(each => each.example.items.size)
  explained = found.find_where(each => each.cause is :neighbor_effect(_)) else panic("it never was")
  expect found[explained..].all(each => each.cause is :neighbor_effect(_))
  expect lengths.reversed().is_sorted()
  expect lengths[explained] > 13 and lengths.last() == 13
}
