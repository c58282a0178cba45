// Functions that reply by key.
import batchcheck { check_by_key, Entry, Promise, PromiseNeedsIds, RepeatedKey }
import random
import ./labeled { arranged, by_key, for_each_copy, key_of, Order }
import ./reports { kinds, only_finding }
import ./subjects { import_row, quick, Refused, rows }

test "a function that answers each key once passes, in whatever order it lists its entries" {
  promise: Promise = each(:per_item, :all_or_nothing)
  order = each(Order.all)
  var rng = random.new(1)
  report =
    check_by_key(rows, promise, key_of, batch => arranged(by_key(batch, promise), order, edit rng))
  expect report.problems() == ""
}

test "a call that fails as a whole is a failure of each item" {
  promise: Promise = each(:per_item, :all_or_nothing)
  report = check_by_key(rows, promise, key_of, batch => {
    if batch.any(row => row < 0) { fail Refused {} }
    by_key(batch)
  }, quick)

  expect report.is_independent() == (promise == :all_or_nothing)
}

test "answering every copy of a sample doubles them all" {
  found = only_finding(check_by_key(rows, :per_item, key_of, batch => for_each_copy(batch)))
  expect found.cause is :neighbor_effect(_) and found.example.symptoms == [:doubled, :doubled]
  expect found.example.items == [1, 1] and found.example.labels == ["1", "1"]
}

test "outcomes under each other's keys are a permutation" {
  report = check_by_key(rows, :per_item, key_of, batch => {
    wanted = Set.of(batch).keys()
    found = wanted.sorted()
    List.filled_by(wanted.size, at => Entry {
      label: key_of(wanted[at]),
      outcome: import_row(found[at]),
    })
  }, quick)

  expect kinds(report).has(:permutation)
}

test "a lookup that leaves out the bad items has a miscount" {
  report = check_by_key(rows, :per_item, key_of, batch => by_key(batch.filter(row => row >= 0)))
  found = only_finding(report)
  expect found.cause is :miscount and found.symptom == :missing and report.bad_samples == 2
}

fn never_called(_batch: [Int]) -> List<Entry<Int>> { panic("the check should have been refused") }

test "samples that share a key are refused before any call" {
  promise: Promise = each(:per_item, :all_or_nothing)
  expect check_by_key([1, 2, 3, 2, 1], promise, key_of, never_called) fails RepeatedKey {
    first: 1,
    repeat: 3,
    key: "2",
  }

  expect check_by_key(
    [7, 2, -2, 2],
    promise,
    row => key_of(row.abs()),
    never_called,
  ) fails RepeatedKey { first: 1, repeat: 2, key: "2" }
}

test "a promise that depends on an item's place is refused first, and before any call" {
  promise: Promise = each(:per_chunk(3), :per_chunk(1), :stops_at_first_failure)
  samples: List<Int> = each(rows, [1, 2, 3, 2, 1], [])
  expect check_by_key(samples, promise, key_of, never_called) fails PromiseNeedsIds { promise }
}

test "a refused check says why" {
  expect "{RepeatedKey { first: 1, repeat: 3, key: "2" }}"
    == `samples 1 and 3 have the same key, "2", so one entry would have to answer both`
  expect "{PromiseNeedsIds { promise: :per_chunk(3) }}".starts_with(
    "a promise of chunks can't be checked by key, since two copies"
  )
  expect "{PromiseNeedsIds { promise: :stops_at_first_failure }}".starts_with(
    "a promise of stopping at the first failure can't be checked by key"
  )
}
