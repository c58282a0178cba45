// Functions that reply by id.
import batchcheck { check_by_id, Entry, Identified, Outcome, Symptom, UnstableSample }
import random
import ./labeled { arranged, by_id, items_of, Order, under_ids }
import ./reports { kinds, only_finding }
import ./subjects { import_row, keeping, promises, quick, Refused, rows }

test "a function that keeps its promise passes, in whatever order it lists its entries" {
  promise = each(promises)
  order = each(Order.all)
  var rng = random.new(1)
  report = check_by_id(rows, promise, sent => {
    if sent.size == 3 { expect sent.map(each => each.id) == ["3", "2", "1"] }
    arranged(by_id(sent, promise), order, edit rng)
  })

  expect report.problems() == ""
}

test "a sample may be listed twice" {
  expect check_by_id([1, 2, 3, 2, 1], :per_item, sent => by_id(sent)).problems() == ""
}

test "a call that fails as a whole is a failure of each item" {
  promise = each(promises)
  report = check_by_id(rows, promise, sent => {
    if sent.any(each => each.item < 0) { fail Refused {} }
    by_id(sent)
  }, quick)

  expect report.is_independent() == (promise == :all_or_nothing)
}

fn numbered_from(first: Int, sent: [Identified<Int>]) -> List<Entry<Int>> {
  List.filled_by(sent.size, at => Entry {
    label: "{first + at}",
    outcome: import_row(sent[at].item),
  })
}

test "numbering the entries from 1 is a permutation" {
  found = only_finding(check_by_id(rows, :per_item, sent => numbered_from(1, sent)))
  expect found.cause is :permutation and found.example.labels == ["2", "1"]
}

test "numbering the entries from 1 passes if the items are taken last to first" {
  report = check_by_id(rows, :per_item, sent => numbered_from(1, sent.reversed()))
  expect report.is_independent() and report.batches() == 546
}

test "numbering the entries from 0 is a miscount, and no batch is tried" {
  report = check_by_id(rows, :per_item, sent => numbered_from(0, sent))
  found = only_finding(report)
  expect found.cause is :miscount and found.example.strays() == ["0"]
  expect report.batches() == 5 and report.bad_samples == 0
  expect report.problems().ends_with(`Stray labels: "0"`)
}

test "outcomes that slip under the next item's id are a shift" {
  report = check_by_id(rows, :per_item, sent => {
    outcomes = items_of(sent).map(import_row)
    under_ids(sent, if sent.size > 8 { [Outcome.ok(0)] + outcomes } else { outcomes }).reversed()
  }, quick)

  expect report.findings.any(found => found.cause is :shift(shift) and shift.places == 1)
}

test "answering only the first copy of a sample leaves the second missing" {
  found = only_finding(check_by_id(rows, :per_item, sent => {
    var seen = Set<Int>()
    by_id(sent.filter(each => seen.add(each.item)))
  }))

  expect found.cause is :neighbor_effect(blame) and blame.victim == 1
  expect found.example.items == [1, 1] and found.example.symptoms == [none, :missing]
}

fn overlapping_pages(sent: [Identified<Int>]) -> List<Entry<Int>> {
  results = by_id(sent)
  List.filled_by(sent.size.ceil_div(10), page => results[page * 10..].first_items(11)).join([])
}

test "pages that overlap double an item" {
  found = only_finding(check_by_id(rows, :per_item, overlapping_pages))
  expect found.cause is :size_effect(effect) and effect.victim == 10
  expect found.example.symptoms == List<Symptom?>.filled(10, none) + [some(Symptom.doubled)]
}

fn padded(sent: [Identified<Int>]) -> List<Entry<Int>> {
  var results = by_id(sent)
  if sent.size > 8 {
    results.grow_to(sent.size.round_up(8), Entry { label: "pad", outcome: :ok(0) })
  }

  results
}

test "padding that's left in the reply is a stray" {
  report = check_by_id(rows, :per_item, padded)
  expect report.problems().count("pad") == 1

  found = only_finding(report)
  expect found.cause is :size_effect(_) and found.symptom == :stray
  expect found.example.items.size == 9 and found.example.strays() == List<Text>.filled(7, "pad")
}

test "a report reads the same if the entries are shuffled" {
  var rng = random.new(1)
  expect check_by_id(
    rows,
    :per_item,
    sent => arranged(overlapping_pages(sent), :shuffled, edit rng),
  ).problems() == check_by_id(rows, :per_item, overlapping_pages).problems()
  expect check_by_id(rows, :per_item, sent => arranged(padded(sent), :shuffled, edit rng))
      .problems()
    == check_by_id(rows, :per_item, padded).problems()
}

test "a victim is restored while another item is still missing" {
  report = check_by_id([1, 2, 3], :per_item, sent => {
    if sent.size == 1 { return by_id(sent) }
    by_id(sent[..sent.size - 1].map(each => Identified {
      ..each,
      item: items_of(sent).max() else 0,
    }))
  }, quick)

  found =
    report.findings.first_where(found => found.symptom == :wrong_answer) else panic("{report}")
  expect found.cause is :neighbor_effect(blame) and blame.restored.symptoms == [none, :missing]
}

test "a sample that's only missing alone is a bad one, and any other miscount is left out" {
  (labels, is_left_out) = each(("", false), ("11", true), ("1x", true), ("x", true))
  var was_batched = false
  report = check_by_id(rows, :per_item, sent => {
    if items_of(sent) == [3] {
      return labels.char_list().map(label => Entry { label: "{label}", outcome: import_row(3) })
    }

    if items_of(sent).has(3) { was_batched = true }
    under_ids(sent, items_of(sent).map(row => import_row(if row == 3 { -3 } else { row })))
  }, quick)

  expect kinds(report) == [:miscount] and was_batched != is_left_out
  expect report.bad_samples == if is_left_out { 2 } else { 3 }
}

test "a function that makes up new labels is miscounted, and not unstable" {
  var request = 0
  report = check_by_id(rows, :per_item, sent => {
    request += 1
    numbered_from(request * 1000, sent)
  })

  expect kinds(report) == [:miscount]
}

test "a sample that's only sometimes doubled alone is unstable" {
  var calls = 0
  expect check_by_id(rows, :per_item, sent => {
    calls += 1
    if calls == 1 { by_id(sent + sent) } else { by_id(sent) }
  }) fails UnstableSample { index: 0 }
}

test "failing every item for a bad one breaks a promise of chunks" {
  expect not check_by_id(rows, :per_chunk(3), sent => by_id(sent, :all_or_nothing)).is_independent()
}

test "giving the bad items their reasons in reverse is a permutation" {
  report = check_by_id(rows, :all_or_nothing, sent => {
    var outcomes = keeping(:all_or_nothing, items_of(sent))
    var bad = items_of(sent).filter(row => row < 0)
    for at, each in sent {
      if each.item < 0 and bad.pop() is some(last) { outcomes[at] = import_row(last) }
    }

    under_ids(sent, outcomes)
  })

  expect kinds(report).has(:permutation)
}

fn one_too_high(sent: [Identified<Int>]) -> List<Entry<Int>> {
  by_id(sent).map(entry => match entry.outcome {
    :ok(answer) if sent.size > 1 => Entry { ..entry, outcome: :ok(answer + 1) }
    else => entry
  })
}

fn is_within_one(answer: Int, alone: Int) -> Bool { (answer - alone).abs() <= 1 }

test "answers that are a little off pass only with a tolerance" {
  expect check_by_id(rows, :per_item, one_too_high, is_close: is_within_one).problems() == ""
  expect not check_by_id(rows, :per_item, one_too_high).is_independent()
}

test "the tolerance applies beside a missing item too" {
  report = check_by_id(rows, :per_item, sent => {
    copy one_too_high(sent).first_items(2)
  }, quick, is_close: is_within_one)

  expect only_finding(report).example.symptoms == [none, none, :missing]
}
