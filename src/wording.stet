// Writes a report for a person to read.

import unicode
import ./bench { Trial }
import ./finding { Finding }
import ./judge { Symptom }
import ./outcome { Solo }
import ./report { Report }

// A longer example is shown only at its ends and where it matters.
const most_rows_in_full = 8
const most_strays_shown = 5

pub fn describe<Item: Owned + Copy, Answer: Owned + Copy + Equal>(
  checked: Report<Item, Answer>,
  show_item: fn(Item) -> Text,
  show_answer: fn(Answer) -> Text,
) -> Text {
  wrong = checked.batches() - checked.right_batches
  batches = checked.batches().with_noun("batch", "batches")
  samples = "{checked.good_samples} good, {checked.bad_samples} bad"
  var text = "{wrong} of {batches} went wrong (samples: {samples})."
  if checked.stopped_at is some(cap) {
    text += "\nStopped at the cap of {cap.with_noun("call", "calls")}."
  }

  if checked.bad_samples == 0 and checked.untried_samples == 0 {
    text += "\nNo sample fails alone, so the promise wasn't tested."
  }

  for finding in checked.findings {
    count = finding.batches.with_noun("batch", "batches")
    text += "\n\n{finding.cause.kind().title} in {count}: {finding.symptom.description}.\n"
    text += explanation(finding, show_item)
    for line in example_table(finding, show_item, show_answer).lines() { text += "\n  {line}" }

    strays = finding.example.strays()
    if not strays.is_empty() { text += "\nStray labels: {stray_list(strays)}" }
  }

  text
}

fn stray_list(sorted_labels: [Text]) -> Text {
  labels = Set.of(sorted_labels).keys()
  shown = labels.first_items(most_strays_shown).map(label => quoted(label)).join(", ")
  hidden = labels.size - most_strays_shown
  if hidden > 0 { "{shown} and {hidden} more" } else { shown }
}

fn explanation<Item: Owned + Copy, Answer: Owned + Copy + Equal>(
  finding: Finding<Item, Answer>,
  show_item: fn(Item) -> Text,
) -> Text {
  match finding.cause {
    :permutation => "The outcomes are the solo results, in another order."
    :shift(shift) => {
      distance = shift.places.abs().with_noun("place", "places")
      direction = if shift.places < 0 { "early" } else { "late" }
      "From item {shift.from} on, the outcomes come {distance} {direction}."
    }
    :neighbor_effect(blame) => {
      cure: Text = match finding.symptom {
        :miscounted => "The count comes out right"
        :stray => "No entry is a stray"
        else => "Item {blame.victim} comes out right"
      }

      replacement = show_item(blame.restored.items[blame.neighbor])
      "{cure} if item {blame.neighbor} is replaced by {replacement}."
    }
    :size_effect(_) if finding.symptom is :miscounted | :stray => {
      "In a batch of {finding.example.items.size}, replacing items didn't put the reply right."
    }
    :size_effect(effect) => {
      length = finding.example.items.size
      "In a batch of {length}, item {effect.victim} stayed wrong when its neighbors were replaced"
        + if effect.varies_with_neighbors { ", though they did change its outcome." } else { "." }
    }
    :miscount => "That happens even when the item is alone."
    :broken_promise => "The failure didn't spread as far as the promise says."
    :unrepeatable => "The function doesn't always treat the same batch in the same way."
    :unexplained => "The calls ran out before the cause was found."
  }
}

fn example_table<Item: Owned + Copy, Answer: Owned + Copy + Equal>(
  finding: Finding<Item, Answer>,
  show_item: fn(Item) -> Text,
  show_answer: fn(Answer) -> Text,
) -> Text {
  example = finding.example
  var rows: List<List<Text>> = [["#", "item", "alone", "in this batch"]], next = 0
  if not example.labels.is_empty() { rows[0].insert(1, "label") }
  for at in positions_to_show(finding) {
    if at > next { rows.push(["..."]) }
    next = at + 1

    replied = show_replied(example, at, show_answer)
    if example.items.get(at) is some(item) {
      var row: List<Text> = ["{at}", show_item(item), show_alone(example, at, show_answer), replied]
      if example.labels.get(at) is some(label) { row.insert(1, quoted(label)) }
      rows.push(row)
    } else {
      rows.push(["{at}", "(no item)", "", replied])
    }
  }

  unicode.format_table(rows, [])
}

fn positions_to_show<Item: Owned + Copy, Answer: Owned + Copy + Equal>(
  finding: Finding<Item, Answer>,
) -> List<Int> {
  example = finding.example
  items = example.items.size
  replies = if example.reply is :outcomes(outcomes) { outcomes.size } else { items }
  rows = max(items, replies)
  if rows <= most_rows_in_full { return List.filled_by(rows, at => Int(at)) }

  var shown = Set<Int>.of([0, items - 1, max(replies - 1, 0)])

  // A stray marks all the other rows, so it mustn't hide one that's wrong in itself.
  if example.symptoms.find_where(symptom => symptom is not none | some(:stray)) is some(at) {
    shown.add(at)
  }

  for wanted in [Symptom.missing, :doubled] {
    if example.symptoms.find_where(symptom => symptom == wanted) is some(at) { shown.add(at) }
  }

  if example.solos.find_where(solo => solo.is_bad()) is some(at) { shown.add(at) }
  match finding.cause {
    :shift(shift) => shown.extend([shift.from, shift.from + shift.places])
    :neighbor_effect(blame) => shown.extend([blame.victim, blame.neighbor])
    :size_effect(effect) => shown.add(effect.victim)
    :permutation | :miscount | :broken_promise | :unrepeatable | :unexplained => {}
  }

  shown.keys().sorted()
}

fn show_alone<Item: Owned + Copy, Answer: Owned + Copy + Equal>(
  example: Trial<Item, Answer>,
  position: Int,
  show_answer: fn(Answer) -> Text,
) -> Text {
  solo = example.solos[position]

  // A count of entries would mislead, since it includes the strays.
  if solo is :miscounted(count) and not example.labels.is_empty() {
    return if count == 0 { "(no entry)" } else { "(miscounted)" }
  }

  show_result(solo, show_answer)
}

// What the reply has at this position, whichever item it was meant for.
fn show_replied<Item: Owned + Copy, Answer: Owned + Copy + Equal>(
  example: Trial<Item, Answer>,
  position: Int,
  show_answer: fn(Answer) -> Text,
) -> Text {
  match example.reply {
    :rejected(reason) => show_result(Solo<Answer>.rejected(reason), show_answer)
    :outcomes(outcomes) => {
      replied = outcomes.get(position) else return "(no outcome)"
      show_result(replied.as_solo(), show_answer)
    }
    :mismatched(mismatch) => match mismatch.received[position] {
      :one(replied) => show_result(replied.as_solo(), show_answer)
      :missing => "(no entry)"
      :doubled(count) => "({count} entries)"
    }
  }
}

fn show_result<Answer>(solo: Solo<Answer>, show_answer: fn(Answer) -> Text) -> Text {
  match solo {
    :ok(answer) => show_answer(answer)
    :failed(reason) => "failed: {show_reason(reason)}"
    :rejected(reason) => "call failed: {show_reason(reason)}"
    :miscounted(0) => "(no outcome)"
    :miscounted(count) => "({count} outcomes)"
  }
}

// A reason is quoted if its ends couldn't be seen otherwise.
fn show_reason(reason: Text) -> Text {
  if reason.is_empty() or unicode.trim(reason) != reason { quoted(reason) } else { reason }
}

// Shows a value as a list does, which quotes a text, so that padding and empty items can be seen.
pub fn quoted<T: Copy + Shown>(value: T) -> Text { "{[value]}".trim_prefix("[").trim_suffix("]") }
