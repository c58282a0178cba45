// Lines up a reply by id or by key with the items that were sent.

import ./outcome { Outcome, Reply }

// An outcome, with the id or the key of the item that it's for.
pub data Entry<Answer> { label: Text, outcome: Outcome<Answer> }

// What a reply has under one item's label. `doubled` has the number of entries. It doesn't keep
// their outcomes, since those have no order but the reply's.
pub type Received<Answer> = one(Outcome<Answer>) | missing | doubled(Size)

// A reply in which an item is missing or doubled, or an entry is a stray.
pub type Mismatch<Answer> {
  // These are in the order that the items were sent.
  pub readonly received: List<Received<Answer>>,
  pub readonly strays: List<Text>,  // Each stray's label, in sorted order.
}
  claim not @strays.is_empty() or any received in @received { received is not :one(_) }

// Without this, the package's own tests and demo couldn't interpolate any Reply.
pub Mismatch<Answer: Shown> is Shown {
  fn text(self) -> Text { "{@received} with the strays {@strays}" }
}

// How many entries have a label, and where the last of them is.
data Tally { count: Size = 0, last: Size = 0 }

// Gives each item the entries that have its label. Copies of a sample may have the same label. An
// item with no entry gets the outcome `absent`, if there is one.
pub fn line_up<Answer: Copy>(
  labels: [Text],
  entries: [Entry<Answer>],
  absent: Outcome<Answer>? = none,
) -> Reply<Answer> {
  claim is_lined_up(labels, entries, absent, result)

  // The reply is only judged by position if each label has one entry and there are no others.
  claim (result is :outcomes(_)) == is_one_for_each(labels, entries, absent is not none)

  var tallies = Map<Str, Tally>(), strays = List<Text>()
  for at, label in labels {
    invariant every known: Text { tallies.has(known) == labels[..at].has(known) }
    invariant every _, tally in tallies { tally.count == 0 }

    tallies[label] = Tally {}
  }

  for at, entry in entries {
    invariant every known: Text { tallies.has(known) == labels.has(known) }
    invariant every label, tally in tallies {
      tally.count == count_with(label, entries[..at])
        and (tally.count == 0 or (tally.last < at and entries[tally.last].label == label))
    }

    invariant strays == stray_labels(labels, entries[..at])

    if edit tallies.get(entry.label) is some(tally) {
      tally = Tally { count: tally.count + 1, last: at }
    } else {
      strays.push(entry.label)
    }
  }

  received = labels.map(label => {
    tally = tallies.get(label) else panic("each label has a tally")
    match tally.count {
      0 => if absent is some(outcome) { Received<Answer>.one(outcome) } else { :missing }
      1 => :one(entries[tally.last].outcome)
      else => :doubled(tally.count)
    }
  })

  if not strays.is_empty() or received.any(each => each is not :one(_)) {
    return :mismatched(Mismatch { received, strays: strays.sorted() })
  }

  :outcomes(received.map(each => each.outcome() else panic("each item has one entry")))
}

// A reply is all that's kept of a call, so the order of its entries can't change the report.
pub proof fn order_is_ignored(
  labels: [Text],
  one: [Entry<Int>],
  other: [Entry<Int>],
  absent: Outcome<Int>?,
) {
  require is_permutation(one, other)
  claim line_up(labels, one, absent) == line_up(labels, other, absent) by {
    lined_up_alike(
      labels,
      one,
      other,
      absent,
      line_up(labels, one, absent),
      line_up(labels, other, absent),
    )
  }
}

proof fn lined_up_alike(
  labels: [Text],
  one: [Entry<Int>],
  other: [Entry<Int>],
  absent: Outcome<Int>?,
  first: Reply<Int>,
  second: Reply<Int>,
) {
  require is_permutation(one, other)
  require is_lined_up(labels, one, absent, first) and is_lined_up(labels, other, absent, second)
  require (first is :outcomes(_)) == is_one_for_each(labels, one, absent is not none)
  require (second is :outcomes(_)) == is_one_for_each(labels, other, absent is not none)
  claim first == second

  prove every label in labels {
    every a: Outcome<Int> {
      every b: Outcome<Int> {
        if is_outcome_for(label, one, absent, a) and is_outcome_for(label, other, absent, b) {
          a == b
        }
      }
    }
  }

  if first is :mismatched(a) and second is :mismatched(b) {
    permutation_map(
      one.filter(entry => not labels.has(entry.label)),
      other.filter(entry => not labels.has(entry.label)),
      entry => entry.label,
    )
    permutation_sorted(a.strays, b.strays, (x, y) => x < y)
  }
}

// No label has two entries, each entry's label was sent, and each label has an entry unless it may
// be absent.
pub spec fn is_one_for_each<Answer>(
  labels: [Text],
  entries: [Entry<Answer>],
  may_be_absent: Bool,
) -> Bool {
  (every entry in entries { labels.has(entry.label) }) and every label in labels {
    count_with(label, entries) == 1 or (may_be_absent and count_with(label, entries) == 0)
  }
}

// What it means for a reply to say just what the entries do.
pub spec fn is_lined_up<Answer>(
  labels: [Text],
  entries: [Entry<Answer>],
  absent: Outcome<Answer>?,
  reply: Reply<Answer>,
) -> Bool {
  match reply {
    :rejected(_) => false
    :outcomes(outcomes) => outcomes.size == labels.size
      and every at, label in labels { is_outcome_for(label, entries, absent, outcomes[at]) }
    :mismatched(mismatch) => is_permutation(mismatch.strays, stray_labels(labels, entries))
      and mismatch.strays.is_sorted()
      and mismatch.received.size == labels.size
      and every at, label in labels {
        match mismatch.received[at] {
          :one(outcome) => is_outcome_for(label, entries, absent, outcome)
          :missing => count_with(label, entries) == 0 and absent is none
          :doubled(count) => count_with(label, entries) == count and count > 1
        }
      }
  }
}

// Whether this is the outcome of the label's one entry, or the one that its absence stands for.
spec fn is_outcome_for<Answer>(
  label: Str,
  entries: [Entry<Answer>],
  absent: Outcome<Answer>?,
  outcome: Outcome<Answer>,
) -> Bool {
  if count_with(label, entries) == 0 { return absent is some(meant) and identical(meant, outcome) }
  count_with(label, entries) == 1
    and any entry in entries { entry.label == label and identical(entry.outcome, outcome) }
}

spec fn count_with<Answer>(label: Str, entries: [Entry<Answer>]) -> Int {
  entries.count(entry => entry.label == label)
}

spec fn stray_labels<Answer>(labels: [Text], entries: [Entry<Answer>]) -> [Text] {
  entries.filter(entry => not labels.has(entry.label)).map(entry => entry.label)
}

// The item's outcome, if it has exactly one.
pub fn Received.outcome<Answer: Copy>(self) -> Outcome<Answer>? {
  if self is :one(outcome) { outcome } else { none }
}

// How many entries there were, if no two items had the same label.
pub fn Mismatch.entry_count(self) -> Size {
  claim result == @exact_entry_count()

  @strays.size + @received.sum(received => match received {
    :one(_) => 1
    :missing => 0
    :doubled(count) => count
  })
}

// The same number, for claims. It can't overflow, so they needn't assume that it returns.
internal spec fn Mismatch.exact_entry_count(self) -> Int {
  @strays.size + @received.sum(received => match received {
    :one(_) => 1
    :missing => 0
    :doubled(count) => count
  })
}

internal fn Mismatch.replace_answer(edit self, at: Size, take answer: Answer) {
  require at < @received.size and @received[at] is :one(_)

  @received[at] = :one(:ok(answer))
}
