// Lines up a reply by id or by key with the items that were sent.

import ./outcome { Outcome, Reply }

// An outcome, with the id or the key of the item that it's for.
pub data Entry<Answer> { label: Text, outcome: Outcome<Answer> }

// What a reply has under one item's label. `doubled` has the number of entries. It doesn't keep
// their outcomes, since those have no order but the reply's.
pub type Received<Answer> = one(Outcome<Answer>) | missing | doubled(Size)

// A reply in which an item is missing or doubled, or an entry is a stray.
pub type Mismatch<Answer> {
  // These are in the order that the items were sent.
  pub readonly received: List<Received<Answer>>,
  pub readonly strays: List<Text>,  // Each stray's label, in sorted order.
}
  claim not @strays.is_empty() or any received in @received { received is not :one(_) }

// How many entries have a label, and where the last of them is.
data Tally { count: Size = 0, last: Size = 0 }

// Gives each item the entries that have its label. Copies of a sample may have the same label. An
// item with no entry gets the outcome `absent`, if there is one.
pub fn line_up<Answer: Copy>(
  labels: [Text],
  entries: [Entry<Answer>],
  absent: Outcome<Answer>? = none,
) -> Reply<Answer> {
  var tallies = Map<Str, Tally>(), strays = List<Text>()
  for label in labels { tallies[label] = Tally {} }
  for at, entry in entries {
    if edit tallies.get(entry.label) is some(tally) {
      tally = Tally { count: tally.count + 1, last: at }
    } else {
      strays.push(entry.label)
    }
  }

  received = labels.map(label => {
    tally = tallies.get(label) else panic("each label has a tally")
    match tally.count {
      0 => if absent is some(outcome) { Received<Answer>.one(outcome) } else { :missing }
      1 => :one(entries[tally.last].outcome)
      else => :doubled(tally.count)
    }
  })

  if not strays.is_empty() or received.any(each => each is not :one(_)) {
    return :mismatched(Mismatch { received, strays: strays.sorted() })
  }

  :outcomes(received.map(each => each.outcome() else panic("each item has one entry")))
}

// The item's outcome, if it has exactly one.
pub fn Received.outcome<Answer: Copy>(self) -> Outcome<Answer>? {
  if self is :one(outcome) { outcome } else { none }
}

// How many entries there were, if no two items had the same label.
pub fn Mismatch.entry_count(self) -> Size {
  @strays.size + @received.sum(received => match received {
    :one(_) => 1
    :missing => 0
    :doubled(count) => count
  })
}

internal fn Mismatch.replace_answer(edit self, at: Size, take answer: Answer) {
  require at < @received.size and @received[at] is :one(_)

  @received[at] = :one(:ok(answer))
}
