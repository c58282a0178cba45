// Correct functions that reply by id or by key, for the other tests to break.
import batchcheck { Entry, Identified, Outcome, Promise }
import random
import ./subjects { keeping }

pub fn items_of(sent: [Identified<Int>]) -> List<Int> { sent.map(each => each.item) }

// Labels each outcome with the id that was sent in its place.
pub fn under_ids(sent: [Identified<Int>], outcomes: [Outcome<Int>]) -> List<Entry<Int>> {
  List.filled_by(sent.size, at => Entry { label: sent[at].id, outcome: outcomes[at] })
}

pub fn by_id(sent: [Identified<Int>], promise: Promise = :per_item) -> List<Entry<Int>> {
  under_ids(sent, keeping(promise, items_of(sent)))
}

pub fn key_of(row: Int) -> Text { "{row}" }

// Gives each copy of a sample an entry of its own.
pub fn for_each_copy(batch: [Int], promise: Promise = :per_item) -> List<Entry<Int>> {
  outcomes = keeping(promise, batch)
  List.filled_by(batch.size, at => Entry { label: key_of(batch[at]), outcome: outcomes[at] })
}

pub fn by_key(batch: [Int], promise: Promise = :per_item) -> List<Entry<Int>> {
  for_each_copy(Set.of(batch).keys(), promise)
}

pub type Order = as_sent | reversed | successes_first | shuffled

pub fn arranged(
  take entries: List<Entry<Int>>,
  order: Order,
  edit rng: random.Rng,
) -> List<Entry<Int>> {
  match order {
    :as_sent => {}
    :reversed => entries.reverse()
    :successes_first => entries.sort_by(entry => entry.outcome is :failed(_))
    :shuffled => rng.shuffle(edit entries)
  }

  entries
}
