// Correct functions that reply by id or by key, for the other tests to break.
import batchcheck { Entry, Finding, Identified, Outcome, Promise, Report }
import random
import ./faulty { must_fail }
import ./subjects { import_row }

pub const promises: List<Promise> = [
  :per_item,
  :stops_at_first_failure,
  :per_chunk(3),
  :all_or_nothing,
]

// The outcomes of an import that keeps its promise.
pub fn imported(promise: Promise, batch: [Int]) -> List<Outcome<Int>> {
  List.filled_by(batch.size, at => {
    is_undone = batch[at] >= 0 and must_fail(promise, batch, at, row => row < 0)
    if is_undone { :failed("rolled back") } else { import_row(batch[at]) }
  })
}

pub fn items_of(sent: [Identified<Int>]) -> List<Int> { sent.map(each => each.item) }

// Labels each outcome with the id that was sent in its place.
pub fn under_ids(sent: [Identified<Int>], outcomes: [Outcome<Int>]) -> List<Entry<Int>> {
  List.filled_by(sent.size, at => Entry { label: sent[at].id, outcome: outcomes[at] })
}

pub fn by_id(sent: [Identified<Int>], promise: Promise = :per_item) -> List<Entry<Int>> {
  under_ids(sent, imported(promise, items_of(sent)))
}

pub fn key_of(row: Int) -> Text { "{row}" }

// Gives each copy of a sample an entry of its own.
pub fn for_each_copy(batch: [Int], promise: Promise = :per_item) -> List<Entry<Int>> {
  outcomes = imported(promise, batch)
  List.filled_by(batch.size, at => Entry { label: key_of(batch[at]), outcome: outcomes[at] })
}

pub fn by_key(batch: [Int], promise: Promise = :per_item) -> List<Entry<Int>> {
  for_each_copy(Set.of(batch).keys(), promise)
}

pub type Order = as_sent | reversed | successes_first | shuffled

pub fn arranged(
  take entries: List<Entry<Int>>,
  order: Order,
  edit rng: random.Rng,
) -> List<Entry<Int>> {
  match order {
    :as_sent => {}
    :reversed => entries.reverse()
    :successes_first => entries.sort_by(entry => entry.outcome is :failed(_))
    :shuffled => rng.shuffle(edit entries)
  }

  entries
}

pub fn only_finding(report: Report<Int, Int>) -> Finding<Int, Int> {
  [finding] = report.findings else panic("there should be one finding in: {report}")
  finding
}
