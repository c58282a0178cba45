// Gives each item of a batch the label that its entry has to have.

import ./judge { Promise }

// `by_key` has each sample's key.
pub type Labeling = by_position | by_id | by_key(List<Text>)

// An item, as a function that replies by id is given it.
pub data Identified<Item> { id: Text, item: Item }

// Under this promise, two copies of a sample could be due different outcomes, and by key they only
// get one.
pub data PromiseNeedsIds { promise: Promise }

PromiseNeedsIds is Shown {
  fn text(self) -> Text {
    promised = if @promise is :per_chunk(_) { "chunks" } else { "stopping at the first failure" }
    "a promise of {promised} can't be checked by key, since two copies of a sample share one entry "
      + "but could be due different outcomes. Check by id or by position"
  }
}

// The sample at `repeat` is the first to repeat a key, and the one at `first` is the earliest with
// that key.
pub data RepeatedKey { first: Size, repeat: Size, key: Text }

RepeatedKey is Shown {
  fn text(self) -> Text {
    "samples {@first} and {@repeat} have the same key, \"{@key}\", so one entry would have to answer both"
  }
}

// Labels each sample with its key, if one entry for each key can answer any batch.
pub fn by_key(take keys: List<Text>, promise: Promise) -> Labeling
    fails PromiseNeedsIds | RepeatedKey {
  // The promise is looked at first.
  claim if promise is :per_chunk(_) | :stops_at_first_failure {
    fails PromiseNeedsIds
  } else if are_distinct(old keys) {
    succeeds and result is :by_key(kept) and kept == old keys
  } else {
    fails RepeatedKey
  }

  claim if fails RepeatedKey { first, repeat, key } {
    first < repeat < (old keys).size
      and (old keys)[first] == key
      and (old keys)[repeat] == key
      and are_distinct((old keys)[..repeat])
  }

  match promise {
    :per_item | :all_or_nothing => {}
    :stops_at_first_failure | :per_chunk(_) => fail PromiseNeedsIds { promise }
  }

  var seen = Map<Text, Size>()
  for repeat, key in keys {
    invariant every known, at in seen { at < repeat and keys[at] == known }

    if seen.get(key) is some(first) { fail RepeatedKey { first, repeat, key } }
    seen[key] = repeat
  }

  :by_key(keys)
}

pub spec fn are_distinct(keys: [Text]) -> Bool {
  every later in 0..keys.size {
    every earlier in 0..later { keys[earlier] != keys[later] }
  }
}

// There's a label for each item, unless the reply is by position.
pub fn Labeling.labels(self, batch: [Size]) -> List<Text> {
  // No two items have the same id, even if they're copies of one sample.
  claim if self is :by_id { result.size == batch.size and are_distinct(result) }
  claim if self is :by_key(keys) {
    result.size == batch.size and every at, index in batch { keys.get(index) == result[at] }
  }

  match self {
    :by_position => []
    // Ids count down, to catch a function that keeps the items' order and numbers its entries
    // itself. One that also takes them last to first happens on the right ids.
    :by_id => List.filled_by(batch.size, at => "{batch.size - at}")
    :by_key(keys) => batch.map(index => keys[index])
  }
}
