// Gives each item of a batch the label that its entry has to have.

import ./judge { Promise }

// `by_key` has each sample's key.
pub type Labeling = by_position | by_id | by_key(List<Text>)

// An item, as a function that replies by id is given it.
pub data Identified<Item> { id: Text, item: Item }

// Under this promise, two copies of a sample could be due different outcomes, and by key they only
// get one.
pub data PromiseNeedsIds { promise: Promise }

PromiseNeedsIds is Shown {
  fn text(self) -> Text {
    promised = if @promise is :per_chunk(_) { "chunks" } else { "stopping at the first failure" }
    "a promise of {promised} can't be checked by key, since two copies of a sample share one entry "
      + "but could be due different outcomes. Check by id or by position"
  }
}

// The sample at `repeat` is the first to repeat a key, and the one at `first` is the earliest with
// that key.
pub data RepeatedKey { first: Size, repeat: Size, key: Text }

RepeatedKey is Shown {
  fn text(self) -> Text {
    "samples {@first} and {@repeat} have the same key, \"{@key}\", so one entry would have to answer both"
  }
}

// Labels each sample with its key, if one entry for each key can answer any batch.
pub fn by_key(take keys: List<Text>, promise: Promise) -> Labeling
    fails PromiseNeedsIds | RepeatedKey {
  match promise {
    :per_item | :all_or_nothing => {}
    :stops_at_first_failure | :per_chunk(_) => fail PromiseNeedsIds { promise }
  }

  var seen = Map<Text, Size>()
  for repeat, key in keys {
    if seen.get(key) is some(first) { fail RepeatedKey { first, repeat, key } }
    seen[key] = repeat
  }

  :by_key(keys)
}

// There's a label for each item, unless the reply is by position.
pub fn Labeling.labels(self, batch: [Size]) -> List<Text> {
  match self {
    :by_position => []
    // Ids count down, so that a function can't pass by numbering its entries itself.
    :by_id => List.filled_by(batch.size, at => "{batch.size - at}")
    :by_key(keys) => batch.map(index => keys[index])
  }
}
