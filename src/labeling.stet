// Gives each item of a batch the label that its entry has to have.

pub type Labeling = by_position | by_id

// An item, as a function that replies by id is given it.
pub data Identified<Item> { id: Text, item: Item }

// There's a label for each item, unless the reply is by position.
pub fn Labeling.labels(self, batch: [Size]) -> List<Text> {
  match self {
    :by_position => []
    // Ids count down, so that a function can't pass by numbering its entries itself.
    :by_id => List.filled_by(batch.size, at => "{batch.size - at}")
  }
}
