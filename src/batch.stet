// A batch is a list of indexes into the samples.

import ./options { Length }

pub type Batch = List<Size>

// A batch in which the samples take turns.
pub fn in_turn(samples: [Size], length: Size) -> Batch {
  require not samples.is_empty()

  List.filled_by(length, at => samples[at % samples.size])
}

// A batch for each bad sample, which it starts, with good ones after it.
pub fn bad_at_start(length: Length, good: [Size], bad: [Size]) -> List<Batch> {
  require not good.is_empty()

  varied = in_turn(good, length)
  bad.map(sample => [sample] + varied[1..])
}
