// What a report says about a wrong batch, and which batches it counts together.

import ./alignment { Shift }
import ./bench { Trial }
import ./blame { Blame }
import ./judge { Symptom }
import ./options { Length }

pub table Kind    | title: Str {
  permutation     | "Permutation"
  shift           | "Shift"
  neighbor_effect | "Neighbor effect"
  size_effect     | "Size effect"
  miscount        | "Miscount"
  broken_promise  | "Broken promise"
  unrepeatable    | "Unrepeatable"
  unexplained     | "Unexplained"
}

// A kind of discrepancy, with its evidence.
pub type Cause<Item: Owned + Copy, Answer: Owned + Copy + Equal> =
  | permutation
  | shift(Shift)
  | neighbor_effect(Blame<Item, Answer>)
  | size_effect(SizeEffect)
  | miscount        // An item doesn't get exactly one outcome even when it's alone.
  | broken_promise  // Items succeed that were promised to fail, and nothing else is wrong.
  | unrepeatable    // The same batch doesn't always get the same verdict.
  | unexplained     // The calls ran out before the cause was found.

// The item at `victim` is right alone, and at this length is wrong among all the neighbors that
// were tried. They may still have changed which wrong outcome it got.
pub data SizeEffect { victim: Size, varies_with_neighbors: Bool }

// The discrepancies of one sort, and the smallest example among them.
pub type Finding<Item: Owned + Copy, Answer: Owned + Copy + Equal> {
  pub readonly cause: Cause<Item, Answer>,
  pub readonly symptom: Symptom,
  pub readonly example: Trial<Item, Answer>,
  pub readonly batches: Length = 1,  // How many batches went wrong in this way.
}
  claim @example.symptoms.has(@symptom)
  claim @cause.is_borne_out_by(@example)

internal fn Finding.new(
  take cause: Cause<Item, Answer>,
  symptom: Symptom,
  take example: Trial<Item, Answer>,
) -> Finding<Item, Answer> {
  proved require example.symptoms.has(symptom) and cause.is_borne_out_by(example)

  Finding { cause, symptom, example }
}

// What an example has to show for each cause. A Blame has claims of its own.
internal spec fn Cause.is_borne_out_by(self, example: Trial<Item, Answer>) -> Bool {
  match self {
    :permutation =>
      example.reply is :outcomes(outcomes) and alignment.is_reordering(example.solos, outcomes)
    :shift(shift) =>
      example.reply is :outcomes(outcomes) and alignment.is_shifted(example.solos, outcomes, shift)
    :neighbor_effect(evidence) => identical(evidence.spoiled, example)
    :size_effect(effect) => example.symptoms.get(effect.victim) is some(some(_))
    :miscount => example.items.size == 1
      and (example.reply is :mismatched(_)
        or (example.reply is :outcomes(outcomes) and outcomes.size != 1))
    :broken_promise => every symptom in example.symptoms {
      symptom is none | some(:partial_success)
    }
    :unrepeatable | :unexplained => true  // One trial can't show these.
  }
}

pub fn Cause.kind(self) -> Kind {
  match self {
    :permutation => :permutation
    :shift(_) => :shift
    :neighbor_effect(_) => :neighbor_effect
    :size_effect(_) => :size_effect
    :miscount => :miscount
    :broken_promise => :broken_promise
    :unrepeatable => :unrepeatable
    :unexplained => :unexplained
  }
}

// A report has one finding of each sort.
pub data Sort { kind: Kind, symptom: Symptom? }

// Neighbor effects or size effects with different symptoms are likely to be different bugs. For the
// other kinds, the symptom only tells which items happened to be in the batch.
pub fn sort_of(kind: Kind, symptom: Symptom) -> Sort {
  Sort { kind, symptom: if kind is :neighbor_effect | :size_effect { symptom } else { none } }
}

internal fn Finding.sort(self) -> Sort { sort_of(@cause.kind(), @symptom) }

// Counts the other's batches too, and keeps the smaller example.
internal fn Finding.absorb(edit self, take other: Finding<Item, Answer>) {
  batches = @batches + other.batches
  if other.example.items.size < @example.items.size { self = other }
  @batches = batches
}

// Whether a report that has the known findings would show an example of this sort and length.
pub fn would_be_shown<Item: Owned + Copy, Answer: Owned + Copy + Equal>(
  sort: Sort,
  length: Size,
  known: [Finding<Item, Answer>],
) -> Bool {
  not known.any(other => other.sort() == sort and other.example.items.size <= length)
}
