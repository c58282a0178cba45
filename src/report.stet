// Gathers the discrepancies into a few findings.

import ./diagnose { Cause, Diagnosis, Kind }
import ./bench { Trial }
import ./judge { Symptom }
import ./wording

// All the discrepancies of one sort, and the smallest example among them.
pub type Finding<Item: Owned + Copy, Answer: Owned + Copy + Equal> {
  pub readonly cause: Cause<Item, Answer>,
  pub readonly symptom: Symptom,
  pub readonly example: Trial<Item, Answer>,
  pub readonly batches: Size,  // How many of the report's batches went wrong in this way.
}

pub type Report<Item: Owned + Copy, Answer: Owned + Copy + Equal> {
  pub readonly good_samples: Size,
  pub readonly bad_samples: Size,
  pub readonly right_batches: Size = 0,
  pub readonly findings: List<Finding<Item, Answer>> = [],
}

pub Report<Item: Owned + Copy + Shown, Answer: Owned + Copy + Equal + Shown> is Shown {
  fn text(self) -> Text { @describe(wording.quoted, wording.quoted) }
}

internal fn Report.new(good_samples: Size, bad_samples: Size) -> Report<Item, Answer> {
  Report { good_samples, bad_samples }
}

// Whether every batch treated each item as it's treated alone, and kept the promise.
pub fn Report.is_independent(self) -> Bool { @findings.is_empty() }

// How many batches were judged. Those made to shrink or confirm an example aren't counted.
pub fn Report.batches(self) -> Int { @right_batches + @findings.sum(finding => finding.batches) }

// The report's text, for items or answers that can't be interpolated, or are too long to read.
pub fn Report.describe(self, show_item: fn(Item) -> Text, show_answer: fn(Answer) -> Text) -> Text {
  wording.describe(self, show_item, show_answer)
}

internal fn Report.add_right_batch(edit self) { @right_batches += 1 }

internal fn Report.add_discrepancy(edit self, diagnosis: Diagnosis<Item, Answer>) {
  Diagnosis { cause, symptom, example } = diagnosis
  at = @findings.find_where(finding => finding.covers(cause.kind(), symptom)) else {
    @findings.push(Finding { cause, symptom, example, batches: 1 })
    return
  }

  edit finding = @findings[at]
  finding.batches += 1
  if example.items.size < finding.example.items.size {
    finding = Finding { cause, symptom, example, batches: finding.batches }
  }
}

// Neighbor effects or size effects with different symptoms are likely to be different bugs. For the
// other kinds, the symptom only tells which items happened to be in the batch.
fn Finding.covers(self, kind: Kind, symptom: Symptom) -> Bool {
  @cause.kind() == kind and (@symptom == symptom or kind is not :neighbor_effect | :size_effect)
}
