// Gathers the discrepancies into a few findings.

import ./budget { Budget }
import ./finding { Finding }
import ./options { Length }
import ./wording

pub type Report<Item: Owned + Copy, Answer: Owned + Copy + Equal> {
  pub readonly good_samples: Size,
  pub readonly bad_samples: Size,
  pub readonly untried_samples: Size,  // The calls ran out before these were run alone.
  pub readonly right_batches: Size = 0,
  pub readonly findings: List<Finding<Item, Answer>> = [],
  pub readonly stopped_at: Length? = none,  // The cap, if the check needed more calls than that.
}

pub Report<Item: Owned + Copy + Shown, Answer: Owned + Copy + Equal + Shown> is Shown {
  fn text(self) -> Text { @describe(wording.quoted, wording.quoted) }
}

internal fn Report.new(
  good_samples: Size,
  bad_samples: Size,
  untried_samples: Size,
) -> Report<Item, Answer> {
  Report { good_samples, bad_samples, untried_samples }
}

// Whether every batch treated each item as it's treated alone, and kept the promise.
pub fn Report.is_independent(self) -> Bool { @findings.is_empty() }

// Whether the check needed more calls than `max_calls`, and so only covers the batches that it had
// judged by then. That isn't a finding.
pub fn Report.is_cut_short(self) -> Bool { @stopped_at is not none }

// How many batches were judged. Those made to shrink or confirm an example aren't counted.
pub fn Report.batches(self) -> Int {
  claim result == @tally()

  @right_batches + @findings.sum(finding => finding.batches)
}

// The same number, for claims. It can't overflow, so they needn't assume that it returns.
internal spec fn Report.tally(self) -> Int {
  @right_batches + @findings.sum(finding => finding.batches)
}

// The report's text, or nothing if it's a pass. A test that expects this to be empty shows the
// whole report when it fails.
pub fn Report.problems<Item: Owned + Copy + Shown, Answer: Owned + Copy + Equal + Shown>(
  self,
) -> Text {
  if @is_independent() { "" } else { "{self}" }
}

// The report's text, for items or answers that can't be interpolated, or are too long to read.
pub fn Report.describe(self, show_item: fn(Item) -> Text, show_answer: fn(Answer) -> Text) -> Text {
  wording.describe(self, show_item, show_answer)
}

// Records whether the calls ran out, once no more will be made.
internal fn Report.close(edit self, budget: Budget) {
  claim @tally() == (old self).tally()

  if budget.has_run_out { @stopped_at = budget.cap }
}

internal fn Report.add_right_batch(edit self) { @right_batches += 1 }

internal fn Report.add_finding(edit self, take finding: Finding<Item, Answer>) {
  claim @tally() == (old self).tally() + old finding.batches
  claim not @is_independent()

  if @findings.find_where(known => known.sort() == finding.sort()) is some(at) {
    @findings[at].absorb(finding)
  } else {
    @findings.push(finding)
  }
}
