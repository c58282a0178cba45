// Works out why a batch went wrong.

import ./bench { Trial }
import ./budget { OutOfCalls }
import ./experiment
import ./fault { fault_of, main_symptom, visible_cause }
import ./finding { Finding, sort_of, would_be_shown }
import ./options { Options }
import ./shrink

// Shrinks a trial that went wrong, and classifies what's left. `twinless` is its batch from
// `twins.merged`, `good` has the samples that succeed alone, and `known` has the findings so far.
// There's a finding even if the calls run out.
pub fn diagnose<Item: Owned + Copy, Answer: Owned + Copy + Equal>(
  take trial: Trial<Item, Answer>,
  twinless: [Size],
  good: [Size],
  known: [Finding<Item, Answer>],
  options: Options,
  submit: fn([Size]) -> Trial<Item, Answer> fails OutOfCalls,
) -> Finding<Item, Answer> {
  require not trial.is_right() and twinless.size == trial.batch.size
  claim result.batches == 1 and result.example.batch.size <= old trial.batch.size

  plain = without_twins(trial, twinless, submit)
  fault = fault_of(plain)
  example = shrink.shrink(plain, submit, smaller => fault.is_shown_by(smaller))
  symptom = main_symptom(example)
  if visible_cause(example) is some(cause) { return Finding.new(cause, symptom, example) }

  // A size effect that's shown says that no neighbor is to blame, so each has to be tried. That
  // takes too many calls to do for the hundreds of batches that are only counted.
  is_thorough = would_be_shown(sort_of(:size_effect, symptom), example.items.size, known)
  experiment.explain(example, good, is_thorough, options, submit) catch OutOfCalls(_) {
    Finding.new(:unexplained, symptom, example)
  }
}

// Leaves out the parts of the example that its fault doesn't need, for as long as the calls last.
pub fn pared_example<Item: Owned + Copy, Answer: Owned + Copy + Equal>(
  example: Trial<Item, Answer>,
  submit: fn([Size]) -> Trial<Item, Answer> fails OutOfCalls,
) -> Trial<Item, Answer> {
  fault = fault_of(example)
  shrink.pare(copy example, submit, smaller => fault.is_shown_by(smaller))
}

// The finding for a sample that didn't get exactly one outcome alone, which takes no calls.
pub fn miscount<Item: Owned + Copy, Answer: Owned + Copy + Equal>(
  take alone: Trial<Item, Answer>,
) -> Finding<Item, Answer> {
  require alone.items.size == 1 and not alone.reply.accounts_for(1)
  claim result.batches == 1

  Finding.new(:miscount, main_symptom(alone), alone)
}

// Tries the batch again without twins, and returns that trial if the fault doesn't need them.
fn without_twins<Item: Owned + Copy, Answer: Owned + Copy + Equal>(
  take trial: Trial<Item, Answer>,
  twinless: [Size],
  submit: fn([Size]) -> Trial<Item, Answer> fails OutOfCalls,
) -> Trial<Item, Answer> {
  require not trial.is_right() and twinless.size == trial.batch.size

  if twinless == trial.batch { return trial }

  // Twins can make a permutation look like any other fault.
  plain = submit(twinless) catch OutOfCalls(_) { return trial }
  is_same_fault = fault_of(trial).is_shown_by(plain)
    or (not plain.is_right() and visible_cause(plain) is some(:permutation))
  if is_same_fault { plain } else { trial }
}
