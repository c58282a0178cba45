// Finds the neighbor that spoils an item's result, by replacing neighbors and never removing them.
// Removing one would change the batch's length too, and that could be the real cause.

import ./bench { Trial }
import ./budget { OutOfCalls }

// Two batches that differ only at the position `neighbor`. The item at `victim` is wrong in one,
// and right in the other.
pub type Blame<Item: Owned + Copy, Answer: Owned + Copy + Equal> {
  pub readonly victim: Size,
  pub readonly neighbor: Size,
  pub readonly spoiled: Trial<Item, Answer>,
  pub readonly restored: Trial<Item, Answer>,
}
  claim @spoiled.batch.size == @restored.batch.size
  claim @victim < @spoiled.batch.size and @neighbor < @spoiled.batch.size and @victim != @neighbor
  claim every at, sample in @spoiled.batch { (sample != @restored.batch[at]) == (at == @neighbor) }
  claim @spoiled.symptoms[@victim] is not none and @restored.symptoms[@victim] is none

// Given a batch that spoils the victim and one that doesn't, brings the two together by bisection
// until one neighbor makes the difference. That finds a culprit even if the first batch has many.
// Returns none if they end up the same, which means that the function isn't repeatable.
pub fn isolate<Item: Owned + Copy, Answer: Owned + Copy + Equal>(
  victim: Size,
  take wrong: Trial<Item, Answer>,
  take right: Trial<Item, Answer>,
  submit: fn([Size]) -> Trial<Item, Answer> fails OutOfCalls,
) -> Blame<Item, Answer>? {
  require victim < wrong.batch.size and wrong.batch.size == right.batch.size
  require wrong.batch[victim] == right.batch[victim]
  require not wrong.is_right_at(victim) and right.is_right_at(victim)

  var spoiled = wrong, restored = right
  var low = 0, high = Int(spoiled.batch.size)
  while high - low > 1 {
    // The two batches differ only from low to high, and stay on opposite sides of the fault.
    invariant not spoiled.is_right_at(victim) and restored.is_right_at(victim)
    invariant 0 <= low < high <= spoiled.batch.size and spoiled.batch.size == restored.batch.size
    invariant every at, sample in spoiled.batch {
      if at < low or at >= high or at == victim { sample == restored.batch[at] }
    }

    middle = low + (high - low) / 2
    trial = submit(restored.batch[..middle] + spoiled.batch[middle..])
    if trial.is_right_at(victim) {
      restored = trial
      high = middle
    } else {
      spoiled = trial
      low = middle
    }
  }

  if spoiled.batch[low] == restored.batch[low] { return none }

  // These are Blame's claims, one by one, for the long proofs that read through this function.
  prove spoiled.batch.size == restored.batch.size
  prove high == low + 1 and victim != low
  prove victim < spoiled.batch.size and low < spoiled.batch.size
  prove every at, sample in spoiled.batch { (sample != restored.batch[at]) == (at == low) }
  prove spoiled.symptoms[victim] is not none and restored.symptoms[victim] is none
  Blame { victim, neighbor: low, spoiled, restored }
}
