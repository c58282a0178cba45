// Twins are samples whose solo answers are close, but not equal. A reply can't show which of them
// an answer belongs to, so a batch that has both can hide a permutation or a shift.

import ./batch { Batch }
import ./bench { Trial }

// The trial's batch, with one sample standing in for each set of twins.
pub fn merged<Item: Owned + Copy, Answer: Owned + Copy + Equal>(
  trial: Trial<Item, Answer>,
  is_close: fn(Answer, Answer) -> Bool,
) -> Batch {
  require not trial.is_right()
  claim result.size == trial.batch.size

  // Closeness isn't transitive. Starting with a wrong item keeps it apart from the sample whose
  // answer it got, even if a third is close to both.
  victim = trial.symptoms.find_where(symptom => symptom is not none) else panic("an item is wrong")
  var batch = trial.batch, kept: List<Size> = [victim]
  for at, solo in trial.solos {
    :ok(answer) = solo else continue
    if kept.any(known => trial.solos[known] == solo) { continue }

    twin = kept.first_where(known => trial.solos[known] is :ok(alone) and is_close(answer, alone))
    if twin is some(known) { batch[at] = trial.batch[known] } else { kept.push(at) }
  }

  batch
}
