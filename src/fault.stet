// Reads what one wrong reply shows, with no further calls.

import ./alignment
import ./bench { Trial }
import ./finding { Cause, Finding, Kind }
import ./judge { Symptom }

// What a smaller batch has to show to count as going wrong in the same way. `kind` is none if the
// reply shows no cause.
pub data Fault { kind: Kind?, symptom: Symptom }

pub fn fault_of<Item: Owned + Copy, Answer: Owned + Copy + Equal>(
  trial: Trial<Item, Answer>,
) -> Fault {
  require not trial.is_right()

  Fault { kind: visible_cause(trial)?.kind(), symptom: main_symptom(trial) }
}

// Whether the reply shows a fault of this kind, or if no kind is known, has this symptom.
pub fn Fault.is_shown_by<Item: Owned + Copy, Answer: Owned + Copy + Equal>(
  self,
  trial: Trial<Item, Answer>,
) -> Bool {
  if trial.is_right() { return false }
  if @kind is none {
    main_symptom(trial) == @symptom
  } else {
    visible_cause(trial)?.kind() == @kind
  }
}

// A partial success comes last, since it only follows from another fault if a bad item got through.
pub fn main_symptom<Item: Owned + Copy, Answer: Owned + Copy + Equal>(
  trial: Trial<Item, Answer>,
) -> Symptom {
  require not trial.is_right()
  claim trial.symptoms.has(result)
  claim if result == :partial_success {
    every symptom in trial.symptoms { symptom is none | some(:partial_success) }
  }

  for found in trial.symptoms {
    if found is some(symptom) and symptom != :partial_success { return symptom }
  }

  :partial_success
}

// The cause of a wrong reply, if the reply shows it with no further calls.
pub fn visible_cause<Item: Owned + Copy, Answer: Owned + Copy + Equal>(
  trial: Trial<Item, Answer>,
) -> Cause<Item, Answer>? {
  require not trial.is_right()
  claim if result is some(cause) { cause.is_borne_out_by(trial) }

  if trial.solos is [solo] {
    // An item that's wrong alone has either been miscounted all along, or no longer gets what it
    // did.
    is_still_miscounted = solo is :miscounted(_) and not trial.reply.accounts_for(1)
    return if is_still_miscounted { :miscount } else { :unrepeatable }
  }

  :outcomes(outcomes) = trial.reply else return none
  if alignment.is_permuted(trial.solos, outcomes) { return :permutation }
  if alignment.find_shift(trial.solos, outcomes) is some(shift) { return :shift(shift) }
  if main_symptom(trial) == :partial_success { :broken_promise } else { none }
}
