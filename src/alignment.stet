// Recognizes replies whose outcomes are right, but in the wrong places.

import ./outcome { Outcome, Solo }

// From the item at `from` on, each outcome is `places` later than it should be, or earlier if
// that's negative.
pub data Shift { from: Size, places: Int }

// Whether the outcomes are exactly the solo results, in another order.
pub fn is_permuted<Answer: Owned + Copy + Equal>(
  solos: [Solo<Answer>],
  outcomes: [Outcome<Answer>],
) -> Bool {
  claim result == is_reordering(solos, outcomes)

  // Counting values would miss a surplus NaN, since it equals nothing and so counts as 0.
  if outcomes.size != solos.size { return false }

  results = outcomes.map(outcome => outcome.as_solo())
  results != solos and has_same_counts(solos, results) and has_same_counts(results, solos)
}

pub spec fn is_reordering<Answer: Copy + Equal>(
  solos: [Solo<Answer>],
  outcomes: [Outcome<Answer>],
) -> Bool {
  results = outcomes.map(outcome => outcome.as_solo())
  is_permutation(results, solos) and results != solos
}

// Whether each value in `values` is in `others` just as many times.
fn has_same_counts<T: Owned + Copy + Equal>(values: [T], others: [T]) -> Bool {
  claim result == every value in values { values.count_of(value) == others.count_of(value) }

  // A long batch has few different results, so each is counted only once.
  var counted = List<T>()
  for value in values {
    if counted.has(value) { continue }
    if values.count(each => each == value) != others.count(each => each == value) { return false }
    counted.push(value)
  }

  true
}

// Finds the shift that explains the reply from its first wrong outcome to its end.
pub fn find_shift<Answer: Owned + Copy + Equal>(
  solos: [Solo<Answer>],
  outcomes: [Outcome<Answer>],
) -> Shift? {
  claim if result is some(shift) { is_shifted(solos, outcomes, shift) }

  results = outcomes.map(outcome => outcome.as_solo())
  start = solos.common_prefix(results).size

  // A reply that only stops early or runs on hasn't moved anything.
  if start == solos.size or start == results.size { return none }

  if results.size != solos.size {
    // Each outcome that's dropped or inserted moves the later ones by a place. The count shows how
    // far, so it takes no witnesses.
    return confirm_shift(solos, results, start, results.size - solos.size, witnesses: 0)
  }

  // Here it takes two outcomes in a row to show a shift, since an item that's padded to match its
  // neighbor also gets that neighbor's answer.
  if solos[start..].find(results[start]) is some(distance)
      and confirm_shift(solos, results, start, -distance, witnesses: 2) is some(shift) {
    return shift
  }

  confirm_shift(solos, results, start, try results[start..].find(solos[start]), witnesses: 2)
}

// From the item at `shift.from` on, each solo result is that many places away, for as long as the
// reply lasts, and the first of them is there.
pub spec fn is_shifted<Answer: Copy + Equal>(
  solos: [Solo<Answer>],
  outcomes: [Outcome<Answer>],
  shift: Shift,
) -> Bool {
  shift.places != 0
    and shift.from < solos.size
    and 0 <= shift.from + shift.places < outcomes.size
    and every at in shift.from..solos.size {
      if at + shift.places < outcomes.size { outcomes[at + shift.places].as_solo() == solos[at] }
    }
}

// Tests whether all the outcomes from `start` on have moved by `places`. A run of equal results
// would fit any shift, so the first few, the witnesses, have to differ and be wrong where they are.
fn confirm_shift<T: Equal>(
  solos: [T],
  results: [T],
  start: Size,
  places: Int,
  witnesses: Size,
) -> Shift? {
  from = start + max(-places, 0)
  to = start + max(places, 0)
  moved = min(solos.size - from, results.size - to)
  if moved < witnesses or solos[from..from + moved] != results[to..to + moved] { return none }

  for at in to..to + witnesses {
    if at < solos.size and results[at] == solos[at] { return none }
    if at > to and results[at] == results[at - 1] { return none }
  }

  Shift { from, places }
}
