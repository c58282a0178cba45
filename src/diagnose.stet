// Works out why a batch went wrong.

import ./alignment { Shift }
import ./batch { Batch, in_turn }
import ./bench { Trial }
import ./blame { Blame }
import ./budget { OutOfCalls }
import ./judge { Symptom }
import ./options { Length, Options }
import ./shrink

// A size effect's example of up to this many items has its neighbors replaced one at a time too.
const most_items_replaced_singly = 8

pub table Kind    | title: Str {
  permutation     | "Permutation"
  shift           | "Shift"
  neighbor_effect | "Neighbor effect"
  size_effect     | "Size effect"
  miscount        | "Miscount"
  broken_promise  | "Broken promise"
  unrepeatable    | "Unrepeatable"
  unexplained     | "Unexplained"
}

// A kind of discrepancy, with its evidence.
pub type Cause<Item: Owned + Copy, Answer: Owned + Copy + Equal> =
  | permutation
  | shift(Shift)
  | neighbor_effect(Blame<Item, Answer>)
  | size_effect(SizeEffect)
  | miscount        // An item doesn't get exactly one outcome even when it's alone.
  | broken_promise  // Items succeed that were promised to fail, and nothing else is wrong.
  | unrepeatable    // The same batch doesn't always get the same verdict.
  | unexplained     // The calls ran out before the cause was found.

// The item at `victim` is right alone, and at this length is wrong among all the neighbors that
// were tried. They may still have changed which wrong outcome it got.
pub data SizeEffect { victim: Size, varies_with_neighbors: Bool }

// The discrepancies of one sort, and the smallest example among them.
pub type Finding<Item: Owned + Copy, Answer: Owned + Copy + Equal> {
  pub readonly cause: Cause<Item, Answer>,
  pub readonly symptom: Symptom,
  pub readonly example: Trial<Item, Answer>,
  pub readonly batches: Length = 1,  // How many batches went wrong in this way.
}
  claim @example.symptoms.has(@symptom)
  claim @cause.is_borne_out_by(@example)

// What an example has to show for each cause. A Blame has claims of its own.
spec fn Cause.is_borne_out_by(self, example: Trial<Item, Answer>) -> Bool {
  match self {
    :permutation =>
      example.reply is :outcomes(outcomes) and alignment.is_reordering(example.solos, outcomes)
    :shift(shift) =>
      example.reply is :outcomes(outcomes) and alignment.is_shifted(example.solos, outcomes, shift)
    :neighbor_effect(evidence) => identical(evidence.spoiled, example)
    :size_effect(effect) => example.symptoms.get(effect.victim) is some(some(_))
    :miscount => example.items.size == 1
      and (example.reply is :mismatched(_)
        or (example.reply is :outcomes(outcomes) and outcomes.size != 1))
    :broken_promise => every symptom in example.symptoms {
      symptom is none | some(:partial_success)
    }
    :unrepeatable | :unexplained => true  // One trial can't show these.
  }
}

pub fn Cause.kind(self) -> Kind {
  match self {
    :permutation => :permutation
    :shift(_) => :shift
    :neighbor_effect(_) => :neighbor_effect
    :size_effect(_) => :size_effect
    :miscount => :miscount
    :broken_promise => :broken_promise
    :unrepeatable => :unrepeatable
    :unexplained => :unexplained
  }
}

internal fn Finding.is_like(self, other: Finding<Item, Answer>) -> Bool {
  @is_of_sort(other.cause.kind(), other.symptom)
}

// Neighbor effects or size effects with different symptoms are likely to be different bugs. For the
// other kinds, the symptom only tells which items happened to be in the batch.
fn Finding.is_of_sort(self, kind: Kind, symptom: Symptom) -> Bool {
  @cause.kind() == kind and (@symptom == symptom or kind is not :neighbor_effect | :size_effect)
}

// Counts the other's batches too, and keeps the smaller example.
internal fn Finding.absorb(edit self, take other: Finding<Item, Answer>) {
  batches = @batches + other.batches
  if other.example.items.size < @example.items.size { self = other }
  @batches = batches
}

// Whether a report that has the known findings would show an example of this sort and length.
fn would_be_shown<Item: Owned + Copy, Answer: Owned + Copy + Equal>(
  kind: Kind,
  symptom: Symptom,
  length: Size,
  known: [Finding<Item, Answer>],
) -> Bool {
  not known.any(other => other.is_of_sort(kind, symptom) and other.example.items.size <= length)
}

internal fn Finding.would_be_shown(self, known: [Finding<Item, Answer>]) -> Bool {
  would_be_shown(@cause.kind(), @symptom, @example.items.size, known)
}

// Shrinks a trial that went wrong, and classifies what's left. `twinless` is its batch from
// `twins.merged`, `good` has the samples that succeed alone, and `known` has the findings so far.
// There's a finding even if the calls run out.
pub fn diagnose<Item: Owned + Copy, Answer: Owned + Copy + Equal>(
  take trial: Trial<Item, Answer>,
  twinless: [Size],
  good: [Size],
  known: [Finding<Item, Answer>],
  options: Options,
  submit: fn([Size]) -> Trial<Item, Answer> fails OutOfCalls,
) -> Finding<Item, Answer> {
  require not trial.is_right() and twinless.size == trial.batch.size
  claim result.batches == 1 and result.example.batch.size <= old trial.batch.size

  plain = without_twins(trial, twinless, submit)
  symptom = main_symptom(plain)
  kind = visible_cause(plain)?.kind()
  example = shrink.shrink(plain, submit, smaller => shows_fault(smaller, kind, symptom))
  if visible_cause(example) is some(cause) {
    return Finding { cause, symptom: main_symptom(example), example }
  }

  experiment(example, good, known, options, submit) catch OutOfCalls(_) {
    Finding { cause: :unexplained, symptom: main_symptom(example), example }
  }
}

// Leaves out the parts of the example that its fault doesn't need, for as long as the calls last.
internal fn Finding.pared_example(
  self,
  submit: fn([Size]) -> Trial<Item, Answer> fails OutOfCalls,
) -> Trial<Item, Answer> {
  symptom = main_symptom(@example)
  kind = visible_cause(@example)?.kind()
  shrink.pare(copy @example, submit, smaller => shows_fault(smaller, kind, symptom))
}

// Tries the batch again without twins, and returns that trial if the fault doesn't need them.
fn without_twins<Item: Owned + Copy, Answer: Owned + Copy + Equal>(
  take trial: Trial<Item, Answer>,
  twinless: [Size],
  submit: fn([Size]) -> Trial<Item, Answer> fails OutOfCalls,
) -> Trial<Item, Answer> {
  require not trial.is_right() and twinless.size == trial.batch.size

  if twinless == trial.batch { return trial }

  // Twins can make a permutation look like any other fault.
  plain = submit(twinless) catch OutOfCalls(_) { return trial }
  symptom = main_symptom(trial)
  is_same_fault = shows_fault(plain, visible_cause(trial)?.kind(), symptom)
    or shows_fault(plain, :permutation, symptom)
  if is_same_fault { plain } else { trial }
}

// Whether the reply shows a fault of this kind, or if no kind is known, has this symptom.
fn shows_fault<Item: Owned + Copy, Answer: Owned + Copy + Equal>(
  trial: Trial<Item, Answer>,
  kind: Kind?,
  symptom: Symptom,
) -> Bool {
  if trial.is_right() { return false }
  if kind is none { main_symptom(trial) == symptom } else { visible_cause(trial)?.kind() == kind }
}

// A partial success comes last, since it only follows from another fault if a bad item got through.
fn main_symptom<Item: Owned + Copy, Answer: Owned + Copy + Equal>(
  trial: Trial<Item, Answer>,
) -> Symptom {
  require not trial.is_right()
  claim trial.symptoms.has(result)
  claim if result == :partial_success {
    every symptom in trial.symptoms { symptom is none | some(:partial_success) }
  }

  for found in trial.symptoms {
    if found is some(symptom) and symptom != :partial_success { return symptom }
  }

  :partial_success
}

// The cause of a wrong reply, if the reply shows it with no further calls.
fn visible_cause<Item: Owned + Copy, Answer: Owned + Copy + Equal>(
  trial: Trial<Item, Answer>,
) -> Cause<Item, Answer>? {
  require not trial.is_right()
  claim if result is some(cause) { cause.is_borne_out_by(trial) }

  if trial.solos is [solo] {
    // An item that's wrong alone has either been miscounted all along, or no longer gets what it
    // did.
    is_still_miscounted = solo is :miscounted(_) and not trial.reply.accounts_for(1)
    return if is_still_miscounted { :miscount } else { :unrepeatable }
  }

  :outcomes(outcomes) = trial.reply else return none
  if alignment.is_permuted(trial.solos, outcomes) { return :permutation }
  if alignment.find_shift(trial.solos, outcomes) is some(shift) { return :shift(shift) }
  if main_symptom(trial) == :partial_success { :broken_promise } else { none }
}

// Tells a neighbor effect from a size effect, by keeping the length and changing the neighbors.
fn experiment<Item: Owned + Copy, Answer: Owned + Copy + Equal>(
  take example: Trial<Item, Answer>,
  good: [Size],
  known: [Finding<Item, Answer>],
  options: Options,
  submit: fn([Size]) -> Trial<Item, Answer> fails OutOfCalls,
) -> Finding<Item, Answer> {
  require not example.is_right()
  claim if succeeds {
    result.batches == 1 and result.example.batch.size == old example.batch.size
  }

  symptom = main_symptom(example)
  if not is_repeatable(example, options.repeats, submit) { return unrepeatable(example) }

  // A culprit may spoil its own result too, and then no neighbor of its own can cure it. So the
  // victims at both ends are tried.
  first = example.symptoms.find_where(found => found == symptom) else panic("an item has it")
  last = example.symptoms.find_last_where(found => found == symptom) else panic("an item has it")
  var changed: Trial<Item, Answer>? = none
  for victim in Set.of([first, last]) {
    // These keep the proofs of the rules on a batch's length well within the prover's limits.
    invariant if changed is some(other) { other.batch.size == example.batch.size }

    var batches = other_company(example, victim, good, options.partners)
    if would_be_shown(:size_effect, symptom, example.items.size, known) {
      batches += one_replaced(example.batch, victim, good, options.partners)
    }

    for batch in batches {
      invariant if changed is some(other) { other.batch.size == example.batch.size }

      trial = submit(batch)
      if trial.is_right_at(victim) {
        return blame_neighbor(victim, example, trial, options.repeats, submit)
          else unrepeatable(example)
      }

      if victim == first and has_changed(example.outcome(victim), trial.outcome(victim)) {
        changed = trial
      }
    }
  }

  // A wrong outcome may change by itself, as a reason with a request number in it does.
  varies_with_neighbors = changed is some(other)
    and keeps_outcome(example, first, options.repeats, submit)
    and keeps_outcome(other, first, options.repeats, submit)
  effect = SizeEffect { victim: first, varies_with_neighbors }
  Finding { cause: :size_effect(effect), symptom, example }
}

// Whether the victim gets the same outcome each time that the batch is submitted again.
fn keeps_outcome<Item: Owned + Copy, Answer: Owned + Copy + Equal>(
  trial: Trial<Item, Answer>,
  victim: Size,
  repeats: Length,
  submit: fn([Size]) -> Trial<Item, Answer> fails OutOfCalls,
) -> Bool {
  for _ in 0..repeats {
    if has_changed(trial.outcome(victim), submit(trial.batch).outcome(victim)) { return false }
  }

  true
}

// An outcome that holds a NaN doesn't equal itself, so two such can't be told apart.
fn has_changed<T: Equal>(earlier: T, later: T) -> Bool {
  earlier != later and (earlier == earlier or later == later)
}

// Batches of the same length that keep the victim in its place, among other neighbors.
fn other_company<Item: Owned + Copy, Answer: Owned + Copy + Equal>(
  example: Trial<Item, Answer>,
  victim: Size,
  good: [Size],
  partners: Length,
) -> List<Batch> {
  require victim < example.batch.size
  claim every batch in result { batch.size == example.batch.size }

  sample = example.batch[victim]
  others = good.filter(other => other != sample)
  var fillings = spread(others, partners).map(other => List.filled(1, other))
  if can_replace_neighbors(example, victim) { fillings.push([sample]) }
  if others.size > 1 { fillings.push(others) }

  fillings.map(filling => {
    var company = in_turn(filling, example.batch.size - 1)
    company.insert(victim, sample)
    company
  })
}

// The batch with a good sample in place of one of the victim's neighbors, in each way. Replacing
// them all at once can bring the fault back, as it does for a function that refuses duplicates.
fn one_replaced(batch: [Size], victim: Size, good: [Size], partners: Length) -> List<Batch> {
  claim every replaced in result { replaced.size == batch.size }

  // `other_company` has already replaced a pair's only neighbor.
  if not (2 < batch.size <= most_items_replaced_singly) { return [] }

  var batches = List<Batch>()
  for neighbor, current in batch {
    if neighbor == victim { continue }
    for sample in spread(good, partners) {
      if sample != current {
        batches.push(batch[..neighbor] + [sample] + batch[neighbor + 1..])
      }
    }
  }

  batches
}

// At most this many of the samples, evenly spaced.
fn spread(samples: [Size], most: Length) -> List<Size> {
  count = min(most, samples.size)
  List.filled_by(count, step => samples[step * samples.size / count])
}

// Whether copies of the victim may stand in for its neighbors. A bad item could seem to be a cure
// just by spreading its failure, or by being filtered out and so shortening the batch. Neither
// applies if failures don't spread, and the item is one that wrongly gets through.
fn can_replace_neighbors<Item: Owned + Copy, Answer: Owned + Copy + Equal>(
  example: Trial<Item, Answer>,
  victim: Size,
) -> Bool {
  not example.solos[victim].is_bad()
    or (example.promise == :per_item and example.symptoms[victim] == :lost_failure)
}

// Returns none if the cure may have been chance.
fn blame_neighbor<Item: Owned + Copy, Answer: Owned + Copy + Equal>(
  victim: Size,
  wrong: Trial<Item, Answer>,
  right: Trial<Item, Answer>,
  repeats: Length,
  submit: fn([Size]) -> Trial<Item, Answer> fails OutOfCalls,
) -> Finding<Item, Answer>? {
  found = try blame.isolate(victim, wrong, right, submit)
  if not is_repeatable(found.restored, repeats, submit) { return none }
  if not is_repeatable(found.spoiled, repeats, submit) { return none }

  example = found.spoiled
  symptom = example.symptoms[victim] else panic("a victim has a symptom")
  Finding { cause: :neighbor_effect(found), symptom, example }
}

// This compares symptoms and not replies, since a wrong answer may be garbage that's new each time.
fn is_repeatable<Item: Owned + Copy, Answer: Owned + Copy + Equal>(
  trial: Trial<Item, Answer>,
  repeats: Length,
  submit: fn([Size]) -> Trial<Item, Answer> fails OutOfCalls,
) -> Bool {
  for _ in 0..repeats {
    if submit(trial.batch).symptoms != trial.symptoms { return false }
  }

  true
}

fn unrepeatable<Item: Owned + Copy, Answer: Owned + Copy + Equal>(
  take example: Trial<Item, Answer>,
) -> Finding<Item, Answer> {
  require not example.is_right()

  Finding { cause: :unrepeatable, symptom: main_symptom(example), example }
}
