// Tells a neighbor effect from a size effect, by keeping a batch's length and changing the
// neighbors.

import ./batch { Batch, in_turn }
import ./bench { Trial }
import ./blame
import ./budget { OutOfCalls }
import ./fault { main_symptom }
import ./finding { Finding, SizeEffect }
import ./options { Length, Options }

// In a longer example, replacing each neighbor on its own would take too many calls.
const most_items_replaced_singly = 8

// Looks for other neighbors that put a victim right. They're replaced all at once, and if
// `is_thorough` is set, one at a time too.
pub fn explain<Item: Owned + Copy, Answer: Owned + Copy + Equal>(
  take example: Trial<Item, Answer>,
  good: [Size],
  is_thorough: Bool,
  options: Options,
  submit: fn([Size]) -> Trial<Item, Answer> fails OutOfCalls,
) -> Finding<Item, Answer> {
  require not example.is_right()
  claim if succeeds {
    result.batches == 1 and result.example.batch.size == old example.batch.size
  }

  symptom = main_symptom(example)
  if not is_repeatable(example, options.repeats, submit) { return unrepeatable(example) }

  // A culprit may spoil its own result too, and then no neighbor of its own can cure it. So the
  // victims at both ends are tried.
  first = example.symptoms.find_where(found => found == symptom) else panic("an item has it")
  last = example.symptoms.find_last_where(found => found == symptom) else panic("an item has it")
  var changed: Trial<Item, Answer>? = none
  for victim in Set.of([first, last]) {
    // These keep the proofs of the rules on a batch's length well within the prover's limits.
    invariant if changed is some(other) { other.batch.size == example.batch.size }

    for batch in replacements(example, victim, good, is_thorough, options.partners) {
      invariant if changed is some(other) { other.batch.size == example.batch.size }

      trial = submit(batch)
      if trial.is_right_at(victim) {
        return blame_neighbor(victim, example, trial, options.repeats, submit)
          else unrepeatable(example)
      }

      if victim == first and has_changed(example.outcome(victim), trial.outcome(victim)) {
        changed = trial
      }
    }
  }

  // A wrong outcome may change by itself, as a reason with a request number in it does.
  varies_with_neighbors = changed is some(other)
    and keeps_outcome(example, first, options.repeats, submit)
    and keeps_outcome(other, first, options.repeats, submit)
  effect = SizeEffect { victim: first, varies_with_neighbors }
  Finding.new(:size_effect(effect), symptom, example)
}

// Whether the victim gets the same outcome each time that the batch is submitted again.
fn keeps_outcome<Item: Owned + Copy, Answer: Owned + Copy + Equal>(
  trial: Trial<Item, Answer>,
  victim: Size,
  repeats: Length,
  submit: fn([Size]) -> Trial<Item, Answer> fails OutOfCalls,
) -> Bool {
  for _ in 0..repeats {
    if has_changed(trial.outcome(victim), submit(trial.batch).outcome(victim)) { return false }
  }

  true
}

// An outcome that holds a NaN doesn't equal itself, so two such can't be told apart.
fn has_changed<T: Equal>(earlier: T, later: T) -> Bool {
  earlier != later and (earlier == earlier or later == later)
}

// Batches of the same length that keep the victim in its place, among other neighbors.
fn replacements<Item: Owned + Copy, Answer: Owned + Copy + Equal>(
  example: Trial<Item, Answer>,
  victim: Size,
  good: [Size],
  is_thorough: Bool,
  partners: Length,
) -> List<Batch> {
  require victim < example.batch.size
  claim every batch in result { batch.size == example.batch.size }

  batches = all_replaced(example, victim, good, partners)
  if is_thorough {
    batches + one_replaced(example.batch, victim, good, partners)
  } else {
    batches
  }
}

// The batch with all the victim's neighbors replaced, by copies of one sample or by a mixture.
fn all_replaced<Item: Owned + Copy, Answer: Owned + Copy + Equal>(
  example: Trial<Item, Answer>,
  victim: Size,
  good: [Size],
  partners: Length,
) -> List<Batch> {
  require victim < example.batch.size
  claim every batch in result { batch.size == example.batch.size }

  sample = example.batch[victim]
  others = good.filter(other => other != sample)
  var fillings = spread(others, partners).map(other => List.filled(1, other))
  if can_replace_neighbors(example, victim) { fillings.push([sample]) }
  if others.size > 1 { fillings.push(others) }

  fillings.map(filling => {
    var company = in_turn(filling, example.batch.size - 1)
    company.insert(victim, sample)
    company
  })
}

// The batch with a good sample in place of one of the victim's neighbors, in each way. Replacing
// them all at once can bring the fault back, as it does for a function that refuses duplicates.
fn one_replaced(batch: [Size], victim: Size, good: [Size], partners: Length) -> List<Batch> {
  claim every replaced in result { replaced.size == batch.size }

  // `all_replaced` has already replaced a pair's only neighbor.
  if not (2 < batch.size <= most_items_replaced_singly) { return [] }

  var batches = List<Batch>()
  for neighbor, current in batch {
    if neighbor == victim { continue }
    for sample in spread(good, partners) {
      if sample != current {
        batches.push(batch[..neighbor] + [sample] + batch[neighbor + 1..])
      }
    }
  }

  batches
}

// At most this many of the samples, evenly spaced.
fn spread(samples: [Size], most: Length) -> List<Size> {
  count = min(most, samples.size)
  List.filled_by(count, step => samples[step * samples.size / count])
}

// Whether copies of the victim may stand in for its neighbors. A bad item could seem to be a cure
// just by spreading its failure, or by being filtered out and so shortening the batch. Neither
// applies if failures don't spread, and the item is one that wrongly gets through.
fn can_replace_neighbors<Item: Owned + Copy, Answer: Owned + Copy + Equal>(
  example: Trial<Item, Answer>,
  victim: Size,
) -> Bool {
  not example.solos[victim].is_bad()
    or (example.promise == :per_item and example.symptoms[victim] == :lost_failure)
}

// Returns none if the cure may have been chance.
fn blame_neighbor<Item: Owned + Copy, Answer: Owned + Copy + Equal>(
  victim: Size,
  wrong: Trial<Item, Answer>,
  right: Trial<Item, Answer>,
  repeats: Length,
  submit: fn([Size]) -> Trial<Item, Answer> fails OutOfCalls,
) -> Finding<Item, Answer>? {
  found = try blame.isolate(victim, wrong, right, submit)
  if not is_repeatable(found.restored, repeats, submit) { return none }
  if not is_repeatable(found.spoiled, repeats, submit) { return none }

  example = found.spoiled
  symptom = example.symptoms[victim] else panic("a victim has a symptom")
  Finding.new(:neighbor_effect(found), symptom, example)
}

// This compares symptoms and not replies, since a wrong answer may be garbage that's new each time.
fn is_repeatable<Item: Owned + Copy, Answer: Owned + Copy + Equal>(
  trial: Trial<Item, Answer>,
  repeats: Length,
  submit: fn([Size]) -> Trial<Item, Answer> fails OutOfCalls,
) -> Bool {
  for _ in 0..repeats {
    if submit(trial.batch).symptoms != trial.symptoms { return false }
  }

  true
}

fn unrepeatable<Item: Owned + Copy, Answer: Owned + Copy + Equal>(
  take example: Trial<Item, Answer>,
) -> Finding<Item, Answer> {
  require not example.is_right()

  Finding.new(:unrepeatable, main_symptom(example), example)
}
