// Runs the planned batches, and accounts for each one in a report.

import ./batch { Batch }
import ./bench { Bench, Trial }
import ./budget { Budget, OutOfCalls }
import ./diagnose
import ./inquiry { look_into }
import ./opening
import ./options { Options }
import ./outcome { Reply, Solo }
import ./plan
import ./report { Report }

// A neighbor can only be replaced if there's another good sample to put there. And with none at
// all, a function that fails every item, as when its server is down, would pass.
pub data TooFewGoodSamples { found: Size }

TooFewGoodSamples is Shown {
  fn text(self) -> Text { "at least 2 samples have to succeed alone, and {@found} did" }
}

// The samples' indexes, by what became of them alone.
data Groups { good: List<Size> = [], bad: List<Size> = [], miscounted: List<Size> = [] }

pub fn survey<Item: Owned + Copy, Answer: Owned + Copy + Equal>(
  baseline: Bench<Item, Answer>,
  options: Options,
  edit budget: Budget,
  size_of: fn(Item) -> Int,
  ask: fn([Item], [Text]) -> Reply<Answer>,
  is_close: fn(Answer, Answer) -> Bool,
) -> Report<Item, Answer> fails TooFewGoodSamples {
  spec good_samples = baseline.solos.count(solo => solo is :ok(_))
  spec has_miscount = any solo in baseline.solos { solo is :miscounted(_) }

  claim fails == (good_samples < 2 and not has_miscount and baseline.untried == 0)

  // Each call is paid for, and the report is cut short exactly when one couldn't be.
  claim budget.follows(old budget, bench.call.calls.size)
  claim if succeeds {
    result.stopped_at == if budget.has_run_out { budget.cap } else { none }
  }

  claim if succeeds and result.is_independent() { result.right_batches == bench.call.calls.size }
  claim if succeeds and result.is_independent() {
    result.bad_samples == baseline.solos.size - good_samples
  }

  // Given two good samples there's a plan, for the tester's promise and options and all the
  // samples.
  claim if good_samples >= 2 { plan.batches called }
  claim before plan.batches(good, bad, _, promise, planned_options) {
    promise == baseline.promise
      and planned_options == options
      and every index, solo in baseline.solos {
        good.has(index) == (solo is :ok(_))
          and bad.has(index) == (solo is :failed(_) | :rejected(_) | :miscounted(0))
      }
  }

  // Unless the calls run out, each planned batch is run. The report counts each of those once, and
  // each sample alone.
  claim if not budget.has_run_out {
    after plan.batches returned planned {
      every batch in planned { was_run(baseline, batch) }
    }
  }

  claim if succeeds and not budget.has_run_out {
    every plan.batches returned planned { result.tally() == planned.size + baseline.solos.size }
  }

  // A whole check always has batches enough for a pass, at one for each call.
  claim if succeeds
      and result.is_independent()
      and not budget.has_run_out
      and baseline.untried == 0 {
    options.max_length == 1 or bench.call.calls.size > 3 * result.bad_samples
  }

  // It's a pass exactly when no sample is miscounted, and every call came out right.
  claim if succeeds {
    result.is_independent() == (not has_miscount and are_all_right<Item, Answer>())
  }

  // A pass means that a batch of two or more was tried, if one is allowed and any was judged.
  claim if succeeds
      and result.is_independent()
      and options.max_length != 1
      and result.right_batches >= 1 {
    any Bench<Item, Answer>.submit returned trial { trial.batch.size >= 2 }
  }

  // With calls enough for a pass, it means that the pairs which could show a fault were tried.
  claim if succeeds
      and result.is_independent()
      and options.max_length != 1
      and result.right_batches
        >= opening.batches_for_pass(result.bad_samples, baseline.promise, options) {
    was_each_bad_paired(baseline)
      and if opening.has_good_pair_apart(baseline.solos, is_close) {
        any Bench<Item, Answer>.submit returned trial {
          trial.batch is [one, other] and opening.are_apart(baseline.solos, one, other, is_close)
        }
      }
  }

  // If chunks are promised and a second one is allowed, then a pass means that each bad sample was
  // in a batch that didn't all fail, so long as there were calls enough for a pass.
  claim if succeeds
      and result.is_independent()
      and result.right_batches
        >= opening.batches_for_pass(result.bad_samples, baseline.promise, options)
      and opening.is_second_chunk_allowed(baseline.promise, options) {
    every index, solo in baseline.solos {
      solo is :ok(_)
        or any Bench<Item, Answer>.submit returned trial {
          trial.batch.has(index) and has_success(trial)
        }
    }
  }

  Groups { good, bad, miscounted } = grouped(baseline.solos)
  var found = Report<Item, Answer>.new(good.size, bad.size, baseline.untried)
  for at, index in miscounted {
    invariant found.tally() == at and found.is_independent() == (at == 0)

    found.add_finding(diagnose.miscount(baseline.solo_trial(index)))
  }

  if good.size < 2 {
    // The samples that weren't tried may well be good.
    if found.is_independent() and baseline.untried == 0 {
      fail TooFewGoodSamples { found: good.size }
    }

    found.close(budget)
    return found
  }

  ranked = good.sorted_by(index => size_of(baseline.samples[index]))
  apart = opening.good_pair_apart(baseline.solos, ranked, is_close)
  var batches = plan.batches(ranked, bad, apart, baseline.promise, options)
  spec planned = batches

  // A batch may have left something behind, as in a cache, that changes a solo result.
  rechecked = ranked + bad.filter(index => baseline.solos[index] is not :miscounted(_))
  batches += rechecked.map(index => List.filled(1, index))
  run_each(edit found, batches, baseline, ranked, options, edit budget, ask, is_close)
  found.close(budget)

  // The work is done, and the rest only guides the proof.
  prove found.is_independent() == (not has_miscount and are_all_right<Item, Answer>())
  prove if not budget.has_run_out {
    every batch in planned { was_run(baseline, batch) }
  }

  // A pass with calls enough has run the opening, which has what the last claims ask for.
  spec fewest = opening.fewest_batches(bad.size, baseline.promise, options)
  prove if found.is_independent() and options.max_length != 1 and found.right_batches >= 1 {
    planned.first() is some(batch) and batch.size >= 2 and was_run(baseline, batch)
  }

  spec is_opened =
    found.is_independent() and options.max_length != 1 and found.right_batches >= fewest
  prove if is_opened {
    every batch in planned.first_items(fewest) { was_run(baseline, batch) }
  }

  prove if is_opened { was_each_bad_paired(baseline) } by {
    prove every partner in ranked { baseline.solos.get(partner) is some(:ok(_)) }
    prove every index, solo in baseline.solos { solo is :ok(_) or bad.has(index) }
  }

  // The plan gave each bad sample a good second chunk, and a right reply has to let that succeed.
  prove if is_opened and opening.is_second_chunk_allowed(baseline.promise, options) {
    every index, solo in baseline.solos {
      solo is :ok(_)
        or any Bench<Item, Answer>.submit returned trial {
          trial.batch.has(index) and has_success(trial)
        }
    }
  } by {
    prove every sample in bad {
      any Bench<Item, Answer>.submit returned trial {
        trial.batch.has(sample) and has_good_second_chunk(trial)
      }
    }

    prove every trial: Trial<Item, Answer> {
      if has_good_second_chunk(trial) and trial.is_right() { has_success(trial) }
    }

    prove every index, solo in baseline.solos { solo is :ok(_) or bad.has(index) }
  }

  found
}

fn grouped<Answer>(solos: [Solo<Answer>]) -> Groups {
  claim result.good.size == solos.count(solo => solo is :ok(_))
  claim result.good.size
      + result.bad.count(index => solos.get(index) is not some(:miscounted(_)))
      + result.miscounted.size
    == solos.size
  claim every index: Size { result.good.has(index) == (solos.get(index) is some(:ok(_))) }
  claim every index: Size {
    result.bad.has(index) == (solos.get(index) is some(:failed(_) | :rejected(_) | :miscounted(0)))
  }

  claim every index: Size {
    result.miscounted.has(index) == (solos.get(index) is some(:miscounted(_)))
  }

  claim result.miscounted.is_empty() == not any solo in solos { solo is :miscounted(_) }
  claim if result.miscounted.is_empty() {
    result.good.size + result.bad.size == solos.size
      and every index, solo in solos { solo is :ok(_) or result.bad.has(index) }
  }

  var groups = Groups {}
  for index, solo in solos {
    match solo {
      :ok(_) => groups.good.push(index)
      :failed(_) | :rejected(_) => groups.bad.push(index)
      :miscounted(count) => {
        groups.miscounted.push(index)

        // An item with no outcome was most likely dropped for being bad. One with several is left
        // out of the batches, since there's no telling which is its result.
        if count == 0 { groups.bad.push(index) }
      }
    }
  }

  groups
}

// Submits each batch, and enters it in the report, for as long as the calls last.
fn run_each<Item: Owned + Copy, Answer: Owned + Copy + Equal>(
  edit found: Report<Item, Answer>,
  batches: [Batch],
  baseline: Bench<Item, Answer>,
  good: [Size],
  options: Options,
  edit budget: Budget,
  ask: fn([Item], [Text]) -> Reply<Answer>,
  is_close: fn(Answer, Answer) -> Bool,
) {
  proved require every batch in batches { batch.size >= 1 }
  claim budget.follows(old budget, bench.call.calls.size)
  claim if not budget.has_run_out {
    (every batch in batches { was_run(baseline, batch) })
      and found.tally() == (old found).tally() + batches.size
  }

  // While nothing goes wrong, each call judges the next batch.
  claim if found.is_independent() {
    found.right_batches == old found.right_batches + bench.call.calls.size
      and every at, batch in batches {
        if (old budget).covers(at + 1) { was_run(baseline, batch) }
      }
  }

  claim found.is_independent() == ((old found).is_independent() and are_all_right<Item, Answer>())

  for at, batch in batches {
    invariant every done in 0..at { was_run(baseline, batches[done]) }
    invariant found.tally() == (old found).tally() + at
    invariant budget.follows(old budget, bench.call.calls.size)
    invariant if found.is_independent() { bench.call.calls.size == at }

    budget.spend() catch OutOfCalls(_) { return }
    trial = baseline.submit(batch, ask, is_close)
    enter(edit found, trial, baseline, good, options, edit budget, ask, is_close)
  }
}

// Counts the trial in the report, under its cause if it went wrong.
fn enter<Item: Owned + Copy, Answer: Owned + Copy + Equal>(
  edit found: Report<Item, Answer>,
  take trial: Trial<Item, Answer>,
  baseline: Bench<Item, Answer>,
  good: [Size],
  options: Options,
  edit budget: Budget,
  ask: fn([Item], [Text]) -> Reply<Answer>,
  is_close: fn(Answer, Answer) -> Bool,
) {
  claim budget.follows(old budget, bench.call.calls.size)
  claim found.tally() == (old found).tally() + 1
  claim if found.is_independent() { bench.call.calls.size == 0 }
  claim found.is_independent()
    == ((old found).is_independent() and every symptom in old trial.symptoms { symptom is none })

  if trial.is_right() { return found.add_right_batch() }

  finding = look_into(trial, found.findings, baseline, good, options, edit budget, ask, is_close)
  found.add_finding(finding)
}

// The rest are words for the claims.

// Whether the batch has been submitted, and judged by these solo results and this promise.
spec fn was_run<Item: Owned + Copy, Answer: Owned + Copy + Equal>(
  baseline: Bench<Item, Answer>,
  batch: [Size],
) -> Bool {
  any Bench<Item, Answer>.submit returned trial {
    trial.batch == batch
      and trial.promise == baseline.promise
      and every at, index in batch { baseline.solos.get(index) == trial.solos[at] }
  }
}

// Whether each sample that isn't good has been submitted both after and before a good one.
pub spec fn was_each_bad_paired<Item: Owned + Copy, Answer: Owned + Copy + Equal>(
  baseline: Bench<Item, Answer>,
) -> Bool {
  every index, solo in baseline.solos {
    solo is :ok(_) or any partner, other in baseline.solos {
      other is :ok(_)
        and was_pair_run<Item, Answer>(partner, index)
        and was_pair_run<Item, Answer>(index, partner)
    }
  }
}

spec fn was_pair_run<Item: Owned + Copy, Answer: Owned + Copy + Equal>(
  one: Int,
  other: Int,
) -> Bool {
  any Bench<Item, Answer>.submit returned trial {
    trial.batch is [first, second] and first == one and second == other
  }
}

spec fn has_success<Item: Owned + Copy, Answer: Owned + Copy + Equal>(
  trial: Trial<Item, Answer>,
) -> Bool {
  trial.reply is :outcomes(outcomes) and any outcome in outcomes { outcome is :ok(_) }
}

// Whether the trial's second chunk is just one good sample.
spec fn has_good_second_chunk<Item: Owned + Copy, Answer: Owned + Copy + Equal>(
  trial: Trial<Item, Answer>,
) -> Bool {
  trial.promise is :per_chunk(chunk)
    and trial.solos.size == chunk + 1
    and trial.solos[chunk] is :ok(_)
}

// Whether every trial that has been submitted so far came out right.
spec fn are_all_right<Item: Owned + Copy, Answer: Owned + Copy + Equal>() -> Bool {
  every Bench<Item, Answer>.submit returned trial { trial.is_right() }
}
