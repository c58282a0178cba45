// Checks that a bulk operation treats each item as it would alone. It finds misaligned replies,
// interference between neighbors and failures that spread too far, and gives a small example of
// each.

pub module

import ./src/alignment
import ./src/asking
import ./src/bench
import ./src/blame
import ./src/blind
import ./src/budget { Budget }
import ./src/entries
import ./src/finding
import ./src/judge
import ./src/labeling { Labeling }
import ./src/opening
import ./src/options
import ./src/outcome
import ./src/report
import ./src/survey

// What the tester supplies.
pub type Outcome<Answer> = outcome.Outcome<Answer>
pub type Entry<Answer> = entries.Entry<Answer>
pub type Identified<Item> = labeling.Identified<Item>
pub type Promise = judge.Promise
pub type Options = options.Options
pub type Length = options.Length

// What comes back.
pub type Report<Item, Answer> = report.Report<Item, Answer>
pub type Finding<Item, Answer> = finding.Finding<Item, Answer>
pub type Kind = finding.Kind
pub type Cause<Item, Answer> = finding.Cause<Item, Answer>
pub type Shift = alignment.Shift
pub type Blame<Item, Answer> = blame.Blame<Item, Answer>
pub type SizeEffect = finding.SizeEffect
pub type Symptom = judge.Symptom
pub type Trial<Item, Answer> = bench.Trial<Item, Answer>
pub type Reply<Answer> = outcome.Reply<Answer>
pub type Mismatch<Answer> = entries.Mismatch<Answer>
pub type Received<Answer> = entries.Received<Answer>
pub type Solo<Answer> = outcome.Solo<Answer>

// Why a check couldn't be made.
pub type UnstableSample = bench.UnstableSample
pub type TooFewGoodSamples = survey.TooFewGoodSamples
pub type BlindCheck = blind.BlindCheck
pub type PromiseNeedsIds = labeling.PromiseNeedsIds
pub type RepeatedKey = labeling.RepeatedKey

// Runs each sample alone and then in many batches, and reports where the results differ.
//
// `run` is the function under test. It returns an outcome for each item, in order, or fails as a
// whole, which counts as a failure of every item. `size_of` ranks the samples, so that the smallest
// and the largest can be put beside all the others. `is_close` says whether an answer counts as
// the same as a solo answer, as one that differs only by rounding might.
pub fn check<Item: Owned + Copy, Answer: Owned + Copy + Equal, E: Shown>(
  samples: [Item],
  promise: Promise,
  run: fn([Item]) -> List<Outcome<Answer>> fails E,
  options: Options = Options {},
  size_of: fn(Item) -> Int = unranked,
  is_close: fn(Answer, Answer) -> Bool = is_exact,
) -> Report<Item, Answer> fails UnstableSample | TooFewGoodSamples | BlindCheck {
  claim succeeds == (check_replies returned _)
  claim if succeeds { is_report_of_check(result, options) }

  check_replies(
    samples,
    promise,
    :by_position,
    (items, _) => asking.by_position(items, run),
    options,
    size_of,
    is_close,
  )
}

// Like `check`, for a function that's given each item with an id, and returns entries that are
// labeled with those ids, in any order. `absent` is the outcome that it means by leaving an item
// out, if it may.
pub fn check_by_id<Item: Owned + Copy, Answer: Owned + Copy + Equal, E: Shown>(
  samples: [Item],
  promise: Promise,
  run: fn([Identified<Item>]) -> List<Entry<Answer>> fails E,
  options: Options = Options {},
  size_of: fn(Item) -> Int = unranked,
  is_close: fn(Answer, Answer) -> Bool = is_exact,
  absent: Outcome<Answer>? = none,
) -> Report<Item, Answer> fails UnstableSample | TooFewGoodSamples | BlindCheck {
  claim succeeds == (check_replies returned _)
  claim if succeeds { is_report_of_check(result, options) }

  check_replies(
    samples,
    promise,
    :by_id,
    (items, ids) => asking.by_id(items, ids, absent, run),
    options,
    size_of,
    is_close,
  )
}

// Like `check_by_id`, for a function that's given just the items, and labels its entries with their
// keys. Copies of a sample share a key, and one entry answers them all.
pub fn check_by_key<Item: Owned + Copy, Answer: Owned + Copy + Equal, E: Shown>(
  samples: [Item],
  promise: Promise,
  key_of: fn(Item) -> Text,
  run: fn([Item]) -> List<Entry<Answer>> fails E,
  options: Options = Options {},
  size_of: fn(Item) -> Int = unranked,
  is_close: fn(Answer, Answer) -> Bool = is_exact,
  absent: Outcome<Answer>? = none,
) -> Report<Item, Answer>
    fails PromiseNeedsIds | RepeatedKey | UnstableSample | TooFewGoodSamples | BlindCheck {
  claim succeeds == (check_replies returned _)
  claim if succeeds { is_report_of_check(result, options) }

  keyed = labeling.by_key(samples.map(key_of), promise)
  check_replies(
    samples,
    promise,
    keyed,
    (items, keys) => asking.by_key(items, keys, absent, run),
    options,
    size_of,
    is_close,
  )
}

// The claims of `check_replies` are about this report, and these options.
spec fn is_report_of_check<Item: Owned + Copy, Answer: Owned + Copy + Equal>(
  returned_report: Report<Item, Answer>,
  options: Options,
) -> Bool {
  any check_replies<Item, Answer>(_, _, _, _, chosen) returned found {
    chosen == options and identical(found, returned_report)
  }
}

// The check itself. `ask` calls the function under test with some items and their labels, and
// returns its reply.
fn check_replies<Item: Owned + Copy, Answer: Owned + Copy + Equal>(
  samples: [Item],
  promise: Promise,
  labeled: Labeling,
  ask: fn([Item], [Text]) -> Reply<Answer>,
  options: Options,
  size_of: fn(Item) -> Int,
  is_close: fn(Answer, Answer) -> Bool,
) -> Report<Item, Answer> fails UnstableSample | TooFewGoodSamples | BlindCheck {
  // The survey's claims are about this report, and these options.
  claim if succeeds {
    any survey.survey<Item, Answer>(_, surveyed) returned found {
      surveyed == options and identical(found, result)
    }
  }

  // The cap is kept, and a report is only cut short once every call that it allows has been made.
  claim if succeeds and options.max_calls is some(cap) { bench.call.calls.size <= cap }
  claim if fails and options.max_calls is some(cap) { bench.call.calls.size <= cap }
  claim if succeeds and result.stopped_at is some(cap) {
    options.max_calls == cap and bench.call.calls.size == cap
  }

  // What would have been a pass is refused exactly when the check is blind.
  claim every survey.survey<Item, Answer>(baseline, _) returned found {
    if not found.is_independent() {
      succeeds
    } else if options.max_length == 1 {
      fails BlindCheck.no_batch
    } else if baseline.untried == 0 and blind.are_alike(baseline.solos, is_close) {
      fails BlindCheck.samples_alike
    } else if options.max_calls is some(cap)
        and cap
          < samples.size
            + options.repeats * samples.size
            + opening.batches_for_pass(found.bad_samples, promise, options) {
      fails BlindCheck.too_few_calls
    } else {
      succeeds
    }
  }

  // However low the cap, a pass rests on as many batches as the survey's claims about one need.
  claim if succeeds and result.is_independent() {
    result.right_batches >= opening.batches_for_pass(result.bad_samples, promise, options)
  }

  // A pass means that two samples could be told apart. Each bad sample was sent before and after a
  // good one, and two good ones that can be told apart were sent as a pair, if there are any. So
  // either way, a batch of two was tried.
  claim if succeeds and result.is_independent() {
    any bench.establish<Item, Answer> returned baseline {
      baseline.solos.size == samples.size
        and blind.can_show_mix_up(baseline.solos, is_close)
        and survey.was_each_bad_paired(baseline)
        and if opening.has_good_pair_apart(baseline.solos, is_close) {
          any bench.Bench<Item, Answer>.submit returned trial {
            trial.batch is [one, other] and opening.are_apart(baseline.solos, one, other, is_close)
          }
        }
    }
  }

  var budget = Budget.new(options.max_calls)
  baseline = bench.establish(samples, promise, labeled, options.repeats, edit budget, ask, is_close)
  found = survey.survey(baseline, options, edit budget, size_of, ask, is_close)

  // Even a blind check can find a miscount, so it's only refused in place of a pass.
  if found.is_independent() and blind.blindness(baseline, found, options, is_close) is some(why) {
    fail why
  }

  found
}

// The default for `size_of`, which leaves the samples in the order that they were given.
pub fn unranked<Item>(_item: Item) -> Int { 0 }

// The default for `is_close`.
pub fn is_exact<Answer: Equal>(answer: Answer, alone: Answer) -> Bool { answer == alone }
