// Looks into a wrong batch, and pays for each call that this takes.
//
// The prover needs this shape. It can count a closure's calls through one diagnosis or one paring,
// but not through a loop around them, so each has a function with a claim on the budget. It also
// reads the code of a function whose closure has an invariant, instead of using its claims. That's
// why the diagnosis has two functions, with the claims on the outer one.

import ./bench { Bench, Trial }
import ./budget { Budget }
import ./diagnose
import ./finding { Finding, would_be_shown }
import ./options { Options }
import ./outcome { Reply }
import ./twins

// Diagnoses the trial with whatever calls are left. If its example will be shown, that's pared and
// diagnosed again, for as long as it gets smaller. `known` has the findings so far.
pub fn look_into<Item: Owned + Copy, Answer: Owned + Copy + Equal>(
  take trial: Trial<Item, Answer>,
  known: [Finding<Item, Answer>],
  baseline: Bench<Item, Answer>,
  good: [Size],
  options: Options,
  edit budget: Budget,
  ask: fn([Item], [Text]) -> Reply<Answer>,
  is_close: fn(Answer, Answer) -> Bool,
) -> Finding<Item, Answer> {
  require not trial.is_right()
  claim result.batches == 1
  claim budget.follows(old budget, bench.call.calls.size)

  var wrong = trial
  var earlier: Finding<Item, Answer>? = none
  loop {
    invariant wrong.batch.size <= old trial.batch.size
    invariant if earlier is some(finding) { finding.batches == 1 }
    invariant budget.follows(old budget, bench.call.calls.size)

    // allow(slow-guard): a diagnosis goes through the whole trial anyway
    finding = diagnose_on_budget(wrong, known, baseline, good, options, edit budget, ask, is_close)

    // A cause is worth more than a smaller example, if the calls don't cover both.
    if finding.cause is :unexplained { return earlier else finding }

    // Hundreds of batches may go wrong in one way, so only an example that will be seen is pared.
    length = finding.example.items.size
    if not would_be_shown(finding.sort(), length, known) { return finding }

    wrong = pare_on_budget(finding.example, baseline, edit budget, ask, is_close)
    if wrong.items.size >= length { return finding }
    earlier = finding
  }
}

fn diagnose_on_budget<Item: Owned + Copy, Answer: Owned + Copy + Equal>(
  take trial: Trial<Item, Answer>,
  known: [Finding<Item, Answer>],
  baseline: Bench<Item, Answer>,
  good: [Size],
  options: Options,
  edit budget: Budget,
  ask: fn([Item], [Text]) -> Reply<Answer>,
  is_close: fn(Answer, Answer) -> Bool,
) -> Finding<Item, Answer> {
  require not trial.is_right()
  claim result.batches == 1 and result.example.batch.size <= old trial.batch.size
  claim budget.follows(old budget, bench.call.calls.size)

  diagnose_with_invariant(trial, known, baseline, good, options, edit budget, ask, is_close)
}

fn diagnose_with_invariant<Item: Owned + Copy, Answer: Owned + Copy + Equal>(
  take trial: Trial<Item, Answer>,
  known: [Finding<Item, Answer>],
  baseline: Bench<Item, Answer>,
  good: [Size],
  options: Options,
  edit budget: Budget,
  ask: fn([Item], [Text]) -> Reply<Answer>,
  is_close: fn(Answer, Answer) -> Bool,
) -> Finding<Item, Answer> {
  require not trial.is_right()

  twinless = twins.merged(trial, is_close)
  diagnose.diagnose(trial, twinless, good, known, options, batch => {
    invariant budget.cap == old budget.cap and (budget.has_run_out or not old budget.has_run_out)

    budget.spend()
    baseline.submit(batch, ask, is_close)
  })
}

fn pare_on_budget<Item: Owned + Copy, Answer: Owned + Copy + Equal>(
  example: Trial<Item, Answer>,
  baseline: Bench<Item, Answer>,
  edit budget: Budget,
  ask: fn([Item], [Text]) -> Reply<Answer>,
  is_close: fn(Answer, Answer) -> Bool,
) -> Trial<Item, Answer> {
  claim budget.follows(old budget, bench.call.calls.size)

  diagnose.pared_example(example, batch => {
    budget.spend()
    baseline.submit(batch, ask, is_close)
  })
}
