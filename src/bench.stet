// Calls the function under test. Only this module can make a Trial, so each one is the record of a
// real call.

import ./budget { Budget, OutOfCalls }
import ./entries { Mismatch }
import ./judge { Promise, Symptom }
import ./labeling { Labeling }
import ./options { Length }
import ./outcome { Outcome, Reply, Solo }

// The samples, each with its solo result. Elsewhere a batch is a list of indexes into them.
pub type Bench<Item: Owned + Copy, Answer: Owned + Copy + Equal> {
  pub readonly samples: List<Item>,
  pub readonly solos: List<Solo<Answer>>,
  pub readonly promise: Promise,
  pub readonly labeling: Labeling,
  pub readonly solo_replies: List<Reply<Answer>>,
  pub readonly untried: Size,  // How many more samples there were when the calls ran out.
} where solos.size == samples.size and solo_replies.size == samples.size
  claim every index, solo in @solos { outcome.is_solo_of(solo, @solo_replies[index]) }

// One batch, and what the function made of it. Each list has an entry for each submitted item.
pub type Trial<Item: Owned + Copy, Answer: Owned + Copy + Equal> {
  pub readonly batch: List<Size>,  // Each item's index among the samples.
  pub readonly items: List<Item>,
  pub readonly labels: List<Text>,  // The ids or keys. This is empty if the reply is by position.
  pub readonly solos: List<Solo<Answer>>,
  pub readonly symptoms: List<Symptom?>,  // These are none for the items that came out right.
  pub readonly reply: Reply<Answer>,
  pub readonly promise: Promise,
} where items.size == batch.size and solos.size == batch.size and symptoms.size == batch.size
  claim every at, symptom in @symptoms {
    (symptom is none) == judge.is_right(@promise, @solos, @reply, at)
  }
  claim if @reply is :mismatched(_) and not @batch.is_empty() {
    any symptom in @symptoms { symptom is not none }
  }

// The sample at this index got different results alone, so there's nothing to hold a batch to.
pub data UnstableSample { index: Size }

UnstableSample is Shown {
  fn text(self) -> Text {
    "sample {@index} doesn't get the same result each time that it's alone"
  }
}

// Establishes the solo results, and then confirms each of them `repeats` times, for as long as the
// calls last. `ask` calls the function under test with some items and their labels, and returns its
// reply.
pub fn establish<Item: Owned + Copy, Answer: Owned + Copy + Equal>(
  samples: [Item],
  promise: Promise,
  labeling: Labeling,
  repeats: Length,
  edit budget: Budget,
  ask: fn([Item], [Text]) -> Reply<Answer>,
  is_close: fn(Answer, Answer) -> Bool,
) -> Bench<Item, Answer> fails UnstableSample {
  claim if succeeds {
    result.samples.size + result.untried == samples.size
      and identical(result.samples, samples[..result.samples.size])
      and result.promise == promise
      and result.labeling == labeling
  }

  // Each call is paid for, and none is left out that could have been.
  claim budget.follows(old budget, call.calls.size)
  claim if succeeds { (result.untried == 0) == (old budget).covers(samples.size) }
  claim if succeeds {
    if (old budget).covers(samples.size + repeats * samples.size) {
      call.calls.size == samples.size + repeats * samples.size
        and Bench.submit.calls.size == repeats * samples.size
        and budget.has_run_out == old budget.has_run_out
    } else {
      budget.has_run_out
    }
  }

  // It's refused exactly when a sample that's run alone again doesn't get its solo result. If its
  // call failed as a whole, it only has to do so again.
  claim succeeds
    == every Bench<Item, Answer>.submit returned again {
      again.solos is [solo]
        and (outcome.is_solo_of(solo, again.reply)
          or (solo is :rejected(_) and again.reply is :rejected(_)))
    }

  var solo_replies = List<Reply<Answer>>()
  for index in 0..samples.size {
    invariant solo_replies.size == index and call.calls.size == index
    invariant budget.follows(old budget, index) and budget.has_run_out == old budget.has_run_out

    budget.spend() catch OutOfCalls(_) { break }
    solo_replies.push(call(samples[index..index + 1], labeling.labels([index]), ask))
  }

  solos = solo_replies.map(reply => reply.into_solo())
  untried = samples.size - solos.size
  baseline = Bench {
    samples: copy samples[..solos.size],
    solos,
    solo_replies,
    promise,
    labeling,
    untried,
  }

  for round in 0..repeats {
    invariant Bench.submit.calls.size == round * baseline.solos.size
    invariant call.calls.size == baseline.solos.size + Bench.submit.calls.size
    invariant budget.follows(old budget, call.calls.size)
    invariant budget.has_run_out == (old budget.has_run_out or untried > 0)

    // Going backward shows up a result that depends on the call before it.
    for index, solo in reverse baseline.solos {
      budget.spend() catch OutOfCalls(_) { return baseline }
      again = baseline.submit([index], ask, is_close)
      if not solo.is_confirmed_by(again.reply.into_solo()) { fail UnstableSample { index } }
    }
  }

  baseline
}

pub fn Bench.submit<Item: Owned + Copy, Answer: Owned + Copy + Equal>(
  self,
  batch: [Size],
  ask: fn([Item], [Text]) -> Reply<Answer>,
  is_close: fn(Answer, Answer) -> Bool,
) -> Trial<Item, Answer> {
  claim result.batch == batch and result.promise == @promise
  claim every at, index in batch {
    index < @solos.size and identical(result.solos[at], @solos[index])
  }

  // The function is called afresh, even for one item, and the trial is the record of that call.
  claim call.calls.size == 1
  claim any Bench<Item, Answer>.record returned made { identical(made, result) }

  items = batch.map(index => @samples[index])
  labels = @labeling.labels(batch)
  var reply = call(items, labels, ask)
  if edit reply is :outcomes(outcomes) { @snap_to_solos(edit outcomes, batch, is_close) }
  if edit reply is :mismatched(mismatch) { @snap_mismatch(edit mismatch, batch, is_close) }
  @record(batch, items, labels, reply)
}

// Replaces each answer by a solo answer of this batch that it's close to, preferring its own
// item's. Everything else can then use `==`, which multisets need, since closeness isn't
// transitive.
fn Bench.snap_to_solos(
  self,
  edit outcomes: [Outcome<Answer>],
  batch: [Size],
  is_close: fn(Answer, Answer) -> Bool,
) {
  claim outcomes.size == (old outcomes).size
  claim every at, given in old outcomes { @may_show(batch, at, given, outcomes[at], is_close) }

  members = Set.of(batch).keys()
  for at in 0..outcomes.size {
    :ok(answer) = outcomes[at] else continue
    sample = @close_sample(batch.get(at), members, answer, is_close) else continue
    if @solos[sample] is :ok(alone) { outcomes[at] = :ok(alone) }
  }
}

// Does the same for the items that have one entry, where others may not.
fn Bench.snap_mismatch(
  self,
  edit mismatch: Mismatch<Answer>,
  batch: [Size],
  is_close: fn(Answer, Answer) -> Bool,
) {
  claim @may_show_mismatch(batch, old mismatch, mismatch, is_close)

  members = Set.of(batch).keys()
  for at in 0..mismatch.received.size {
    invariant every other, given in (old mismatch).received {
      if other < at and given is :one(outcome) {
        mismatch.received[other] is :one(seen) and @may_show(batch, other, outcome, seen, is_close)
      } else {
        identical(mismatch.received[other], given)
      }
    }

    :one(:ok(answer)) = mismatch.received[at] else continue
    sample = @close_sample(batch.get(at), members, answer, is_close) else continue
    if @solos[sample] is :ok(alone) { mismatch.replace_answer(at, alone) }
  }
}

// A sample whose solo answer this one is close to, which is the item's own if that will do.
fn Bench.close_sample(
  self,
  own: Size?,
  members: [Size],
  answer: Answer,
  is_close: fn(Answer, Answer) -> Bool,
) -> Size? {
  if own is some(sample) and @is_close_to(sample, answer, is_close) { return sample }
  members.first_where(member => @is_close_to(member, answer, is_close))
}

fn Bench.is_close_to(
  self,
  sample: Size,
  answer: Answer,
  is_close: fn(Answer, Answer) -> Bool,
) -> Bool {
  // A tolerance may not find an answer close to itself, as with an infinity.
  @solos[sample] is :ok(alone) and (answer == alone or is_close(answer, alone))
}

// Whether a trial may have `shown` where the function replied `given`. An answer that's close to
// its own item's solo answer has to be shown as that. Any other may be shown as a solo answer of
// this batch that it's close to, and nothing else changes.
pub spec fn Bench.may_show(
  self,
  batch: [Size],
  at: Int,
  given: Outcome<Answer>,
  shown: Outcome<Answer>,
  is_close: fn(Answer, Answer) -> Bool,
) -> Bool {
  :ok(answer) = given else return identical(shown, given)
  :ok(seen) = shown else return false
  if batch.get(at) is some(own)
      and @solos.get(own) is some(:ok(alone))
      and (answer == alone or is_close(answer, alone)) {
    return identical(seen, alone)
  }

  identical(seen, answer) or any member in batch {
    @solos.get(member) is some(:ok(alone))
      and identical(seen, alone)
      and (answer == alone or is_close(answer, alone))
  }
}

// The same, for each item that has one entry in a reply where others may not.
pub spec fn Bench.may_show_mismatch(
  self,
  batch: [Size],
  given: Mismatch<Answer>,
  shown: Mismatch<Answer>,
  is_close: fn(Answer, Answer) -> Bool,
) -> Bool {
  shown.strays == given.strays
    and shown.received.size == given.received.size
    and every at, received in given.received {
      if received is :one(outcome) {
        shown.received[at] is :one(seen) and @may_show(batch, at, outcome, seen, is_close)
      } else {
        identical(shown.received[at], received)
      }
    }
}

// The call that established this sample's solo result.
pub fn Bench.solo_trial(self, index: Size) -> Trial<Item, Answer> {
  claim result.batch == [index]
  claim if @solos.get(index) is some(:miscounted(_)) { result.symptoms[0] is not none }

  @record([index], [@samples[index]], @labeling.labels([index]), @solo_replies[index])
}

// The only maker of a Trial. proved.stet has the rules on what it's given.
fn Bench.record(
  self,
  batch: [Size],
  take items: List<Item>,
  take labels: List<Text>,
  take reply: Reply<Answer>,
) -> Trial<Item, Answer> {
  claim result.batch == batch and result.promise == @promise
  claim identical(result.items, old items) and identical(result.reply, old reply)
  claim result.labels == old labels
  claim every at, index in batch {
    index < @solos.size and identical(result.solos[at], @solos[index])
  }

  solos = batch.map(index => @solos[index])
  symptoms = judge.symptoms(@promise, solos, reply)
  Trial { batch: copy batch, items, labels, solos, symptoms, reply, promise: @promise }
}

// Claims can count the calls of this, and not those of a parameter.
fn call<Item, Answer>(
  items: [Item],
  labels: [Text],
  ask: fn([Item], [Text]) -> Reply<Answer>,
) -> Reply<Answer> {
  ask(items, labels)
}

pub fn Trial.is_right(self) -> Bool { @symptoms.all(symptom => symptom is none) }

pub fn Trial.is_right_at(self, position: Size) -> Bool { @symptoms[position] is none }

// The label of each entry that wasn't for any item, in sorted order.
pub fn Trial.strays(self) -> List<Text> {
  if @reply is :mismatched(mismatch) { mismatch.strays } else { [] }
}

// The one outcome of the item at this position, or none if the reply doesn't give it one.
pub fn Trial.outcome(self, position: Size) -> Outcome<Answer>? {
  require position < @items.size

  match @reply {
    :outcomes(outcomes) => if outcomes.size == @items.size { outcomes[position] } else { none }
    :rejected(reason) => :failed(reason)
    :mismatched(mismatch) => mismatch.received[position].outcome()
  }
}
