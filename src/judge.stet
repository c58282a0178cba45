// Decides which items a reply got wrong, from their solo results and the tester's promise.

import ./outcome { Reply, Solo }

pub type Length = Size where it >= 1

// How far a bad item's failure spreads.
pub type Promise =
  | per_item  // No other item fails.
  | stops_at_first_failure  // Every later item fails too.
  | per_chunk(Length)  // The batch is cut into chunks of this length, and all of its chunk fails.
  | all_or_nothing  // Every item fails.

// How a reply is wrong for one item.
pub table Symptom  | description: Str {
  miscounted       | "the reply doesn't have exactly one outcome for each item"
  wrong_answer     | "an item's answer isn't the one that it gets alone"
  wrong_reason     | "an item fails for another reason than it does alone"
  needless_failure | "an item fails that should have succeeded"
  lost_failure     | "an item succeeds that fails alone"
  partial_success  | "an item succeeds that was promised to fail with a bad one"
}

// Returns each item's symptom, or none for an item that the reply got right.
pub fn symptoms<Answer: Equal>(
  promise: Promise,
  solos: [Solo<Answer>],
  reply: Reply<Answer>,
) -> List<Symptom?> {
  claim result.size == solos.size
  claim every at in 0..solos.size { (result[at] is none) == is_right(promise, solos, reply, at) }

  // Whatever was promised, no item passes in a reply of the wrong length, or with an answer that
  // isn't its own, and none may fail in a batch that has no bad item.
  claim every at in 0..solos.size {
    if result[at] is none and reply is :outcomes(outcomes) {
      outcomes.size == solos.size and match outcomes[at] {
        :ok(answer) => solos[at] == :ok(answer)
        :failed(_) => any solo in solos { solo is not :ok(_) }
      }
    }
  }

  // A reply never passes if it gives a bad item's reason only to items that don't fail that way
  // alone.
  claim if reply is :outcomes(outcomes) and every symptom in result { symptom is none } {
    every solo in solos {
      if solo is :failed(reason) and outcomes.has(:failed(reason)) {
        any at in 0..solos.size { solos[at] == solo and outcomes[at] == :failed(reason) }
      }
    }
  }

  // With the wrong number of outcomes, a caller can't tell whose any of them is.
  if not reply.accounts_for(solos.size) { return List.filled(solos.size, some(Symptom.miscounted)) }

  doomed = doomed_items(promise, solos)
  List.filled_by(solos.size, at => match reply {
    :rejected(reason) => judge_failure(solos[at], doomed[at], reason)
    :outcomes(outcomes) => match outcomes[at] {
      :ok(answer) => judge_answer(solos[at], doomed[at], answer)
      :failed(reason) => judge_failure(solos[at], doomed[at], reason)
    }
  })
}

// Says for each item whether the promise spreads a failure to it. Such an item has to fail, and may
// give any reason.
fn doomed_items<Answer>(promise: Promise, solos: [Solo<Answer>]) -> List<Bool> {
  claim result.size == solos.size
  claim every at in 0..solos.size { result[at] == must_fail(promise, solos, at) }

  first_bad = solos.find_where(solo => solo.is_bad()) else return List.filled(solos.size, false)
  match promise {
    :per_item => List.filled(solos.size, false)
    :stops_at_first_failure => List.filled_by(solos.size, at => at > first_bad)
    :per_chunk(length) => {
      var bad_chunks = Set<Int>()
      for at, solo in solos {
        invariant every bad in 0..at {
          if solos[bad].is_bad() { bad_chunks.has(bad / length) }
        }

        invariant every chunk in bad_chunks {
          any bad in 0..at { solos[bad].is_bad() and bad / length == chunk }
        }

        if solo.is_bad() { bad_chunks.add(at / length) }
      }

      List.filled_by(solos.size, at => bad_chunks.has(at / length))
    }
    :all_or_nothing => List.filled(solos.size, true)
  }
}

fn judge_answer<Answer: Equal>(solo: Solo<Answer>, is_doomed: Bool, answer: Answer) -> Symptom? {
  :ok(alone) = solo else return :lost_failure
  if is_doomed { :partial_success } else if answer != alone { :wrong_answer } else { none }
}

fn judge_failure<Answer>(solo: Solo<Answer>, is_doomed: Bool, reason: Str) -> Symptom? {
  if is_doomed { return none }
  match solo {
    :ok(_) => :needless_failure
    :failed(alone) => if reason == alone { none } else { :wrong_reason }
    // The item had no outcome of its own when it was alone, so there's no reason to compare.
    :rejected(_) | :miscounted(_) => none
  }
}

// What it means for a reply to be right for one item. The claims are written in these terms.
pub spec fn is_right<Answer: Equal>(
  promise: Promise,
  solos: [Solo<Answer>],
  reply: Reply<Answer>,
  at: Int,
) -> Bool {
  0 <= at < solos.size and match reply {
    :rejected(reason) => may_fail_with(promise, solos, at, reason)
    :outcomes(outcomes) => outcomes.size == solos.size and match outcomes[at] {
      :ok(answer) =>
        solos[at] is :ok(alone) and answer == alone and not must_fail(promise, solos, at)
      :failed(reason) => may_fail_with(promise, solos, at, reason)
    }
  }
}

spec fn may_fail_with<Answer>(
  promise: Promise,
  solos: [Solo<Answer>],
  at: Int,
  reason: Str,
) -> Bool {
  require 0 <= at < solos.size

  must_fail(promise, solos, at)
    or solos[at] is :rejected(_) | :miscounted(_)
    or (solos[at] is :failed(alone) and reason == alone)
}

spec fn must_fail<Answer>(promise: Promise, solos: [Solo<Answer>], at: Int) -> Bool {
  any bad in 0..solos.size { solos[bad] is not :ok(_) and spreads(promise, bad, at) }
}

spec fn spreads(promise: Promise, from: Int, to: Int) -> Bool {
  match promise {
    :per_item => false
    :stops_at_first_failure => from < to
    :per_chunk(length) => from / length == to / length
    :all_or_nothing => true
  }
}
