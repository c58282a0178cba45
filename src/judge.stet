// Decides which items a reply got wrong, from their solo results and the tester's promise.

import ./entries { Received }
import ./options { Length }
import ./outcome { Outcome, Reply, Solo }

// How far a bad item's failure spreads.
pub type Promise =
  | per_item  // No other item fails.
  | stops_at_first_failure  // Every later item fails too.
  | per_chunk(Length)  // The batch is cut into chunks of this length, and all of its chunk fails.
  | all_or_nothing  // Every item fails.

// How a reply is wrong for one item.
pub table Symptom  | description: Str {
  miscounted       | "the reply doesn't have exactly one outcome for each item"
  wrong_answer     | "an item's answer isn't the one that it gets alone"
  wrong_reason     | "an item fails for another reason than it does alone"
  needless_failure | "an item fails that should have succeeded"
  lost_failure     | "an item succeeds that fails alone"
  partial_success  | "an item succeeds that was promised to fail with a bad one"
  missing          | "no entry has an item's label"
  doubled          | "several entries have an item's label"
  stray            | "an entry has a label that wasn't sent"
}

// Returns each item's symptom, or none for an item that the reply got right.
pub fn symptoms<Answer: Equal>(
  promise: Promise,
  solos: [Solo<Answer>],
  reply: Reply<Answer>,
) -> List<Symptom?> {
  claim result.size == solos.size
  claim every at in 0..solos.size { (result[at] is none) == is_right(promise, solos, reply, at) }

  // Whatever was promised, no item passes in a reply of the wrong length, or with an answer that
  // isn't its own, and none may fail in a batch that has no bad item.
  claim every at in 0..solos.size {
    if result[at] is none and reply is :outcomes(outcomes) {
      outcomes.size == solos.size and match outcomes[at] {
        :ok(answer) => solos[at] == :ok(answer)
        :failed(_) => any solo in solos { solo is not :ok(_) }
      }
    }
  }

  // Whatever was promised, entries never pass if an item is missing or doubled, or there's a stray.
  claim if reply is :mismatched(_) and not solos.is_empty() {
    any symptom in result { symptom is not none }
  }

  // An item is missing or doubled exactly when its own entries are. A stray is the symptom of each
  // item that would otherwise be right.
  claim if reply is :mismatched(mismatch) {
    mismatch.received.size == solos.size and every at, received in mismatch.received {
      (result[at] == :missing) == (received is :missing)
        and (result[at] == :doubled) == (received is :doubled(_))
        and (result[at] == :stray)
          == (not mismatch.strays.is_empty()
            and is_own_entry_right(promise, solos, mismatch.received, at))
    }
  }

  // A reply never passes if it gives a bad item's reason only to items that don't fail that way
  // alone.
  claim if reply is :outcomes(outcomes) and every symptom in result { symptom is none } {
    every solo in solos {
      if solo is :failed(reason) and outcomes.has(:failed(reason)) {
        any at in 0..solos.size { solos[at] == solo and outcomes[at] == :failed(reason) }
      }
    }
  }

  // Where reasons are only shared, every item that has to fail, and does, is right.
  claim if reply is :outcomes(outcomes) and only_shares_reasons(promise, solos, outcomes) {
    every at in 0..solos.size {
      if must_fail(promise, solos, at) and outcomes[at] is :failed(_) { result[at] is none }
    }
  }

  doomed = doomed_items(promise, solos)
  match reply {
    :rejected(reason) =>
      List.filled_by(solos.size, at => judge_failure(solos[at], doomed[at], reason))
    // With the wrong number of outcomes, a caller can't tell whose any of them is.
    :outcomes(outcomes) if outcomes.size != solos.size =>
      List.filled(solos.size, some(Symptom.miscounted))
    :outcomes(outcomes) => {
      moved = moved_reasons(promise, solos, outcomes)
      List.filled_by(
        solos.size,
        at => judge_outcome(solos[at], doomed[at], moved[at], outcomes[at]),
      )
    }
    :mismatched(mismatch) => {
      moved = surely_moved_reasons(promise, solos, mismatch.received)
      otherwise: Symptom? = if mismatch.strays.is_empty() { none } else { :stray }
      List.filled_by(solos.size, at => match mismatch.received[at] {
        :one(outcome) => judge_outcome(solos[at], doomed[at], moved[at], outcome) else otherwise
        :missing => :missing
        :doubled(_) => :doubled
      })
    }
  }
}

// Finds the moved reasons among entries. A missing or doubled item mustn't make another's reason
// look moved, so it's taken to have given its own, if it has one.
fn surely_moved_reasons<Answer>(
  promise: Promise,
  solos: [Solo<Answer>],
  received: [Received<Answer>],
) -> List<Bool> {
  require received.size == solos.size
  claim result.size == solos.size
  claim every at in 0..solos.size { result[at] == is_surely_moved(promise, solos, received, at) }

  // Only the reasons matter, and an item with no entry has no answer to put here.
  reasons = List.filled_by(solos.size, at => match received[at] {
    :one(:failed(reason)) => Outcome<()>.failed(reason)
    :missing | :doubled(_) if solos[at] is :failed(alone) => :failed(alone)
    else => :ok(())
  })

  moved_reasons(promise, solos, reasons)
}

// Says for each item whether the promise spreads a failure to it. Such an item has to fail, and may
// give any reason that hasn't been moved.
fn doomed_items<Answer>(promise: Promise, solos: [Solo<Answer>]) -> List<Bool> {
  claim result.size == solos.size
  claim every at in 0..solos.size { result[at] == must_fail(promise, solos, at) }

  first_bad = solos.find_where(solo => solo.is_bad()) else return List.filled(solos.size, false)
  match promise {
    :per_item => List.filled(solos.size, false)
    :stops_at_first_failure => List.filled_by(solos.size, at => at > first_bad)
    :per_chunk(length) => {
      var bad_chunks = Set<Int>()
      for at, solo in solos {
        invariant every bad in 0..at {
          if solos[bad].is_bad() { bad_chunks.has(bad / length) }
        }

        invariant every chunk in bad_chunks {
          any bad in 0..at { solos[bad].is_bad() and bad / length == chunk }
        }

        if solo.is_bad() { bad_chunks.add(at / length) }
      }

      List.filled_by(solos.size, at => bad_chunks.has(at / length))
    }
    :all_or_nothing => List.filled(solos.size, true)
  }
}

// Says for each item whether its failure shows that a reason was moved, and not just shared.
fn moved_reasons<Answer, Given>(
  promise: Promise,
  solos: [Solo<Answer>],
  outcomes: [Outcome<Given>],
) -> List<Bool> {
  require outcomes.size == solos.size
  claim result.size == solos.size
  claim every at in 0..solos.size { result[at] == is_moved(promise, solos, outcomes, at) }

  // Most replies change no bad item's reason, and then there's no need to gather them.
  changed = List.filled_by(solos.size, at => {
    solos[at] is :failed(alone) and outcomes[at] is :failed(reason) and reason != alone
  })

  if not changed.has(true) { return changed }

  var own = Set<Text>()
  for at, solo in solos {
    invariant every reason: Text { own.has(reason) == is_own(solos[..at], reason) }

    if solo is :failed(alone) { own.add(alone) }
  }

  // Which of those the reply gives, and which it gives to an item that they belong to.
  var given = Set<Text>(), kept = Set<Text>()
  for at, outcome in outcomes {
    invariant every reason: Text {
      given.has(reason) == (own.has(reason) and is_given(outcomes[..at], reason))
    }

    invariant every reason: Text {
      kept.has(reason) == is_kept(solos[..at], outcomes[..at], reason)
    }

    if outcome is :failed(reason) and own.has(reason) {
      given.add(reason)
      if solos[at] is :failed(alone) and alone == reason { kept.add(reason) }
    }
  }

  List.filled_by(solos.size, at => {
    changed[at]
      and solos[at] is :failed(alone)
      and outcomes[at] is :failed(reason)
      and ((given.has(alone) and not kept.has(alone))
        or (own.has(reason)
          and promise is :per_chunk(length)
          and has_good_chunkmates(solos, length, at)))
  })
}

// Whether all the other items in this one's chunk are good. Each search goes outward and stops at
// the nearest bad item, so asking of every bad item takes two passes however long the chunks are.
fn has_good_chunkmates<Answer>(solos: [Solo<Answer>], length: Length, at: Size) -> Bool {
  require at < solos.size
  claim result == is_only_bad_in_chunk(solos, length, at)

  start = at - at % length
  end = min(start + length, solos.size)
  solos[start..at].find_last_where(solo => solo.is_bad()) is none
    and solos[at + 1..end].find_where(solo => solo.is_bad()) is none
}

fn judge_outcome<Answer: Equal>(
  solo: Solo<Answer>,
  is_doomed: Bool,
  has_moved_reason: Bool,
  outcome: Outcome<Answer>,
) -> Symptom? {
  match outcome {
    :ok(answer) => judge_answer(solo, is_doomed, answer)
    :failed(_) if has_moved_reason => :wrong_reason
    :failed(reason) => judge_failure(solo, is_doomed, reason)
  }
}

fn judge_answer<Answer: Equal>(solo: Solo<Answer>, is_doomed: Bool, answer: Answer) -> Symptom? {
  :ok(alone) = solo else return :lost_failure
  if is_doomed { :partial_success } else if answer != alone { :wrong_answer } else { none }
}

fn judge_failure<Answer>(solo: Solo<Answer>, is_doomed: Bool, reason: Str) -> Symptom? {
  if is_doomed { return none }
  match solo {
    :ok(_) => :needless_failure
    :failed(alone) => if reason == alone { none } else { :wrong_reason }
    // The item had no outcome of its own when it was alone, so there's no reason to compare.
    :rejected(_) | :miscounted(_) => none
  }
}

// What it means for a reply to be right for one item. The claims are written in these terms.
pub spec fn is_right<Answer: Equal>(
  promise: Promise,
  solos: [Solo<Answer>],
  reply: Reply<Answer>,
  at: Int,
) -> Bool {
  0 <= at < solos.size and match reply {
    :rejected(reason) => may_fail_with(promise, solos, at, reason)
    :outcomes(outcomes) => outcomes.size == solos.size and match outcomes[at] {
      :ok(answer) =>
        solos[at] is :ok(alone) and answer == alone and not must_fail(promise, solos, at)
      :failed(reason) =>
        may_fail_with(promise, solos, at, reason) and not is_moved(promise, solos, outcomes, at)
    }
    :mismatched(mismatch) =>
      mismatch.strays.is_empty() and is_own_entry_right(promise, solos, mismatch.received, at)
  }
}

// Whether an item has exactly one entry, and that's right, in a reply where others may not.
spec fn is_own_entry_right<Answer: Equal>(
  promise: Promise,
  solos: [Solo<Answer>],
  received: [Received<Answer>],
  at: Int,
) -> Bool {
  0 <= at < solos.size and received.size == solos.size and match received[at] {
    :one(:ok(answer)) =>
      solos[at] is :ok(alone) and answer == alone and not must_fail(promise, solos, at)
    :one(:failed(reason)) => may_fail_with(promise, solos, at, reason)
      and not is_surely_moved(promise, solos, received, at)
    :missing | :doubled(_) => false
  }
}

// Whether an item's reason has moved, whatever the missing and doubled items would have given.
spec fn is_surely_moved<Answer>(
  promise: Promise,
  solos: [Solo<Answer>],
  received: [Received<Answer>],
  at: Int,
) -> Bool {
  require 0 <= at < solos.size and received.size == solos.size

  solos[at] is :failed(alone)
    and received[at] is :one(:failed(reason))
    and reason != alone
    and (has_only_wrong_givers(solos, received, alone)
      or (promise is :per_chunk(length)
        and is_only_bad_in_chunk(solos, length, at)
        and is_own(solos, reason)))
}

// Some item's one entry has this reason, and each item that it belongs to has one entry without it.
spec fn has_only_wrong_givers<Answer>(
  solos: [Solo<Answer>],
  received: [Received<Answer>],
  reason: Str,
) -> Bool {
  require received.size == solos.size

  (any each in received { each is :one(:failed(given)) and given == reason })
    and every at, solo in solos {
      if solo is :failed(alone) and alone == reason {
        received[at] is :one(outcome) and not (outcome is :failed(given) and given == reason)
      }
    }
}

spec fn may_fail_with<Answer>(
  promise: Promise,
  solos: [Solo<Answer>],
  at: Int,
  reason: Str,
) -> Bool {
  require 0 <= at < solos.size

  must_fail(promise, solos, at)
    or solos[at] is :rejected(_) | :miscounted(_)
    or (solos[at] is :failed(alone) and reason == alone)
}

// A bad item fails with another reason than its own, and either its own went only to the wrong
// items, or it has another item's though no bad item shares its chunk.
spec fn is_moved<Answer, Given>(
  promise: Promise,
  solos: [Solo<Answer>],
  outcomes: [Outcome<Given>],
  at: Int,
) -> Bool {
  require 0 <= at < solos.size and outcomes.size == solos.size

  solos[at] is :failed(alone)
    and outcomes[at] is :failed(reason)
    and reason != alone
    and ((is_given(outcomes, alone) and not is_kept(solos, outcomes, alone))
      or (promise is :per_chunk(length)
        and is_only_bad_in_chunk(solos, length, at)
        and is_own(solos, reason)))
}

// Each reason that the reply gives is a general one, which no item gives alone, or else it's kept
// by a bad item that has it alone, and this is that item or one that fails with it.
spec fn only_shares_reasons<Answer>(
  promise: Promise,
  solos: [Solo<Answer>],
  outcomes: [Outcome<Answer>],
) -> Bool {
  outcomes.size == solos.size and every at, outcome in outcomes {
    if outcome is :failed(reason) and is_own(solos, reason) {
      any bad in 0..solos.size {
        solos[bad] is :failed(alone)
          and alone == reason
          and outcomes[bad] is :failed(given)
          and given == reason
          and (bad == at or spreads(promise, bad, at))
      }
    }
  }
}

spec fn is_own<Answer>(solos: [Solo<Answer>], reason: Str) -> Bool {
  any solo in solos { solo is :failed(alone) and alone == reason }
}

spec fn is_given<Answer>(outcomes: [Outcome<Answer>], reason: Str) -> Bool {
  any outcome in outcomes { outcome is :failed(given) and given == reason }
}

spec fn is_kept<Answer, Given>(
  solos: [Solo<Answer>],
  outcomes: [Outcome<Given>],
  reason: Str,
) -> Bool {
  require outcomes.size == solos.size

  any at in 0..solos.size {
    solos[at] is :failed(alone)
      and alone == reason
      and outcomes[at] is :failed(given)
      and given == reason
  }
}

spec fn is_only_bad_in_chunk<Answer>(solos: [Solo<Answer>], length: Length, at: Int) -> Bool {
  every other in 0..solos.size {
    if other != at and other / length == at / length { solos[other] is :ok(_) }
  }
}

spec fn must_fail<Answer>(promise: Promise, solos: [Solo<Answer>], at: Int) -> Bool {
  any bad in 0..solos.size { solos[bad] is not :ok(_) and spreads(promise, bad, at) }
}

spec fn spreads(promise: Promise, from: Int, to: Int) -> Bool {
  match promise {
    :per_item => false
    :stops_at_first_failure => from < to
    :per_chunk(length) => from / length == to / length
    :all_or_nothing => true
  }
}
