// What a batch function can reply, and what its reply to a batch of one says about that item.

import ./entries { Mismatch }

// What became of one item: its answer, or the reason that it failed.
pub type Outcome<Answer> = ok(Answer) | failed(Text)

// What came back from one call.
pub type Reply<Answer> =
  | outcomes(List<Outcome<Answer>>)  // Entries are put in the order that their items were sent.
  | rejected(Text)                   // The call failed as a whole.
  | mismatched(Mismatch<Answer>)     // The entries aren't one for each label that was sent.

// What became of an item that was submitted alone. `miscounted` has the number of outcomes or
// entries that it got in place of one of its own.
pub type Solo<Answer> = ok(Answer) | failed(Text) | rejected(Text) | miscounted(Size)

// Whether each of `size` items has exactly one outcome. A rejection counts as a failure of each.
pub fn Reply.accounts_for(self, size: Size) -> Bool {
  match self {
    :outcomes(outcomes) => outcomes.size == size
    :rejected(_) => true
    :mismatched(_) => false
  }
}

pub fn Reply.into_solo<Answer: Copy>(take self) -> Solo<Answer> {
  match self {
    :outcomes([outcome]) => outcome.as_solo()
    :outcomes(outcomes) => :miscounted(outcomes.size)
    :rejected(reason) => :rejected(reason)
    :mismatched(mismatch) => :miscounted(mismatch.entry_count())
  }
}

// What it means for a solo result to say just what the reply to a batch of one did.
pub spec fn is_solo_of<Answer>(solo: Solo<Answer>, reply: Reply<Answer>) -> Bool {
  match solo {
    :ok(alone) => reply is :outcomes([:ok(answer)]) and identical(answer, alone)
    :failed(alone) => reply is :outcomes([:failed(reason)]) and reason == alone
    :rejected(alone) => reply is :rejected(reason) and reason == alone
    :miscounted(count) => (reply is :outcomes(outcomes) and outcomes.size == count and count != 1)
      or (reply is :mismatched(mismatch) and mismatch.exact_entry_count() == count)
  }
}

// A bad item is one that has no answer even when it's alone.
pub fn Solo.is_bad(self) -> Bool { self is not :ok(_) }

// A call that fails as a whole gives its item no reason of its own, so that needn't repeat.
pub fn Solo.is_confirmed_by<Answer: Equal>(self, again: Solo<Answer>) -> Bool {
  if self is :rejected(_) { again is :rejected(_) } else { again == self }
}

// The solo result of an item that gets this outcome alone.
pub fn Outcome.as_solo<Answer: Copy>(self) -> Solo<Answer> {
  claim if self is :ok(answer) { result is :ok(alone) and identical(alone, answer) }
  claim if self is :failed(reason) { result is :failed(alone) and alone == reason }

  match self {
    :ok(answer) => :ok(answer)
    :failed(reason) => :failed(reason)
  }
}
