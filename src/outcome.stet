// What a batch function can reply, and what its reply to a batch of one says about that item.

// What became of one item: its answer, or the reason that it failed.
pub type Outcome<Answer> = ok(Answer) | failed(Text)

// What came back from one call. A call that failed as a whole is `rejected`.
pub type Reply<Answer> = outcomes(List<Outcome<Answer>>) | rejected(Text)

// What became of an item that was submitted alone. `miscounted` has the number of outcomes that it
// got in place of one.
pub type Solo<Answer> = ok(Answer) | failed(Text) | rejected(Text) | miscounted(Size)

// Whether each of `size` items has exactly one outcome. A rejection counts as a failure of each.
pub fn Reply.accounts_for(self, size: Size) -> Bool {
  match self {
    :outcomes(outcomes) => outcomes.size == size
    :rejected(_) => true
  }
}

pub fn Reply.into_solo<Answer: Copy>(take self) -> Solo<Answer> {
  match self {
    :outcomes([:ok(answer)]) => :ok(answer)
    :outcomes([:failed(reason)]) => :failed(reason)
    :outcomes(outcomes) => :miscounted(outcomes.size)
    :rejected(reason) => :rejected(reason)
  }
}

// A bad item is one that has no answer even when it's alone.
pub fn Solo.is_bad(self) -> Bool { self is not :ok(_) }

// Whether this is exactly the outcome that the item got alone.
pub fn Solo.is_same_as<Answer: Equal>(self, outcome: Outcome<Answer>) -> Bool {
  match self {
    :ok(alone) => outcome is :ok(answer) and answer == alone
    :failed(alone) => outcome is :failed(reason) and reason == alone
    :rejected(_) | :miscounted(_) => false
  }
}
