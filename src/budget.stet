// Counts the calls of the function under test, against the tester's cap.

import ./options { Length }

pub type Budget {
  pub readonly cap: Length?,
  pub readonly spent: Size = 0,
  // Whether a call has been refused. Just making the last one that's allowed doesn't count.
  pub readonly has_run_out: Bool = false,
}
  claim if @cap is some(most) { @spent <= most }
  claim if @has_run_out { @cap == @spent }

// A call was needed, and there was none left.
pub data OutOfCalls {}

pub fn Budget.new(cap: Length?) -> Budget { Budget { cap } }

// Whether this many more calls may be made.
pub spec fn Budget.covers(self, calls: Int) -> Bool {
  not (@cap is some(most) and @spent + calls > most)
}

// Whether this is what became of an earlier budget, once it had paid for that many calls.
pub spec fn Budget.follows(self, earlier: Budget, calls: Int) -> Bool {
  @cap == earlier.cap
    and @spent == earlier.spent + calls
    and (@has_run_out or not earlier.has_run_out)
}

// Pays for one call, which has to be done before it's made.
pub fn Budget.spend(edit self) fails OutOfCalls {
  if @cap == @spent {
    @has_run_out = true
    fail OutOfCalls {}
  }

  @spent += 1
}
