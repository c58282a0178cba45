// This file is only here for the proofs, which cover generic code for the types and functions that
// it's given. A port stands in for the function under test, since it may reply with anything, and
// with something else each time.
import ./batchcheck { Options, Outcome, Promise, Reply, Report, Solo }
import ./src/bench { Bench }
import ./src/outcome { is_solo_of }

pub port Subject {
  reply(items: [Int]) -> Reply<Int>
  size_of(item: Int) -> Int
  is_close(answer: Int, alone: Int) pure -> Bool
}

data Rejected { reason: Text }

Rejected is Shown {
  fn text(self) -> Text { @reason }
}

fn run(items: [Int]) -> List<Outcome<Int>> {
  match Subject.reply(items) {
    :outcomes(outcomes) => outcomes
    :rejected(reason) => fail Rejected { reason }
    :mismatched(_) => panic("a function that replies by position has no entries")
  }
}

pub fn check_any_function(samples: [Int], promise: Promise, options: Options) -> Report<Int, Int> {
  // No batch is empty or longer than is allowed, whatever it's made for.
  claim before Subject.reply(items) { items.size >= 1 }
  claim before Subject.reply(items) {
    if options.max_length is some(longest) { items.size <= longest }
  }

  // A trial is judged by the tester's promise, and its items are the samples at its indexes.
  claim before Bench<Int, Int>.record(baseline, batch, items, _) {
    baseline.promise == promise
      and items.size == batch.size
      and every at, index in batch { index < samples.size and items[at] == samples[index] }
  }

  // Each sample's solo result is what the function replied when it was given that sample alone.
  claim before Bench<Int, Int>.record(baseline, _, _, _) {
    baseline.solos.size == samples.size and every index, solo in baseline.solos {
      any Subject.reply(items) returned reply {
        items == [samples[index]]
          and reply == baseline.solo_replies[index]
          and is_solo_of(solo, reply)
      }
    }
  }

  // A trial has the function's latest reply, which was to those very items, or else it has the
  // reply that established a solo result.
  claim before Bench<Int, Int>.record(baseline, batch, items, _, shown) {
    (last Subject.reply(given) returned reply
        and given == items
        and shows(baseline, batch, reply, shown))
      or (batch is [index] and baseline.solo_replies.get(index) == shown)
  }

  // A pass means that two samples could be told apart.
  claim if succeeds and result.is_independent() {
    any bench.establish<Int, Int> returned baseline {
      any one in baseline.solos {
        any other in baseline.solos { can_tell_apart(one, other) }
      }
    }
  }

  batchcheck.check(samples, promise, run, options, Subject.size_of, Subject.is_close)
}

// Whether a good sample would be seen to be wrong if it were given the other's solo result.
spec fn can_tell_apart(good: Solo<Int>, other: Solo<Int>) -> Bool {
  :ok(alone) = good else return false
  :ok(answer) = other else return true
  answer != alone and not Subject.is_close(answer, alone)
}

spec fn shows(
  baseline: Bench<Int, Int>,
  batch: [Size],
  reply: Reply<Int>,
  shown: Reply<Int>,
) -> Bool {
  :outcomes(given) = reply else return shown == reply
  shown is :outcomes(outcomes) and outcomes.size == given.size and every at, outcome in given {
    baseline.may_show(batch, at, outcome, outcomes[at], Subject.is_close)
  }
}
