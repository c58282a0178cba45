// This file is only here for the proofs, which cover generic code for the types and functions that
// it's given. A port stands in for the function under test, since it may reply with anything, and
// with something else each time.
import ./batchcheck { Options, Outcome, Promise, Reply, Report }

pub port Subject {
  reply(items: [Int]) -> Reply<Int>
  size_of(item: Int) -> Int
  is_close(answer: Int, alone: Int) -> Bool
}

data Rejected { reason: Text }

fn run(items: [Int]) -> List<Outcome<Int>> {
  match Subject.reply(items) {
    :outcomes(outcomes) => outcomes
    :rejected(reason) => fail Rejected { reason }
  }
}

pub fn check_any_function(samples: [Int], promise: Promise, options: Options) -> Report<Int, Int> {
  // No batch is empty or longer than is allowed, whatever it's made for.
  claim before Subject.reply(items) { items.size >= 1 }
  claim before Subject.reply(items) {
    if options.max_length is some(longest) { items.size <= longest }
  }

  batchcheck.check(samples, promise, run, options, Subject.size_of, Subject.is_close)
}
