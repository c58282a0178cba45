// This file is only here for the proofs, which cover generic code for the types and functions that
// it's given. A port stands in for the function under test, since it may reply with anything, and
// with something else each time.
import ./batchcheck {
  Entry, Identified, Options, Outcome, Promise, PromiseNeedsIds, RepeatedKey, Reply, Report, Solo,
}
import ./src/asking
import ./src/bench { Bench }
import ./src/budget { Budget }
import ./src/entries { is_lined_up, is_one_for_each }
import ./src/labeling { are_distinct }
import ./src/outcome { is_solo_of }

pub port Subject {
  reply(items: [Int]) -> Reply<Int>
  reply_with_entries(items: [Int], labels: [Text]) -> Listing
  key_of(item: Int) pure -> Text
  size_of(item: Int) -> Int
  is_close(answer: Int, alone: Int) pure -> Bool
}

pub type Listing = entries(List<Entry<Int>>) | rejected(Text)

data Rejected { reason: Text }

Rejected is Shown {
  fn text(self) -> Text { @reason }
}

fn run(items: [Int]) -> List<Outcome<Int>> {
  match Subject.reply(items) {
    :outcomes(outcomes) => outcomes
    :rejected(reason) => fail Rejected { reason }
    :mismatched(_) => panic("a function that replies by position has no entries")
  }
}

pub fn check_any_function(samples: [Int], promise: Promise, options: Options) -> Report<Int, Int> {
  // No batch is empty or longer than is allowed, whatever it's made for.
  claim before Subject.reply(items) { items.size >= 1 }
  claim before Subject.reply(items) {
    if options.max_length is some(longest) { items.size <= longest }
  }

  // Each call is paid for afresh, so none gets round the count that `check_replies` holds to the
  // cap.
  claim before Subject.reply(_) {
    Budget.spend returned _ and after Subject.reply returned _ { Budget.spend returned _ }
  }

  // A trial is judged by the tester's promise, and its items are the samples at its indexes.
  claim before Bench<Int, Int>.record(baseline, batch, items, _) {
    baseline.promise == promise and are_samples_at(items, batch, samples)
  }

  // Each sample's solo result is what the function replied when it was given that sample alone.
  claim before Bench<Int, Int>.record(baseline, _, _, _) {
    baseline.solos.size == min(samples.size, options.max_calls else samples.size)
      and every index, solo in baseline.solos {
        any Subject.reply(items) returned reply {
          items == [samples[index]]
            and reply == baseline.solo_replies[index]
            and is_solo_of(solo, reply)
        }
      }
  }

  // A trial has the function's latest reply, which was to those very items, or else it has the
  // reply that established a solo result.
  claim before Bench<Int, Int>.record(baseline, batch, items, _, shown) {
    (last Subject.reply(given) returned reply
        and given == items
        and shows(baseline, batch, reply, shown))
      or (batch is [index] and baseline.solo_replies.get(index) == shown)
  }

  // A pass means that two samples could be told apart.
  claim if succeeds and result.is_independent() { could_tell_samples_apart() }

  batchcheck.check(samples, promise, run, options, Subject.size_of, Subject.is_close)
}

fn run_with_labels(items: [Int], labels: [Text]) -> List<Entry<Int>> {
  match Subject.reply_with_entries(items, labels) {
    :entries(listed) => listed
    :rejected(reason) => fail Rejected { reason }
  }
}

fn run_by_id(sent: [Identified<Int>]) -> List<Entry<Int>> {
  run_with_labels(sent.map(each => each.item), sent.map(each => each.id))
}

fn run_by_key(items: [Int]) -> List<Entry<Int>> {
  run_with_labels(items, items.map(Subject.key_of))
}

// One call by id gives the function those items with those ids, and lines up what it lists.
pub fn ask_any_function_by_id(items: [Int], ids: [Text], absent: Outcome<Int>?) -> Reply<Int> {
  claim Subject.reply_with_entries.calls.size == 1
  claim last Subject.reply_with_entries(given, sent) returned listing
    and given == items
    and sent == ids
    and is_reply_of(ids, listing, absent, result)

  asking.by_id(items, ids, absent, run_by_id)
}

pub fn ask_any_function_by_key(items: [Int], keys: [Text], absent: Outcome<Int>?) -> Reply<Int> {
  claim Subject.reply_with_entries.calls.size == 1
  claim last Subject.reply_with_entries(given, _) returned listing
    and given == items
    and is_reply_of(keys, listing, absent, result)

  asking.by_key(items, keys, absent, run_by_key)
}

// The rules of `check_any_function`, in terms of those calls.
pub fn check_any_function_by_id(
  samples: [Int],
  promise: Promise,
  options: Options,
  absent: Outcome<Int>?,
) -> Report<Int, Int> {
  claim before asking.by_id<Int, Int>(items, _, _, _) { items.size >= 1 }
  claim before asking.by_id<Int, Int>(items, _, _, _) {
    if options.max_length is some(longest) { items.size <= longest }
  }

  claim before Subject.reply_with_entries(_, _) {
    Budget.spend returned _
      and after Subject.reply_with_entries returned _ { Budget.spend returned _ }
  }

  // Ids count down to 1.
  claim before asking.by_id<Int, Int>(items, ids, meant, _) {
    meant == absent and ids.size == items.size and every at, id in ids { id == "{items.size - at}" }
  }

  claim before Bench<Int, Int>.record(baseline, batch, items, _, _) {
    baseline.promise == promise and are_samples_at(items, batch, samples)
  }

  claim before Bench<Int, Int>.record(baseline, _, _, _, _) {
    baseline.solos.size == min(samples.size, options.max_calls else samples.size)
      and every index, alone in baseline.solo_replies {
        any asking.by_id<Int, Int>(items, _, _, _) returned reply {
          items == [samples[index]] and identical(reply, alone)
        }
      }
  }

  claim before Bench<Int, Int>.record(baseline, batch, items, labels, shown) {
    (last asking.by_id<Int, Int>(given, ids, _, _) returned reply
        and given == items
        and ids == labels
        and shows(baseline, batch, reply, shown))
      or (batch is [index] and baseline.solo_replies.get(index) == shown)
  }

  claim if succeeds and result.is_independent() { could_tell_samples_apart() }

  batchcheck.check_by_id(
    samples, promise, run_by_id, options, Subject.size_of, Subject.is_close, absent,
  )
}

pub fn check_any_function_by_key(
  samples: [Int],
  promise: Promise,
  options: Options,
  absent: Outcome<Int>?,
) -> Report<Int, Int> {
  spec is_promise_refused = promise is :per_chunk(_) | :stops_at_first_failure
  spec has_repeated_key = not are_distinct(samples.map(Subject.key_of))

  claim (fails PromiseNeedsIds) == is_promise_refused
  claim (fails RepeatedKey) == (has_repeated_key and not is_promise_refused)
  claim before Subject.reply_with_entries(_, _) { not is_promise_refused and not has_repeated_key }

  claim before asking.by_key<Int, Int>(items, _, _, _) { items.size >= 1 }
  claim before asking.by_key<Int, Int>(items, _, _, _) {
    if options.max_length is some(longest) { items.size <= longest }
  }

  claim before Subject.reply_with_entries(_, _) {
    Budget.spend returned _
      and after Subject.reply_with_entries returned _ { Budget.spend returned _ }
  }

  claim before asking.by_key<Int, Int>(items, keys, meant, _) {
    meant == absent
      and keys.size == items.size
      and every at, key in keys { key == Subject.key_of(items[at]) }
  }

  claim before Bench<Int, Int>.record(baseline, batch, items, _, _) {
    baseline.promise == promise and are_samples_at(items, batch, samples)
  }

  claim before Bench<Int, Int>.record(baseline, _, _, _, _) {
    baseline.solos.size == min(samples.size, options.max_calls else samples.size)
      and every index, alone in baseline.solo_replies {
        any asking.by_key<Int, Int>(items, _, _, _) returned reply {
          items == [samples[index]] and identical(reply, alone)
        }
      }
  }

  claim before Bench<Int, Int>.record(baseline, batch, items, labels, shown) {
    (last asking.by_key<Int, Int>(given, keys, _, _) returned reply
        and given == items
        and keys == labels
        and shows(baseline, batch, reply, shown))
      or (batch is [index] and baseline.solo_replies.get(index) == shown)
  }

  claim if succeeds and result.is_independent() { could_tell_samples_apart() }

  batchcheck.check_by_key(
    samples, promise, Subject.key_of, run_by_key, options, Subject.size_of, Subject.is_close,
    absent,
  )
}

spec fn are_samples_at(items: [Int], batch: [Size], samples: [Int]) -> Bool {
  items.size == batch.size
    and every at, index in batch { index < samples.size and items[at] == samples[index] }
}

// Entries are a mismatch, which never passes, exactly when they aren't one for each label.
spec fn is_reply_of(
  labels: [Text],
  listing: Listing,
  absent: Outcome<Int>?,
  reply: Reply<Int>,
) -> Bool {
  match listing {
    :rejected(reason) => reply is :rejected(given) and given == reason
    :entries(listed) => is_lined_up(labels, listed, absent, reply)
      and (reply is :outcomes(_)) == is_one_for_each(labels, listed, absent is not none)
  }
}

spec fn could_tell_samples_apart() -> Bool {
  any bench.establish<Int, Int> returned baseline {
    any one in baseline.solos {
      any other in baseline.solos { can_tell_apart(one, other) }
    }
  }
}

// Whether a good sample would be seen to be wrong if it were given the other's solo result.
spec fn can_tell_apart(good: Solo<Int>, other: Solo<Int>) -> Bool {
  :ok(alone) = good else return false
  :ok(answer) = other else return true
  answer != alone and not Subject.is_close(answer, alone)
}

spec fn shows(
  baseline: Bench<Int, Int>,
  batch: [Size],
  reply: Reply<Int>,
  shown: Reply<Int>,
) -> Bool {
  if reply is :mismatched(given) {
    return shown is :mismatched(seen)
      and baseline.may_show_mismatch(batch, given, seen, Subject.is_close)
  }

  :outcomes(given) = reply else return shown == reply
  shown is :outcomes(outcomes) and outcomes.size == given.size and every at, outcome in given {
    baseline.may_show(batch, at, outcome, outcomes[at], Subject.is_close)
  }
}
