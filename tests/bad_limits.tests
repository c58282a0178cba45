// Functions that give up on a batch with too many bad items, as an import with a limit on errors
// does.
import batchcheck { check, Length, Options, Outcome, Promise }
import ./faulty { Small }
import ./reports { only_finding }
import ./subjects { keeping, rows_up_to }

// Which of the good items fail once there are too many bad ones.
pub type Reach = all | later

pub fn gives_up(
  most: Size,
  batch: [Int],
  reach: Reach = :all,
  promise: Promise = :per_item,
) -> List<Outcome<Int>> {
  var outcomes = keeping(promise, batch)
  var counted = if reach == :all { batch.count(row => row < 0) } else { 0 }
  for at, row in batch {
    if row < 0 and reach == :later { counted += 1 }
    if row > 0 and counted > most { outcomes[at] = :failed("too many errors") }
  }

  outcomes
}

test "a limit on bad items is found where it's listed, or where the longest batch just shows it" {
  reach = each(Reach.all, :later)
  options = Options { limits: [50], max_length: each(none, 52) }
  found =
    only_finding(check(rows_up_to(8), :per_item, batch => gives_up(50, batch, reach), options))
  expect found.cause is :neighbor_effect(_) and found.example.items.size == 52
}

test "a limit on bad items passes if no batch that's allowed can show it" {
  reach = each(Reach.all, :later)
  options = Options { limits: [50], max_length: 51 }
  expect check(rows_up_to(8), :per_item, batch => gives_up(50, batch, reach), options)
    .is_independent()
}

test "a limit on bad items is found with the default options" {
  (good, most) = each((30, 50), (8, 200))
  found = only_finding(check(rows_up_to(good), :per_item, batch => gives_up(most, batch)))
  expect found.cause is :neighbor_effect(_) and found.example.items.size == most + 2
}

type GoodCount = Size where 2 <= it <= 30
type Short = Length where 2 <= it <= 30
type FewLimits = List<Small> where it.size <= 2

fn successes(outcomes: [Outcome<Int>]) -> Size { outcomes.count(outcome => outcome is :ok(_)) }

// Tries a run of good items, of every length and at every place, among bad ones.
fn can_be_seen(most: Size, reach: Reach, promise: Promise, length: Size) -> Bool {
  for start in 0..length {
    for end in start + 1..=length {
      batch = List.filled_by(length, at => if start <= at < end { 1 } else { -1 })
      if successes(gives_up(most, batch, reach, promise)) != successes(keeping(promise, batch)) {
        return true
      }
    }
  }

  false
}

test "a limit on bad items passes only if no batch of the longest length tried could show it" (
  good: GoodCount,
  chunk: Small,
  reach: Reach,
  limits: FewLimits,
  max_length: Short?,
  spare: Small,
) {
  samples = rows_up_to(good)
  options = Options {
    limits: limits.map(limit => Length(limit)),
    max_length,
    repeats: 1,
    partners: 2,
  }

  for promise in [Promise.per_item, :stops_at_first_failure, :per_chunk(chunk), :all_or_nothing] {
    var longest = 0
    _ = check(samples, promise, batch => {
      longest = max(longest, batch.size)
      keeping(promise, batch)
    }, options)

    most = max(longest - spare, 0)
    report = check(samples, promise, batch => gives_up(most, batch, reach, promise), options)
    expect report.is_independent() == not can_be_seen(most, reach, promise, longest)
  }
}
