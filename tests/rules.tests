// Holds the reports on generated batch functions to the rules in NOTES.md. What's right is worked
// out here from the spec's words, with none of the package's code.
import batchcheck { check, Finding, Options, Outcome, Promise }
import ./subjects { samples, square, squares }

type Small = Int where 1 <= it <= 9

type Defect =
  | reverse_past(Small)
  | rotate
  | cut_at(Small)
  | pad_to(Small)
  | repeat_first
  | lag
  | merge_repeats
  | drop_failures
  | spread_failures
  | hide_failures
  | upset_by_fours(Small)
  | garble_item(Small)

type Defects = List<Defect> where it.size <= 3

fn must_fail(promise: Promise, numbers: [Int], at: Int) -> Bool {
  scope = match promise {
    :per_item => numbers[..0]
    :stops_at_first_failure => numbers[..at]
    :per_chunk(length) => numbers[at - at % length..].first_items(length)
    :all_or_nothing => numbers
  }

  scope.any(number => number < 0)
}

// A function that's correct for a batch of one, and otherwise has these defects.
fn defective(promise: Promise, defects: [Defect], numbers: [Int]) -> List<Outcome<Int>> {
  var outcomes = squares(numbers)
  if numbers.size == 1 { return outcomes }

  for at in 0..numbers.size {
    if must_fail(promise, numbers, at) { outcomes[at] = :failed("skipped") }
  }

  for defect in defects { outcomes = damaged(outcomes, defect, numbers) }
  outcomes
}

fn damaged(outcomes: [Outcome<Int>], defect: Defect, numbers: [Int]) -> List<Outcome<Int>> {
  var changed = copy outcomes
  match defect {
    :reverse_past(length) => if changed.size > length { changed.reverse() }
    :rotate => if changed.pop() is some(last) { changed.insert(0, last) }
    :cut_at(length) => changed.truncate(length)
    :pad_to(step) => changed.grow_to(changed.size.round_up(step), :ok(0))
    :repeat_first => changed = outcomes.first_items(1) + outcomes
    :lag => for at in 1..changed.size { changed[at] = outcomes[at - 1] }
    :merge_repeats => changed.dedup()
    :drop_failures => changed.retain(outcome => outcome is :ok(_))
    :spread_failures => if numbers.has(-7) { changed = changed.map(_ => square(-7)) }
    :hide_failures => changed = squares(numbers.map(number => number.abs()))
    :upset_by_fours(needed) => if numbers.count(number => number == 4) >= needed {
      changed = changed.map(_ => square(4))
    }
    :garble_item(at) => if at < changed.size { changed[at] = :ok(-1) }
  }

  changed
}

fn is_right_at(promise: Promise, numbers: [Int], outcomes: [Outcome<Int>], at: Int) -> Bool {
  if outcomes.size != numbers.size { return false }
  if must_fail(promise, numbers, at) { return outcomes[at] is :failed(_) }
  outcomes[at] == square(numbers[at])
}

fn is_right(promise: Promise, numbers: [Int], outcomes: [Outcome<Int>]) -> Bool {
  List
    .filled_by(numbers.size, at => is_right_at(promise, numbers, outcomes, at))
    .all(right => right)
}

fn multiset(outcomes: [Outcome<Int>]) -> List<Text> {
  outcomes.map(outcome => "{outcome}").sorted()
}

fn expect_true_finding(promise: Promise, defects: [Defect], finding: Finding<Int, Int>) {
  items = finding.example.items
  outcomes = defective(promise, defects, items)
  expect finding.example.reply == :outcomes(outcomes)
  expect not is_right(promise, items, outcomes)

  match finding.cause {
    :permutation => expect multiset(outcomes) == multiset(squares(items))
    :shift(shift) => {
      expect shift.places != 0 and outcomes[shift.from + shift.places] == square(items[shift.from])
      for at in shift.from..items.size {
        if outcomes.get(at + shift.places) is some(moved) { expect moved == square(items[at]) }
      }
    }
    :neighbor_effect(blame) => {
      var replaced = copy items
      replaced[blame.neighbor] = blame.restored.items[blame.neighbor]
      expect blame.neighbor != blame.victim
      expect replaced[blame.neighbor] >= 0
        or (promise == :per_item and replaced[blame.neighbor] == items[blame.victim])
      expect not is_right_at(promise, items, outcomes, blame.victim)
      expect is_right_at(promise, replaced, defective(promise, defects, replaced), blame.victim)
    }
    :size_effect(effect) => for filler in samples.filter(sample => sample >= 0) {
      var others = List.filled(items.size, filler)
      others[effect.victim] = items[effect.victim]
      expect not is_right_at(promise, others, defective(promise, defects, others), effect.victim)
    }
    :broken_promise => expect promise != :per_item and items.any(item => item < 0)
    :miscount | :unrepeatable =>
      panic("this function is repeatable, and right for every item alone")
  }
}

test "every finding is true, and every wrong reply leads to one" (
  promise: Promise,
  defects: Defects,
  seed: Int,
) {
  var submitted = Set<List<Int>>(), saw_wrong_reply = false
  report = check(
    samples,
    promise,
    numbers => {
      outcomes = defective(promise, defects, numbers)
      submitted.add(numbers)
      if not is_right(promise, numbers, outcomes) { saw_wrong_reply = true }
      outcomes
    },
    Options { max_length: 10, repeats: 1, seed },
  )

  expect report.is_independent() == not saw_wrong_reply
  expect submitted.all(batch => 1 <= batch.size <= 10)
  for finding in report.findings {
    expect report.problems().contains(finding.symptom.description)
    expect submitted.has(finding.example.items)
    expect_true_finding(promise, defects, finding)
  }
}
