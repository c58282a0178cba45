// Holds the reports on generated batch functions to the rules in NOTES.md. What's right is worked
// out here from the spec's words, with none of the package's code.
import batchcheck { check, Finding, Options, Outcome, Promise, Reply }
import ./subjects { Refused, samples, square, squares }

type Small = Int where 1 <= it <= 9

type Defect =
  | reverse_past(Small)
  | rotate
  | cut_at(Small)
  | pad_to(Small)
  | repeat_first
  | lag
  | merge_repeats
  | drop_failures
  | spread_failures
  | hide_failures
  | upset_by_fours(Small)
  | garble_item(Small)

type Defects = List<Defect> where it.size <= 3

// When the call fails as a whole.
type Refusal = past(Small) | at_length(Small) | any_bad_item | duplicates | fours(Small)

data Subject { promise: Promise, defects: Defects, refusal: Refusal? }

fn must_fail(promise: Promise, numbers: [Int], at: Int) -> Bool {
  scope = match promise {
    :per_item => numbers[..0]
    :stops_at_first_failure => numbers[..at]
    :per_chunk(length) => numbers[at - at % length..].first_items(length)
    :all_or_nothing => numbers
  }

  scope.any(number => number < 0)
}

// It's correct for a batch of one, and otherwise has its defects.
fn Subject.reply(self, numbers: [Int]) -> Reply<Int> {
  var outcomes = squares(numbers)
  if numbers.size == 1 { return :outcomes(outcomes) }
  if @refusal is some(refusal) and is_refused(refusal, numbers) { return :rejected("Refused") }

  for at in 0..numbers.size {
    if must_fail(@promise, numbers, at) { outcomes[at] = :failed("skipped") }
  }

  for defect in @defects { outcomes = damaged(outcomes, defect, numbers) }
  :outcomes(outcomes)
}

fn is_refused(refusal: Refusal, numbers: [Int]) -> Bool {
  match refusal {
    :past(length) => numbers.size > length
    :at_length(length) => numbers.size == length
    :any_bad_item => numbers.any(number => number < 0)
    :duplicates => Set.of(numbers).size < numbers.size
    :fours(needed) => numbers.count(number => number == 4) >= needed
  }
}

fn damaged(outcomes: [Outcome<Int>], defect: Defect, numbers: [Int]) -> List<Outcome<Int>> {
  var changed = copy outcomes
  match defect {
    :reverse_past(length) => if changed.size > length { changed.reverse() }
    :rotate => if changed.pop() is some(last) { changed.insert(0, last) }
    :cut_at(length) => changed.truncate(length)
    :pad_to(step) => changed.grow_to(changed.size.round_up(step), :ok(0))
    :repeat_first => changed = outcomes.first_items(1) + outcomes
    :lag => for at in 1..changed.size { changed[at] = outcomes[at - 1] }
    :merge_repeats => changed.dedup()
    :drop_failures => changed.retain(outcome => outcome is :ok(_))
    :spread_failures => if numbers.has(-7) { changed = changed.map(_ => square(-7)) }
    :hide_failures => changed = squares(numbers.map(number => number.abs()))
    :upset_by_fours(needed) => if numbers.count(number => number == 4) >= needed {
      changed = changed.map(_ => square(4))
    }
    :garble_item(at) => if at < changed.size { changed[at] = :ok(-1) }
  }

  changed
}

// A call that fails as a whole is a failure of each item.
fn Subject.outcomes(self, numbers: [Int]) -> List<Outcome<Int>> {
  match @reply(numbers) {
    :outcomes(outcomes) => outcomes
    :rejected(reason) => numbers.map(_ => :failed(reason))
  }
}

fn Subject.is_right_at(self, numbers: [Int], at: Int) -> Bool {
  outcomes = @outcomes(numbers)
  if outcomes.size != numbers.size { return false }
  if must_fail(@promise, numbers, at) { return outcomes[at] is :failed(_) }
  outcomes[at] == square(numbers[at])
}

fn Subject.is_right(self, numbers: [Int]) -> Bool {
  List.filled_by(numbers.size, at => @is_right_at(numbers, at)).all(right => right)
}

fn multiset(outcomes: [Outcome<Int>]) -> List<Text> {
  outcomes.map(outcome => "{outcome}").sorted()
}

fn expect_true_finding(subject: Subject, finding: Finding<Int, Int>) {
  items = finding.example.items
  outcomes = subject.outcomes(items)
  expect finding.example.reply == subject.reply(items)
  expect not subject.is_right(items)

  match finding.cause {
    :permutation => expect multiset(outcomes) == multiset(squares(items))
    :shift(shift) => {
      expect shift.places != 0 and outcomes[shift.from + shift.places] == square(items[shift.from])
      for at in shift.from..items.size {
        if outcomes.get(at + shift.places) is some(moved) { expect moved == square(items[at]) }
      }
    }
    :neighbor_effect(blame) => {
      var replaced = copy items
      replaced[blame.neighbor] = blame.restored.items[blame.neighbor]
      expect blame.neighbor != blame.victim
      expect replaced[blame.neighbor] >= 0
        or (subject.promise == :per_item and replaced[blame.neighbor] == items[blame.victim])
      expect not subject.is_right_at(items, blame.victim)
      expect subject.is_right_at(replaced, blame.victim)
    }
    :size_effect(effect) => for filler in samples.filter(sample => sample >= 0) {
      var others = List.filled(items.size, filler)
      others[effect.victim] = items[effect.victim]
      expect not subject.is_right_at(others, effect.victim)
    }
    :broken_promise => expect subject.promise != :per_item and items.any(item => item < 0)
    :miscount | :unrepeatable =>
      panic("this function is repeatable, and right for every item alone")
  }
}

fn expect_true_report(subject: Subject, seed: Int) {
  var submitted = Set<List<Int>>()
  report = check(
    samples,
    subject.promise,
    numbers => {
      submitted.add(numbers)
      :outcomes(outcomes) = subject.reply(numbers) else fail Refused {}
      outcomes
    },
    Options { max_length: 10, repeats: 1, seed },
  )

  expect report.is_independent() == submitted.all(batch => subject.is_right(batch))
  expect submitted.all(batch => 1 <= batch.size <= 10)
  for finding in report.findings {
    expect report.problems().contains(finding.symptom.description)
    expect submitted.has(finding.example.items)
    expect_true_finding(subject, finding)
  }
}

test "every finding is true, and every wrong reply leads to one" (
  promise: Promise,
  defects: Defects,
  seed: Int,
) {
  expect_true_report(Subject { promise, defects, refusal: none }, seed)
}

test "the rules hold for a function that fails whole calls" (
  promise: Promise,
  defects: Defects,
  refusal: Refusal,
  seed: Int,
) {
  expect_true_report(Subject { promise, defects, refusal }, seed)
}
