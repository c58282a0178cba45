// Holds the reports on generated batch functions to the rules in NOTES.md. What's right is worked
// out here from the spec's words, with none of the package's code.
import batchcheck {
  BlindCheck, check, Finding, Length, Options, Outcome, Promise, Report, Solo, Symptom,
  TooFewGoodSamples, Trial,
}
import ./faulty { Defects, Excuse, Margin, must_fail, Quirks, Refusal, Small, Subject, Tolerance }
import ./reports { kinds }
import ./subjects { samples }

// A call that fails as a whole is a failure of each item.
fn Subject.outcomes(self, numbers: [Int]) -> List<Outcome<Int>> {
  match @reply(numbers) {
    :outcomes(outcomes) => outcomes
    :rejected(reason) => numbers.map(_ => :failed(reason))
    :mismatched(_) => panic("a subject replies by position")
  }
}

fn Subject.solo(self, number: Int) -> Solo<Int> {
  match @reply([number]) {
    :rejected(reason) => :rejected(reason)
    :outcomes([:ok(answer)]) => :ok(answer)
    :outcomes([:failed(reason)]) => :failed(reason)
    :outcomes(outcomes) => :miscounted(outcomes.size)
    :mismatched(_) => panic("a subject replies by position")
  }
}

fn Subject.is_good(self, number: Int) -> Bool { @solo(number) is :ok(_) }

// Whether this counts as the one outcome that the item gets alone.
fn Subject.is_solo_result(self, number: Int, outcome: Outcome<Int>) -> Bool {
  if outcome is :ok(answer) and @solo(number) is :ok(alone) { return @is_close(answer, alone) }
  @reply([number]) == :outcomes([outcome])
}

fn Subject.is_doomed(self, numbers: [Int], at: Int) -> Bool {
  must_fail(@promise, numbers, at, number => not @is_good(number))
}

// Whether the item has a reason of its own, and fails with one that shows a mix-up.
fn Subject.has_moved_reason(self, numbers: [Int], at: Int) -> Bool {
  :outcomes(outcomes) = @reply(numbers) else return false
  :failed(own) = @solo(numbers[at]) else return false
  :failed(given) = outcomes[at] else return false
  if given == own { return false }

  givers =
    List.filled_by(numbers.size, other => other).filter(other => outcomes[other] == :failed(own))
  if not givers.is_empty() and givers.all(giver => @solo(numbers[giver]) != :failed(own)) {
    return true
  }

  @promise is :per_chunk(length)
    and numbers[at - at % length..].first_items(length).count(number => not @is_good(number)) == 1
    and numbers.any(number => @solo(number) == :failed(given))
}

fn Subject.is_right_at(self, numbers: [Int], at: Int) -> Bool {
  outcomes = @outcomes(numbers)
  if outcomes.size != numbers.size or @has_moved_reason(numbers, at) { return false }
  if @is_doomed(numbers, at) or @solo(numbers[at]) is :rejected(_) | :miscounted(_) {
    return outcomes[at] is :failed(_)
  }

  @is_solo_result(numbers[at], outcomes[at])
}

fn Subject.symptom(self, numbers: [Int], at: Int) -> Symptom? {
  if @is_right_at(numbers, at) { return none }

  outcomes = @outcomes(numbers)
  if outcomes.size != numbers.size { return :miscounted }
  match (@is_good(numbers[at]), outcomes[at]) {
    (true, :ok(_)) => if @is_doomed(numbers, at) { :partial_success } else { :wrong_answer }
    (true, :failed(_)) => :needless_failure
    (false, :ok(_)) => :lost_failure
    (false, :failed(_)) => :wrong_reason
  }
}

fn Subject.is_right(self, numbers: [Int]) -> Bool {
  List.filled_by(numbers.size, at => @is_right_at(numbers, at)).all(right => right)
}

fn multiset(outcomes: [Outcome<Int>]) -> List<Text> {
  outcomes.map(outcome => "{outcome}").sorted()
}

// The trial has the function's reply, except that an answer that's close to the solo answer of an
// item in the batch is shown as such an answer.
fn expect_true_trial(subject: Subject, trial: Trial<Int, Int>) {
  items = trial.items
  expect trial.solos == items.map(item => subject.solo(item))
  expect trial.symptoms == List.filled_by(items.size, at => subject.symptom(items, at))

  :outcomes(given) = subject.reply(items) else {
    expect trial.reply == subject.reply(items)
    return
  }

  :outcomes(shown) = trial.reply else panic("the call didn't fail")
  expect shown.size == given.size
  for at, outcome in given {
    near = items.filter(item => subject.is_solo_result(item, outcome))
    if near.is_empty() {
      expect shown[at] == outcome
    } else {
      expect near.any(item => subject.outcomes([item]) == [shown[at]])
    }
  }
}

fn expect_true_finding(subject: Subject, finding: Finding<Int, Int>, is_cut_short: Bool = false) {
  items = finding.example.items
  outcomes = subject.outcomes(items)
  expect_true_trial(subject, finding.example)
  expect not subject.is_right(items)

  match finding.cause {
    :permutation => {
      expect items.all(item => subject.solo(item) is :ok(_) | :failed(_))
      expect finding.example.reply is :outcomes(shown)
        and multiset(shown) == multiset(items.flat_map(item => subject.outcomes([item])))
    }
    :shift(shift) => {
      expect shift.places != 0
      expect subject.is_solo_result(items[shift.from], outcomes[shift.from + shift.places])
      for at in shift.from..items.size {
        if outcomes.get(at + shift.places) is some(moved) {
          expect subject.is_solo_result(items[at], moved)
        }
      }
    }
    :neighbor_effect(blame) => {
      var replaced = copy items
      replaced[blame.neighbor] = blame.restored.items[blame.neighbor]
      expect blame.neighbor != blame.victim
      expect subject.is_good(replaced[blame.neighbor])
        or (subject.promise == :per_item and replaced[blame.neighbor] == items[blame.victim])
      expect blame.restored.items == replaced
      expect_true_trial(subject, blame.restored)
      expect not subject.is_right_at(items, blame.victim)
      expect subject.is_right_at(replaced, blame.victim)
    }
    :size_effect(effect) => for filler in samples.filter(sample => subject.is_good(sample)) {
      var others = List.filled(items.size, filler)
      others[effect.victim] = items[effect.victim]
      expect not subject.is_right_at(others, effect.victim)

      for neighbor in 0..items.size {
        if neighbor == effect.victim or items.size > 8 { continue }
        var replaced = copy items
        replaced[neighbor] = filler
        expect not subject.is_right_at(replaced, effect.victim)
      }
    }
    :broken_promise => for at, item in items {
      expect subject.is_right_at(items, at)
        or (subject.is_good(item) and subject.is_doomed(items, at) and outcomes[at] is :ok(_))
    }
    :miscount => expect items.size == 1 and outcomes.size != 1
    :unrepeatable => panic("this function is repeatable")
    :unexplained => expect is_cut_short
  }
}

// What the report makes of the samples, given their solo results.
fn expect_samples_sorted(subject: Subject, report: Report<Int, Int>, submitted: Set<List<Int>>) {
  solos = samples.map(sample => subject.solo(sample))
  expect report.good_samples == solos.count(solo => solo is :ok(_))
  expect report.bad_samples
    == solos.count(solo => solo is :failed(_) | :rejected(_) | :miscounted(0))
  expect kinds(report).has(:miscount) == solos.any(solo => solo is :miscounted(_))
  expect report.good_samples >= 2 or kinds(report) == [:miscount]

  for at, sample in samples {
    is_left_out = report.good_samples < 2 or (solos[at] is :miscounted(count) and count > 1)
    expect submitted.any(batch => batch.size > 1 and batch.has(sample)) == not is_left_out
  }
}

fn expect_true_report(subject: Subject, seed: Int) {
  var submitted = Set<List<Int>>()
  report = check(
    samples,
    subject.promise,
    numbers => {
      submitted.add(numbers)
      subject.run(numbers)
    },
    Options { max_length: 10, repeats: 1, seed },
    is_close: (answer, alone) => subject.is_close(answer, alone),
  ) catch TooFewGoodSamples(refusal) {
    expect refusal.found < 2 and refusal.found == samples.count(sample => subject.is_good(sample))
    expect samples.all(sample => subject.is_right([sample]))
    return
  }

  expect report.is_independent() == submitted.all(batch => subject.is_right(batch))
  expect submitted.all(batch => 1 <= batch.size <= 10)
  expect_samples_sorted(subject, report, submitted)
  for finding in report.findings {
    expect report.problems().contains(finding.symptom.description)
    expect submitted.has(finding.example.items)
    expect_true_finding(subject, finding)
  }
}

test "every finding is true, and every wrong reply leads to one" (
  promise: Promise,
  defects: Defects,
  seed: Int,
) {
  expect_true_report(Subject { promise, defects }, seed)
}

test "the rules hold for a function that fails whole calls" (
  promise: Promise,
  defects: Defects,
  refusal: Refusal,
  seed: Int,
) {
  expect_true_report(Subject { promise, defects, refusal }, seed)
}

test "the rules hold for a function that treats some items oddly when they're alone" (
  promise: Promise,
  defects: Defects,
  refusal: Refusal?,
  quirks: Quirks,
  seed: Int,
) {
  expect_true_report(Subject { promise, defects, refusal, quirks }, seed)
}

test "the rules hold for a function whose defects reach a batch of one" (
  promise: Promise,
  defects: Defects,
  refusal: Refusal?,
  seed: Int,
) {
  expect_true_report(Subject { promise, defects, refusal, is_faulty_alone: true }, seed)
}

test "the rules hold whichever reasons are given by the items that fail together" (
  excuse: Excuse,
  chunk: Small,
  defects: Defects,
  refusal: Refusal?,
  quirks: Quirks,
  seed: Int,
) {
  for promise in [Promise.stops_at_first_failure, :per_chunk(chunk), :all_or_nothing] {
    expect_true_report(Subject { promise, defects, excuse, refusal, quirks }, seed)
  }
}

test "the rules hold under a tolerance" (
  promise: Promise,
  defects: Defects,
  refusal: Refusal?,
  quirks: Quirks,
  drift: Margin,
  tolerance: Tolerance,
  seed: Int,
) {
  expect_true_report(Subject { promise, defects, refusal, quirks, drift, tolerance }, seed)
}

test "a function that only drifts passes exactly when the tolerance covers it" (
  promise: Promise,
  tolerance: Tolerance,
  drift: Margin,
) {
  subject = Subject { promise, defects: [], drift, tolerance }
  report = check(
    samples,
    promise,
    numbers => subject.run(numbers),
    Options { max_length: 10, repeats: 1 },
    is_close: (answer, alone) => subject.is_close(answer, alone),
  )

  expect report.is_independent() == (drift <= min(tolerance.below, tolerance.above))
}

// How a check ended, and the batches that it submitted, in order.
data Run { report: Report<Int, Int>?, refusal: Text, calls: List<List<Int>> }

fn Subject.capped(self, max_calls: Length?) -> Run {
  var calls = List<List<Int>>()
  report = check(
    samples,
    @promise,
    numbers => {
      calls.push(copy numbers)
      @run(numbers)
    },
    Options { max_length: 10, repeats: 1, max_calls },
    is_close: (answer, alone) => @is_close(answer, alone),
  ) catch refusal {
    return Run { report: none, refusal: "{refusal}", calls }
  }

  Run { report, refusal: "", calls }
}

// Each sample is run alone, and then once more.
const solo_calls = 10

fn Subject.has_second_chunk(self) -> Bool { @promise is :per_chunk(length) and length < 10 }

fn expect_true_cut(subject: Subject, cap: Length, whole: Run) {
  Run { report, refusal, calls } = subject.capped(cap)
  bad = samples.filter(sample => not subject.is_good(sample))
  lowest = solo_calls + 1 + bad.size * if subject.has_second_chunk() { 3 } else { 2 }
  expect calls.size == cap and whole.calls.starts_with(calls)

  is_all_right = calls.all(batch => subject.is_right(batch))
  cut = report else {
    expect is_all_right
    if refusal == "{BlindCheck.too_few_calls}" {
      expect cap < lowest
    } else {
      expect cap >= samples.size
      expect refusal == whole.refusal or refusal == "{BlindCheck.samples_alike}"
    }

    return
  }

  expect cut.is_cut_short() and cut.is_independent() == is_all_right
  for finding in cut.findings {
    expect calls.has(finding.example.items)
    expect_true_finding(subject, finding, is_cut_short: true)
  }

  if not cut.is_independent() { return }
  expect cap >= lowest and cut.batches() == cap - solo_calls and calls.any(batch => batch.size >= 2)
  if subject.has_second_chunk() {
    expect bad.all(sample => calls.any(batch => {
      batch.has(sample) and subject.outcomes(batch).any(outcome => outcome is :ok(_))
    }))
  }
}

type Place = Size where it < 100_000

test "a check that's cut short uses every call, and the rules hold for those" (
  subject: Subject,
  early: Small,
  place: Place,
) {
  whole = subject.capped(none)
  for cap in [early, solo_calls - 1 + early, 1 + place % whole.calls.size, whole.calls.size - 1] {
    if cap < whole.calls.size { expect_true_cut(subject, cap, whole) }
  }
}

test "a check that needs no more calls than the cap gives just what it does without one" (
  subject: Subject,
  spare: Place,
) {
  whole = subject.capped(none)
  expect whole.report?.is_cut_short() != true
  for cap in [whole.calls.size, whole.calls.size + spare] { expect subject.capped(cap) == whole }
}

test "one more call judges at most that batch, and loses no finding" (
  subject: Subject,
  place: Place,
) {
  cap = solo_calls + 1 + place % subject.capped(none).calls.size
  earlier = subject.capped(cap).report else return
  Run { report, calls, .. } = subject.capped(cap + 1)
  later = report else panic("only a pass can be refused, and this has as much to go on")

  judged = later.batches() - earlier.batches()
  is_right = subject.is_right(calls[calls.size - 1])
  expect judged is 0 | 1
  expect later.right_batches - earlier.right_batches == if is_right { judged } else { 0 }
  expect kinds(later).starts_with(kinds(earlier).filter(kind => kind != :unexplained))
}
