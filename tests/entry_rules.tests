// Holds the reports on generated functions that reply with entries to the rules in NOTES.md and
// README.md. What's right is worked out here from their words, with none of the package's code.
import batchcheck {
  BlindCheck, check, check_by_id, check_by_key, Entry, Finding, Length, Options, Outcome, Promise,
  Report, Symptom, TooFewGoodSamples, Trial,
}
import random
import ./faulty { Defects, Excuse, must_fail, Quirks, Refusal, Small, Subject }
import ./labeled { arranged, items_of, key_of, Order, under_ids }
import ./reports { kinds, summary }
import ./subjects { Refused, samples }

// A fault in the entries. Those with a position spare a reply that doesn't reach it.
type Slip =
  | drop(Small)
  | double(Small)
  | contradict(Small)
  | rename(Small)
  | swap_with_first(Small)
  | strays_past(Small)
  | stray_for_fours

type Slips = List<Slip> where it.size <= 2

// What leaving an item out stands for. Each is the solo outcome of one of the samples.
type Absence = nine | minus_seven

data Service { subject: Subject, is_by_key: Bool, slips: Slips, absence: Absence? }

fn Service.absent(self) -> Outcome<Int>? {
  match try @absence {
    :nine => :ok(9)
    :minus_seven => :failed("-7 is negative")
  }
}

fn Service.labels(self, numbers: [Int]) -> List<Text> {
  List.filled_by(numbers.size, at => if @is_by_key {
    "{numbers[at]}"
  } else {
    "{numbers.size - at}"
  })
}

// The entries, or none if the call fails as a whole.
fn Service.entries(self, numbers: [Int]) -> List<Entry<Int>>? {
  asked = if @is_by_key { Set.of(numbers).keys() } else { copy numbers }
  :outcomes(outcomes) = @subject.reply(asked) else return none
  labels = @labels(asked)
  var entries = List.filled_by(outcomes.size, at => {
    Entry { label: labels.get(at) else "surplus {at}", outcome: outcomes[at] }
  })

  for slip in @slips { apply(slip, edit entries, numbers) }
  entries.filter(entry => entry.outcome != @absent())
}

fn apply(slip: Slip, edit entries: List<Entry<Int>>, numbers: [Int]) {
  stray = Entry<Int> { label: "stray", outcome: :failed("-2 is negative") }
  match slip {
    :drop(at) => if at < entries.size { _ = entries.remove(at) }
    :double(at) => if at < entries.size { entries.push(entries[at]) }
    :contradict(at) => if at < entries.size {
      entries.push(Entry { ..stray, label: entries[at].label })
    }
    :rename(at) => if at < entries.size { entries[at].label = "0{entries[at].label}" }
    :swap_with_first(at) => if at < entries.size {
      entries.edit_two(0, at, (first, other) => swap(edit first.label, edit other.label))
    }
    :strays_past(length) => entries.grow_by(max(numbers.size - length, 0), stray)
    :stray_for_fours => if numbers.size > 1 and numbers.has(4) { entries.push(stray) }
  }
}

// The outcomes that each item has, and the labels that are no item's.
data Sorted { own: List<List<Outcome<Int>>>, strays: List<Text>, is_rejected: Bool = false }

fn Service.sorted(self, numbers: [Int]) -> Sorted {
  entries = @entries(numbers) else return Sorted {
    own: numbers.map(_ => [:failed("Refused")]),
    strays: [],
    is_rejected: true,
  }

  labels = @labels(numbers)
  own = labels.map(label => {
    var found = entries.filter(entry => entry.label == label).map(entry => entry.outcome)
    if found.is_empty() and @absent() is some(outcome) { found.push(outcome) }
    found
  })

  Sorted { own, strays: entries.map(entry => entry.label).filter(label => not labels.has(label)) }
}

fn Sorted.is_regular(self) -> Bool { @strays.is_empty() and @own.all(found => found.size == 1) }

// The outcome that the item has of its own when it's alone.
fn Service.solo(self, number: Int) -> Outcome<Int>? {
  alone = @sorted([number])
  if alone.is_regular() and not alone.is_rejected { alone.own[0][0] } else { none }
}

fn has_moved_reason(promise: Promise, solos: [Outcome<Int>?], reply: Sorted, at: Int) -> Bool {
  some(:failed(_)) = solos[at] else return false
  own = solos[at] else return false
  if reply.is_rejected or reply.own[at] == [own] { return false }

  owners = List.filled_by(solos.size, other => other).filter(other => solos[other] == own)
  if reply.own.has([own]) and owners.all(owner => reply.own[owner] is [given] and given != own) {
    return true
  }

  promise is :per_chunk(length)
    and solos[at - at % length..].first_items(length).count(solo => solo is not some(:ok(_))) == 1
    and solos.has(reply.own[at][0])
}

fn Service.symptoms(self, numbers: [Int]) -> List<Symptom?> {
  reply = @sorted(numbers)
  solos = numbers.map(number => @solo(number))
  marks = solos.map(solo => if solo is some(:ok(_)) { 1 } else { -1 })
  List.filled_by(numbers.size, at => {
    if reply.own[at].is_empty() { return some(Symptom.missing) }
    [given] = reply.own[at] else return :doubled
    is_doomed = must_fail(@subject.promise, marks, at, mark => mark < 0)
    match (marks[at] > 0, given) {
      (true, :ok(_)) if is_doomed => :partial_success
      (true, :ok(_)) if solos[at] != given => :wrong_answer
      (true, :failed(_)) if not is_doomed => :needless_failure
      (false, :ok(_)) => :lost_failure
      (false, :failed(_)) if has_moved_reason(@subject.promise, solos, reply, at) => :wrong_reason
      (false, :failed(_)) if not is_doomed and solos[at] is some(alone) and alone != given =>
        :wrong_reason
      else => if reply.strays.is_empty() { none } else { :stray }
    }
  })
}

fn Service.is_right(self, numbers: [Int]) -> Bool { @symptoms(numbers).all(found => found is none) }

fn expect_true_trial(service: Service, trial: Trial<Int, Int>) {
  expect trial.labels == service.labels(trial.items)
  expect trial.strays() == service.sorted(trial.items).strays.sorted()
  expect trial.symptoms == service.symptoms(trial.items)
}

fn expect_true_finding(service: Service, finding: Finding<Int, Int>, is_cut_short: Bool = false) {
  items = finding.example.items
  reply = service.sorted(items)
  expect_true_trial(service, finding.example)
  expect not service.is_right(items)

  match finding.cause {
    :permutation => {
      solos = items.filter_map(item => service.solo(item))
      expect reply.is_regular()
      expect reply.own.map(found => "{found[0]}").sorted() == solos.map(solo => "{solo}").sorted()
    }
    :shift(shift) => {
      expect reply.is_regular()
      expect reply.own[shift.from + shift.places][0] == service.solo(items[shift.from])
    }
    :neighbor_effect(blame) => {
      var replaced = copy items
      replaced[blame.neighbor] = blame.restored.items[blame.neighbor]
      expect blame.restored.items == replaced
      expect_true_trial(service, blame.restored)
      expect service.symptoms(items)[blame.victim] is not none
      expect service.symptoms(replaced)[blame.victim] is none
    }
    :size_effect(effect) => for filler in samples.filter(
      sample => service.solo(sample) is some(:ok(_))
    ) {
      var others = List.filled(items.size, filler)
      others[effect.victim] = items[effect.victim]
      expect service.symptoms(others)[effect.victim] is not none

      for neighbor in 0..items.size {
        if neighbor == effect.victim or items.size > 8 { continue }
        var replaced = copy items
        replaced[neighbor] = filler
        expect service.symptoms(replaced)[effect.victim] is not none
      }
    }
    :broken_promise =>
      expect service.symptoms(items).all(found => found is none | some(:partial_success))
    :miscount => expect items.size == 1 and not reply.is_regular()
    :unrepeatable => panic("this function is repeatable")
    :unexplained => expect is_cut_short
  }
}

const brief = Options { max_length: 10, repeats: 1 }

// Checks the service, and lists the batches that it's given.
fn Service.checked(
  self,
  edit calls: List<List<Int>>,
  order: Order = :as_sent,
  max_calls: Length? = none,
) -> Report<Int, Int> {
  options = Options { ..brief, max_calls }
  var rng = random.new(0)
  if @is_by_key {
    return check_by_key(samples, @subject.promise, key_of, numbers => {
      calls.push(copy numbers)
      arranged(@entries(numbers) else fail Refused {}, order, edit rng)
    }, options, absent: @absent())
  }

  check_by_id(samples, @subject.promise, sent => {
    numbers = items_of(sent)
    calls.push(numbers)
    expect sent.map(each => each.id) == @labels(numbers)
    arranged(@entries(numbers) else fail Refused {}, order, edit rng)
  }, options, absent: @absent())
}

fn expect_true_report(service: Service) {
  var calls = List<List<Int>>()
  good = samples.count(sample => service.solo(sample) is some(:ok(_)))
  miscounted = samples.filter(sample => not service.sorted([sample]).is_regular())
  report = service.checked(edit calls) catch TooFewGoodSamples(_) {
    expect good < 2 and miscounted.is_empty()
    return
  }

  submitted = Set.of(calls)
  expect report.is_independent() == submitted.all(batch => service.is_right(batch))
  expect report.good_samples == good and kinds(report).has(:miscount) != miscounted.is_empty()
  for sample in samples {
    alone = service.sorted([sample])
    is_left_out = good < 2 or alone.own[0].size > 1 or not alone.strays.is_empty()
    expect submitted.any(batch => batch.size > 1 and batch.has(sample)) != is_left_out
  }

  for finding in report.findings {
    expect submitted.has(finding.example.items)
    expect_true_finding(service, finding)
  }

  expect "{service.checked(edit calls, :shuffled)}" == "{report}"
}

test "by id, every finding is true, every wrong reply leads to one, and order doesn't matter" (
  promise: Promise,
  defects: Defects,
  refusal: Refusal?,
  quirks: Quirks,
  slips: Slips,
  absence: Absence?,
) {
  subject = Subject { promise, defects, refusal, quirks }
  expect_true_report(Service { subject, is_by_key: false, slips, absence })
}

test "the rules hold by key" (
  is_atomic: Bool,
  defects: Defects,
  excuse: Excuse,
  refusal: Refusal?,
  quirks: Quirks,
  slips: Slips,
  absence: Absence?,
) {
  promise: Promise = if is_atomic { :all_or_nothing } else { :per_item }
  subject = Subject { promise, defects, excuse, refusal, quirks }
  expect_true_report(Service { subject, is_by_key: true, slips, absence })
}

test "the rules hold where reasons are shared or moved, and entries slip" (
  excuse: Excuse,
  chunk: Small,
  slips: Slips,
) {
  for promise in [Promise.stops_at_first_failure, :per_chunk(chunk), :all_or_nothing] {
    subject = Subject { promise, defects: [], excuse }
    expect_true_report(Service { subject, is_by_key: false, slips, absence: none })
  }
}

// The subject's outcomes, cut or padded to one for each item.
fn one_each(subject: Subject, numbers: [Int]) -> List<Outcome<Int>> {
  outcomes = subject.run(numbers)
  List.filled_by(numbers.size, at => outcomes.get(at) else :ok(0))
}

test "with one entry for each id, a function gets the findings that it would by position" (
  subject: Subject,
) {
  by_position = summary(
    check(
      samples,
      subject.promise,
      numbers => one_each(subject, numbers),
      brief,
      is_close: (answer, alone) => subject.is_close(answer, alone),
    )
  ) catch refusal {
    ["{refusal}"]
  }

  by_id = summary(
    check_by_id(
      samples,
      subject.promise,
      sent => {
        under_ids(sent, one_each(subject, items_of(sent))).reversed()
      },
      brief,
      is_close: (answer, alone) => subject.is_close(answer, alone),
    )
  ) catch refusal {
    ["{refusal}"]
  }

  expect by_id == by_position
}

test "by id and by key, a cap stops a check just where it has to, and hides no wrong reply" (
  is_by_key: Bool,
  is_atomic: Bool,
  defects: Defects,
  slips: Slips,
  absence: Absence?,
  place: u16,
) {
  promise: Promise = if is_atomic { :all_or_nothing } else { :per_item }
  service = Service { subject: Subject { promise, defects }, is_by_key, slips, absence }
  var needed = List<List<Int>>()
  whole = service.checked(edit needed)

  // The first 10 calls are of the samples alone.
  for cap in [11 + Int(place) % needed.size, needed.size - 1, needed.size] {
    var calls = List<List<Int>>()
    report = service.checked(edit calls, max_calls: cap) catch BlindCheck(why) {
      expect why == :too_few_calls and cap < 11 + 2 * whole.bad_samples
      expect calls == needed.first_items(cap) and calls.all(batch => service.is_right(batch))
      continue
    }

    expect calls == needed.first_items(cap) and report.is_cut_short() == (cap < needed.size)
    expect report.is_cut_short() or report == whole
    expect report.is_independent() == calls.all(batch => service.is_right(batch))
    for finding in report.findings { expect_true_finding(service, finding, report.is_cut_short()) }
  }
}
