// Batch functions with generated faults.
import batchcheck { Outcome, Promise, Reply }
import ./subjects { Refused, samples, square, squares }

pub type Small = Int where 1 <= it <= 9

pub type Defect =
  | reverse_past(Small)
  | rotate
  | cut_at(Small)
  | pad_to(Small)
  | repeat_first
  | lag
  | merge_repeats
  | drop_failures
  | spread_failures
  | hide_failures
  | upset_by_fours(Small)
  | garble_item(Small)

pub type Defects = List<Defect> where it.size <= 3

// When the call fails as a whole.
pub type Refusal = past(Small) | at_length(Small) | any_bad_item | duplicates | fours(Small)

// The reason that an item gives when the promise fails it.
pub type Excuse = skipped | own_if_bad | of_first_bad | of_last_bad | of_next_item

// How one sample is treated when it's alone, as by a shortcut for a batch of one.
pub type Oddity = other_answer | other_failure | refused | dropped | doubled
pub type SampleIndex = Size where it < 5
pub data Quirk { sample: SampleIndex, oddity: Oddity }
pub type Quirks = List<Quirk> where it.size <= 3

// How far an answer may be from a solo answer. The samples' answers are 1, 9 and 16, so a wide one
// has an answer close to several, and 9 close to two that aren't close to each other.
pub data Tolerance { below: Margin = 0, above: Margin = 0 }
pub type Margin = Int where 0 <= it <= 9

pub data Subject {
  promise: Promise,
  defects: Defects,
  excuse: Excuse = :skipped,
  refusal: Refusal? = none,
  is_faulty_alone: Bool = false,  // Whether the defects and the refusal reach a batch of one.
  quirks: Quirks = [],
  drift: Margin = 0,  // In a batch, each answer is off by up to this much.
  tolerance: Tolerance = Tolerance {},
}

pub fn Subject.is_close(self, answer: Int, alone: Int) -> Bool {
  alone - @tolerance.below <= answer <= alone + @tolerance.above
}

pub fn must_fail(promise: Promise, numbers: [Int], at: Int, is_bad: fn(Int) -> Bool) -> Bool {
  scope = match promise {
    :per_item => numbers[..0]
    :stops_at_first_failure => numbers[..at]
    :per_chunk(length) => numbers[at - at % length..].first_items(length)
    :all_or_nothing => numbers
  }

  scope.any(is_bad)
}

pub fn Subject.run(self, numbers: [Int]) -> List<Outcome<Int>> {
  :outcomes(outcomes) = @reply(numbers) else fail Refused {}
  outcomes
}

pub fn Subject.reply(self, numbers: [Int]) -> Reply<Int> {
  if numbers is [number] {
    if @quirks.first_where(quirk => samples[quirk.sample] == number) is some(quirk) {
      return odd_reply(quirk.oddity, number)
    }

    if not @is_faulty_alone { return :outcomes([square(number)]) }
  }

  if @refusal is some(refusal) and is_refused(refusal, numbers) { return :rejected("Refused") }

  var outcomes = squares(numbers)
  for at in 0..numbers.size {
    if outcomes[at] is :ok(answer) { outcomes[at] = :ok(answer + @error(numbers.size, at)) }
    if must_fail(@promise, numbers, at, number => number < 0) {
      outcomes[at] = excused(@excuse, numbers, at)
    }
  }

  for defect in @defects { outcomes = damaged(outcomes, defect, numbers) }
  :outcomes(outcomes)
}

fn Subject.error(self, length: Size, at: Size) -> Int {
  (length * 3 + at * 7) % (2 * @drift + 1) - @drift
}

fn excused(excuse: Excuse, numbers: [Int], at: Size) -> Outcome<Int> {
  source: Int? = match excuse {
    :skipped => none
    :own_if_bad => numbers[at]
    :of_first_bad => numbers.first_where(number => number < 0)
    :of_last_bad => numbers.last_where(number => number < 0)
    :of_next_item => numbers[(at + 1) % numbers.size]
  }

  if source is some(number) and number < 0 { square(number) } else { :failed("skipped") }
}

fn odd_reply(oddity: Oddity, number: Int) -> Reply<Int> {
  match oddity {
    :other_answer => :outcomes([:ok(number)])
    :other_failure => :outcomes([:failed("alone")])
    :refused => :rejected("Refused")
    :dropped => :outcomes([])
    :doubled => :outcomes(squares([number, number]))
  }
}

fn is_refused(refusal: Refusal, numbers: [Int]) -> Bool {
  match refusal {
    :past(length) => numbers.size > length
    :at_length(length) => numbers.size == length
    :any_bad_item => numbers.any(number => number < 0)
    :duplicates => Set.of(numbers).size < numbers.size
    :fours(needed) => numbers.count(number => number == 4) >= needed
  }
}

fn damaged(outcomes: [Outcome<Int>], defect: Defect, numbers: [Int]) -> List<Outcome<Int>> {
  var changed = copy outcomes
  match defect {
    :reverse_past(length) => if changed.size > length { changed.reverse() }
    :rotate => if changed.pop() is some(last) { changed.insert(0, last) }
    :cut_at(length) => changed.truncate(length)
    :pad_to(step) => changed.grow_to(changed.size.round_up(step), :ok(0))
    :repeat_first => changed = outcomes.first_items(1) + outcomes
    :lag => for at in 1..changed.size { changed[at] = outcomes[at - 1] }
    :merge_repeats => changed.dedup()
    :drop_failures => changed.retain(outcome => outcome is :ok(_))
    :spread_failures => if numbers.has(-7) { changed = changed.map(_ => square(-7)) }
    :hide_failures => changed = squares(numbers.map(number => number.abs()))
    :upset_by_fours(needed) => if numbers.count(number => number == 4) >= needed {
      changed = changed.map(_ => square(4))
    }
    :garble_item(at) => if at < changed.size { changed[at] = :ok(-1) }
  }

  changed
}
