import ./entries { Entry }
import ./outcome { Outcome }

// Judges a reply to five items, of which the fourth is bad.
fn judged(promise: Promise, take outcomes: List<Outcome<Int>>) -> List<Symptom?> {
  solos: List<Solo<Int>> = [:ok(1), :ok(2), :ok(3), :failed("bad"), :ok(5)]
  symptoms(promise, solos, :outcomes(outcomes))
}

test "each promise accepts its own spread of a failure, and none of the others" {
  skipped: Outcome<Int> = :failed("skipped")
  kept: List<(Promise, List<Outcome<Int>>)> = [
    (:per_item, [:ok(1), :ok(2), :ok(3), :failed("bad"), :ok(5)]),
    (:stops_at_first_failure, [:ok(1), :ok(2), :ok(3), :failed("bad"), skipped]),
    (:per_chunk(2), [:ok(1), :ok(2), skipped, :failed("bad"), :ok(5)]),
    (:all_or_nothing, [skipped, skipped, skipped, skipped, skipped]),
  ]

  for (promised, _) in kept {
    for (actual, outcomes) in kept {
      expect judged(promised, outcomes).all(symptom => symptom is none) == (promised == actual)
    }
  }
}

test "each way of being wrong has its symptom" {
  expect judged(:per_item, [:ok(1), :ok(9), :failed("bad"), :ok(4), :ok(5)])
    == [none, :wrong_answer, :needless_failure, :lost_failure, none]
  expect judged(:stops_at_first_failure, [:ok(1), :ok(2), :ok(3), :failed("other"), :ok(5)])
    == [none, none, none, :wrong_reason, :partial_success]
}

test "a missing or a surplus outcome is wrong even where every item has to fail" {
  failures = List.filled(each(0, 4, 6), Outcome<Int>.failed("bad"))
  expect judged(:all_or_nothing, failures) == List.filled(5, some(Symptom.miscounted))
}

test "a rejected call is a failure of every item" {
  solos: List<Solo<Int>> = [:ok(1), :rejected("item 0 is bad")]
  expect symptoms(:all_or_nothing, solos, :rejected("item 1 is bad")) == [none, none]
  expect symptoms(:per_item, solos, :rejected("item 1 is bad")) == [:needless_failure, none]
  expect symptoms(:all_or_nothing, solos[..1], :rejected("too long")) == [:needless_failure]
}

// The items that are wrong when all of them fail. Each letter is a reason. Alone, a dot is a good
// item, and ! is one whose call fails as a whole.
fn wrong_at(promise: Promise, alone: Str, together: Str) -> List<Int> {
  solos = alone.char_list().map(letter => match letter {
    '.' => Solo<Int>.ok(0)
    '!' => :rejected("!")
    else => :failed("{letter}")
  })

  outcomes = together.char_list().map(letter => Outcome<Int>.failed("{letter}"))
  found = symptoms(promise, solos, :outcomes(outcomes))
  expect found.all(symptom => symptom is none | some(:wrong_reason))
  List.filled_by(found.size, at => Int(at)).filter(at => found[at] is not none)
}

test wrong_at {
  :all_or_nothing, "ab", "ba"           => [0, 1]
  :all_or_nothing, "ab", "aa"           => []
  :all_or_nothing, ".a", "ax"           => [1]
  :all_or_nothing, "aab", "axa"         => []  // One item that has the reason still gives it.
  :all_or_nothing, "!!", "ba"           => []
  :all_or_nothing, "!a", "a!"           => [1]
  :stops_at_first_failure, "abc", "acb" => [1, 2]
  :stops_at_first_failure, "abc", "aaa" => []
  :per_chunk(2), "a..b", "aaaa"         => [3]
  :per_chunk(2), "a.b", "aaa"           => [2]
  :per_chunk(2), "a.bb", "aaaa"         => []
  :per_chunk(2), "a.!b", "aaaa"         => []
  :per_chunk(2), "a..b", "aaab"         => []  // A good item may give any reason.
  :per_chunk(2), "!..b", "!!!!"         => []
}

test "a call that fails as a whole may give any bad item's reason where each has to fail" {
  solos: List<Solo<Int>> = [:failed("a"), :failed("b")]
  expect symptoms(:per_chunk(1), solos, :rejected("a")) == [none, none]
}

// Judges entries for four items that are labeled a to d, of which b and c are bad in the same way.
fn judged_entries(promise: Promise, replied: [(Str, Outcome<Int>)]) -> List<Symptom?> {
  solos: List<Solo<Int>> = [:ok(1), :failed("bad"), :failed("bad"), :ok(4)]
  given = replied.map(((label, outcome)) => Entry { label, outcome })
  symptoms(promise, solos, entries.line_up(["a", "b", "c", "d"], given))
}

const bad: Outcome<Int> = :failed("bad")
const undone: Outcome<Int> = :failed("rolled back")

test "beside a missing or a doubled item, the others are judged on their own entries" {
  expect judged_entries(:per_item, [("d", :ok(9)), ("b", bad), ("a", :ok(1)), ("b", bad)])
    == [none, :doubled, :missing, :wrong_answer]
}

test "a stray is the symptom of the items that would otherwise be right" {
  expect judged_entries(:per_item, [("a", :ok(1)), ("b", bad), ("e", bad), ("d", bad)])
    == [:stray, :stray, :missing, :needless_failure]
}

test "a bad item's failure spreads even if it's missing" {
  expect judged_entries(:all_or_nothing, [("a", undone), ("d", :ok(4))])
    == [none, :missing, :missing, :partial_success]
}

test "a reason can be moved beside a missing item" {
  expect judged_entries(:all_or_nothing, [("a", bad), ("b", undone), ("c", undone)])
    == [none, :wrong_reason, :wrong_reason, :missing]
}

test "losing or doubling the entry that kept a reason doesn't make it a moved one" {
  others: List<(Str, Outcome<Int>)> = [("a", bad), ("c", undone), ("d", undone)]
  expect judged_entries(:all_or_nothing, others) == [none, :missing, none, none]
  expect judged_entries(:all_or_nothing, others + [("b", bad), ("b", bad)])
    == [none, :doubled, none, none]
}
