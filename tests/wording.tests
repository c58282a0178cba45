import batchcheck { check, Options, Outcome, TooFewGoodSamples, UnstableSample }
import ./reports { only_finding }
import ./subjects { imports, quick, Refused, rows, samples, squares }

// The text of the last finding, without the first line, which has a count.
fn explained(run: fn([Int]) -> List<Outcome<Int>> fails Refused) -> Text {
  text = "{check(samples, :per_item, run, quick)}"
  finding = text.split_text("\n\n").last() else panic("a split has a part")
  finding.lines()[1..].join("\n")
}

test "a shift says how far, and shows the missing outcome" {
  expect explained(numbers => squares(numbers.filter(number => number >= 0))) == """
    From item 1 on, the outcomes come 1 place early.
      #  item  alone         in this batch
      0  -7    (no outcome)  9
      1  3     9             (no outcome)
    """
}

test "a neighbor effect names the replacement that cures it" {
  text = explained(numbers => {
    if numbers.any(number => number < 0) { fail Refused {} }
    squares(numbers)
  })

  expect text == """
    Item 0 comes out right if item 1 is replaced by 1.
      #  item  alone                 in this batch
      0  3     9                     call failed: Refused
      1  -7    call failed: Refused  call failed: Refused
    """
}

test "a long example shows only the rows that matter" {
  text = explained(numbers => squares(if numbers.size > 15 { numbers + [0] } else { copy numbers }))
  expect text == """
    In a batch of 16, replacing items didn't put the reply right.
      #    item       alone  in this batch
      0    3          9      9
      ...
      15   3          9      9
      16   (no item)         0
    """
}

test "a size effect in a long batch names its victim" {
  text = explained(numbers => {
    var outcomes = squares(numbers)
    if numbers.size > 15 and numbers[8] > 0 { outcomes[8] = :ok(0) }
    outcomes
  })

  expect text == """
    In a batch of 16, item 8 stayed wrong when its neighbors were replaced.
      #    item  alone  in this batch
      0    3     9      9
      ...
      8    4     16     0
      ...
      15   3     9      9
    """
}

test "a miscount has no one victim" {
  text = explained(numbers => squares(if numbers == [3, 3] { numbers[..1] } else { numbers }))
  expect text.starts_with("The count comes out right if item 1 is replaced by 1.")
}

test "surplus outcomes for a lone item are counted" {
  text = explained(numbers => squares(if numbers == [4] { [4, 4] } else { copy numbers }))
  expect text == """
    That happens even when the item is alone.
      #  item       alone         in this batch
      0  4          (2 outcomes)  16
      1  (no item)                16
    """
}

test "a fault that comes once isn't put down to any item" {
  var has_failed = false
  text = explained(numbers => {
    if numbers.size == 2 and not replace(edit has_failed, true) { fail Refused {} }
    squares(numbers)
  })

  expect text.starts_with("The function doesn't always treat the same batch in the same way.")
}

test "a refused check says why" {
  expect "{TooFewGoodSamples { found: 1 }}" == "at least 2 samples have to succeed alone, and 1 did"
  expect "{UnstableSample { index: 3 }}"
    == "sample 3 doesn't get the same result each time that it's alone"
}

test "only a report with findings has problems to show" {
  expect check(samples, :per_item, squares, quick).problems() == ""

  report = check(samples, :per_item, numbers => squares(numbers.sorted()), quick)
  expect report.problems() == "{report}" and report.problems().contains("Permutation")
}

test "a pass says so if it didn't test the promise" {
  report = check([1, 2], :all_or_nothing, squares, quick)
  expect "{report}" == """
    0 of {report.batches()} batches went wrong (samples: 2 good, 0 bad).
    No sample fails alone, so the promise wasn't tested.
    """
}

test "answers that can't be interpolated can still be checked and described" {
  report =
    check([1, 2], :per_item, ids => ids.sorted().map(id => Outcome.ok([5, 1].find(id))), quick)
  text = report.describe(id => "id {id}", row => row.map(at => "row {at}") else "absent")
  expect text.ends_with("0  id 2  absent  row 1\n  1  id 1  row 1   absent")
}

test "padding in a reason can be seen" {
  words: List<Text> = ["ox", "heron", "7"]
  report = check(words, :per_item, batch => {
    longest = batch.max_by(word => word.size) else return []
    batch.map(word => {
      if word == "7" {
        :failed("not a word: {word.pad_end(longest.size)}")
      } else {
        Outcome.ok(word.size)
      }
    })
  })

  expect report.problems().ends_with("""
      #  item  alone                  in this batch
      0  "ox"  2                      2
      1  "7"   failed: not a word: 7  failed: "not a word: 7 "
    """)
}

data Failure { reason: Text }

Failure is Shown {
  fn text(self) -> Text { @reason }
}

test "a reason is quoted like an item exactly when its ends couldn't be seen, wherever it's shown" {
  edges: List<Text> = ["", " ", "\t", "\n", "\u{a0}", "\u{3000}"]
  (lead, middle, trail) = (edges[each(0..6)], each("", "x", "x y"), edges[each(0..6)])
  reason = "{lead}{middle}{trail}"
  is_plain = middle != "" and lead == "" and trail == ""
  shown: Text = if is_plain { reason } else { "{[reason]}".trim_prefix("[").trim_suffix("]") }

  // The bad sample spoils its neighbor, so the reason is shown once alone and twice in the batch.
  fails_as_whole = each(false, true)
  text = check(
    [1, 2, -1],
    :per_item,
    numbers => {
      if not numbers.has(-1) { return squares(numbers) }
      if fails_as_whole { fail Failure { reason } }
      numbers.map(_ => Outcome<Int>.failed(reason))
    },
    Options { max_length: 2 },
  ).problems()

  cell = if fails_as_whole { "call failed: {shown}" } else { "failed: {shown}" }
  expect text.count(cell) == 3 and text.ends_with(cell)
}

test "a broken promise says that the failure didn't spread" {
  report = check(rows, :all_or_nothing, imports)
  found = only_finding(report)
  expect found.cause is :broken_promise and found.example.items == [1, -1]
  expect found.batches == 262 and report.batches() == 546
  expect report.problems().lines().has("The failure didn't spread as far as the promise says.")
}

test "a size effect says so if the neighbors changed the outcome" {
  report = check([1, 2, 3], :per_item, batch => {
    List.filled_by(batch.size, at => Outcome.ok(batch[at] * batch[at] + 1 + batch[..at].sum()))
  })

  found = only_finding(report)
  expect found.cause is :size_effect(_) and found.example.items == [1, 2]
  expect report.problems()
    .lines()
    .has(
      "In a batch of 2, item 1 stayed wrong when its neighbors were replaced, though they did change "
        + "its outcome."
    )
}

test "a late shift says how far, and shows the outcomes that have no item" {
  report = check([1, 2, 3], :per_item, batch => {
    List.filled(if batch.size >= 2 { 2 } else { 0 }, Outcome.ok(0)) + imports(batch)
  })

  found = only_finding(report)
  expect found.cause is :shift(_) and found.example.items == [1, 2]
  expect report.problems().ends_with("""
    From item 0 on, the outcomes come 2 places late.
      #  item       alone  in this batch
      0  1          2      0
      1  2          5      0
      2  (no item)         2
      3  (no item)         5
    """)
}
