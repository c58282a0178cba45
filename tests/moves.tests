// Functions whose answers are right, but are put in the wrong places in a long batch.
import batchcheck { BlindCheck, check, Options, Outcome, Report }
import ./faulty { Margin, Small }
import ./reports { kinds, summary }

type Reorder = reverse | rotate | swap_chunks
type Move = reorder(Reorder) | lose(Small) | add_stray(Small) | lag

fn moved(answers: [Int], move: Move, limit: Small) -> List<Outcome<Int>> {
  var changed = copy answers
  if answers.size > limit {
    match move {
      :reorder(:reverse) => changed.reverse()
      :reorder(:rotate) => changed = answers[1..] + answers[..1]
      :reorder(:swap_chunks) => changed = answers[limit..] + answers[..limit]
      :lose(place) => _ = changed.remove(min(place - 1, limit))
      :add_stray(place) => changed.insert(min(place - 1, limit), -100)
      :lag => changed = [-100] + answers[..answers.size - 1]
    }
  }

  changed.map(answer => Outcome.ok(answer))
}

fn checked(
  answers: [Int],
  move: Move,
  limit: Small,
  margin: Margin,
  seed: Int,
) -> Report<Int, Int> {
  check(
    answers,
    :per_item,
    items => moved(items, move, limit),
    Options { limits: [limit], repeats: 1, seed },
    is_close: (answer, alone) => (answer - alone).abs() <= margin,
  )
}

type Answer = Int where 0 <= it <= 20
type Answers = List<Answer> where 2 <= it.size <= 6

test "answers that only change places are a permutation, whatever the tolerance" (
  answers: Answers,
  reorder: Reorder,
  limit: Small,
  margin: Margin,
  seed: Int,
) {
  are_alike = answers.all(one => answers.all(other => one - other <= margin))
  report = checked(answers.map(Int), :reorder(reorder), limit, margin, seed) catch BlindCheck(why) {
    expect are_alike and why == :samples_alike
    return
  }

  expect not are_alike
  expect kinds(report).all(kind => kind == :permutation)
}

fn findings_on(answers: [Int], move: Move, limit: Small, margin: Margin, seed: Int) -> List<Text> {
  report = checked(answers, move, limit, margin, seed) catch BlindCheck(why) { return ["{why}"] }
  summary(report, has_examples: false)
}

test "answers that differ only by rounding get the findings that equal ones do" (
  answers: Answers,
  move: Move,
  limit: Small,
  seed: Int,
) {
  exact = answers.map(answer => answer / 7 * 100)
  rounded = answers.map(answer => answer / 7 * 100 + answer % 7)
  expect findings_on(rounded, move, limit, 6, seed) == findings_on(exact, move, limit, 0, seed)
}
