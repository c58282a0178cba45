// A check that could have seen no mix-up is refused, and doesn't pass.
import batchcheck { check, Length, Options, Outcome, TooFewGoodSamples, UnstableSample }
import ./faulty { Small, Tolerance }
import ./reports { kinds }
import ./subjects { import_row, imports, rows }

const no_batch = "max_length is 1, so no batch could be tried. Set it to 2 or more"

const samples_alike = "no sample fails alone and all their answers are equal or close, so a "
  + "mix-up couldn't be seen. Add a sample with a different answer, or a bad one"

fn sorts(batch: [Int]) -> List<Outcome<Int>> { imports(batch.sorted()) }

fn validates(batch: [Int]) -> List<Outcome<Int>> {
  batch.map(row => if row < 0 { import_row(row) } else { :ok(0) })
}

// "passed", "failed", or the text of the refusal.
fn verdict<Item: Owned + Copy, Answer: Owned + Copy + Equal>(
  samples: [Item],
  run: fn([Item]) -> List<Outcome<Answer>>,
  options: Options = Options {},
  is_close: fn(Answer, Answer) -> Bool = batchcheck.is_exact,
) -> Text {
  report = check(samples, :per_item, run, options, is_close: is_close) catch refusal {
    return "{refusal}"
  }

  if report.is_independent() { "passed" } else { "failed" }
}

test "samples with the same answer are refused" {
  expect verdict([3, 3], imports) == samples_alike
  expect verdict([3, 3], sorts) == samples_alike
}

test "samples whose answers are close are refused" {
  expect verdict(
    [1.0, 1.0005],
    numbers => numbers.map(number => Outcome.ok(number)),
    is_close: (answer, alone) => (answer - alone).abs() < 0.001,
  ) == samples_alike
}

test "a validator passes once it has a bad sample" {
  expect verdict([1, 2, 3], validates) == samples_alike
  expect verdict([1, 2, 3, -1], validates) == "passed"
}

test "findings are returned though the samples are alike" {
  expect verdict([1, 2, 3], batch => {
    validates(if batch.size > 8 { batch[..batch.size - 1] } else { batch })
  }) == "failed"
}

test "a max_length of 1 is refused, and one of 2 is enough" {
  expect verdict(rows, sorts, Options { max_length: 1 }) == no_batch
  expect verdict([3, 3], sorts, Options { max_length: 1 }) == no_batch
  expect kinds(check(rows, :per_item, sorts, Options { max_length: 2 })) == [:permutation]
}

test "findings are returned though max_length is 1" {
  report = check(rows, :per_item, batch => imports(batch.filter(row => row > 0)), Options {
    max_length: 1,
  })

  expect kinds(report) == [:miscount]
}

test "a check with fewer than two good samples is refused" {
  expect check(rows[..0], :per_item, imports) fails TooFewGoodSamples { found: 0 }
  expect check([-1, -2], :per_item, imports) fails TooFewGoodSamples { found: 0 }
  expect check([-1, 2], :per_item, imports) fails TooFewGoodSamples { found: 1 }
}

test "the other refusals come first" {
  alone = Options { max_length: 1 }
  expect check([1, -1], :per_item, sorts, alone) fails TooFewGoodSamples { found: 1 }

  var calls = 0
  expect check([3, 3], :per_item, batch => {
    calls += 1
    imports(batch.map(_ => calls))
  }, alone) fails UnstableSample { .. }
}

type GoodRows = List<Small> where 2 <= it.size <= 4
type Longest = Length where it <= 3

fn echoes(batch: [Int]) -> List<Outcome<Int>> {
  batch.map(row => if row < 0 { import_row(row) } else { :ok(row) })
}

test "a correct function passes exactly where one that reverses its reply would be caught" (
  good: GoodRows,
  has_bad: Bool,
  tolerance: Tolerance,
  longest: Longest,
) {
  var samples = good.map(Int)
  if has_bad { samples.push(-1) }

  [correct, reversed] = [false, true].map(
    is_reversed => verdict(
      samples,
      batch => if is_reversed { echoes(batch).reversed() } else { echoes(batch) },
      Options { max_length: Length(longest), repeats: 1 },
      (answer, alone) => alone - tolerance.below <= answer <= alone + tolerance.above,
    )
  ) else panic("there are two")

  refusal = if longest == 1 { no_batch } else { samples_alike }
  expect correct == if reversed == "failed" { "passed" } else { refusal }
  expect reversed == "failed" or reversed == refusal
}
