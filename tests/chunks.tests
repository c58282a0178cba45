// The chunk length in a promise is a limit, whether or not the tester lists it.
import batchcheck { check, Options, Outcome, Report }
import ./reports { kinds }
import ./subjects { all_rolled_back, imports, keeping }

const one_bad: List<Int> = [1, 2, 3, -1]

fn fails_whole_batch(numbers: [Int]) -> List<Outcome<Int>> {
  keeping(:all_or_nothing, numbers, all_rolled_back)
}

fn expect_spread_too_far(report: Report<Int, Int>, example_size: Size) {
  expect kinds(report) == [:neighbor_effect] and report.findings[0].symptom == :needless_failure
  expect report.findings[0].example.items.size == example_size
}

test "a failure that spreads past a long chunk is found with the default options" {
  length = each(639, 640, 1000)
  expect_spread_too_far(check(one_bad, :per_chunk(length), fails_whole_batch), length + 1)
}

test "a failure that spreads past its chunk is found whatever limits are listed" {
  options = each(Options { limits: [10] }, Options { limits: [] })
  expect_spread_too_far(check(one_bad, :per_chunk(50), fails_whole_batch, options), 51)
}

test "a failure that spreads for only one of several bad samples is found" {
  several: List<Int> = [1, 2, 3, -1, -2, -3, -4]
  fatal = each(-1, -2, -3, -4)
  report = check(
    several,
    :per_chunk(50),
    numbers => {
      if numbers.has(fatal) {
        fails_whole_batch(numbers)
      } else {
        keeping(:per_chunk(50), numbers, all_rolled_back)
      }
    },
    Options { limits: [], max_length: 51 },
  )

  expect_spread_too_far(report, 51)
}

test "chunks that are shorter than promised break the promise" {
  report =
    check(one_bad, :per_chunk(1000), numbers => keeping(:per_chunk(700), numbers, all_rolled_back))
  expect report.findings.any(finding => {
    finding.cause is :broken_promise and finding.example.items.size == 701
  })
}

test "a kept promise passes at the lengths around its chunk" {
  var lengths = Set<Int>()
  report = check(one_bad, :per_chunk(1000), numbers => {
    lengths.add(numbers.size)
    keeping(:per_chunk(1000), numbers, all_rolled_back)
  })

  expect report.is_independent()
  expect lengths.keys().sorted().last_items(7) == [999, 1000, 1001, 1999, 2000, 2001, 2500]
}

test "listing the chunk length as a limit adds no batches" {
  unlisted = check(
    one_bad,
    :per_chunk(50),
    numbers => keeping(:per_chunk(50), numbers, all_rolled_back),
    Options { limits: [10] },
  )
  listed = check(
    one_bad,
    :per_chunk(50),
    numbers => keeping(:per_chunk(50), numbers, all_rolled_back),
    Options { limits: [10, 50] },
  )

  expect unlisted.is_independent() and listed.is_independent()
  expect unlisted.batches() == listed.batches()
}

test "a function that accepts only one chunk may fail the whole batch" {
  (length, max_length) = each((1000, 1000), (1_000_000_000, 20))
  var longest = 0
  report = check(
    one_bad,
    :per_chunk(length),
    numbers => {
      longest = max(longest, numbers.size)
      fails_whole_batch(numbers)
    },
    Options { max_length },
  )

  expect report.is_independent() and longest == max_length
}

test "a promise without chunks adds no batches" {
  expect "{check(one_bad, :per_item, imports)}"
    == "0 of 498 batches went wrong (samples: 3 good, 1 bad)."
  expect check(one_bad, :all_or_nothing, fails_whole_batch).batches() == 498
  expect check(one_bad, :stops_at_first_failure, imports).batches() == 498
}
