// Items that fail together may share a reason, but a reason mustn't move to another item.
import batchcheck { check, Length, Options, Outcome, Promise }
import random
import ./faulty { Small }
import ./subjects { all_rolled_back, import_row, is_bad, keeping, own_failures, rolled_back, rows }

// Each row of the group fails as this bad one does alone.
fn all_like(bad: Int?, group: [Int]) -> List<Outcome<Int>> {
  List.filled(group.size, import_row(bad else panic("a row is bad")))
}

test "bad items that get each other's reasons are a permutation" {
  promise = each(Promise.all_or_nothing, :per_chunk(1), :per_chunk(3))
  report = check(rows, promise, batch => {
    var bad = batch.filter(is_bad)
    keeping(promise, batch, group => group.map(row => {
      if is_bad(row) { import_row(bad.pop() else panic("it's listed")) } else { rolled_back }
    }))
  })

  expect report.findings.any(finding => {
    finding.cause is :permutation and finding.example.items.sorted() == [-2, -1]
  })
}

test "a reason that moves to a good item is wrong for the bad one" {
  report = check([1, 2, -1], :all_or_nothing, batch => {
    keeping(
      :all_or_nothing,
      batch,
      group => own_failures(group.last_items(1) + group[..group.size - 1]),
    )
  })

  expect report.findings.any(finding => {
    finding.example.items == [1, -1] and finding.example.symptoms == [none, :wrong_reason]
  })
}

test "the first bad item's reason may be shared, but not with another chunk's lone bad item" {
  promise = each(Promise.all_or_nothing, :stops_at_first_failure, :per_chunk(1), :per_chunk(3))
  report = check(rows, promise, batch => {
    keeping(promise, batch, group => all_like(batch.first_where(is_bad), group))
  })

  expect report.is_independent() == (promise is not :per_chunk(_))
  expect report.findings.all(finding => finding.symptom == :wrong_reason)
}

test "a reason that's taken from another chunk is found though chunks are long" {
  length = each(50, 100, 1000)
  report = check(rows, :per_chunk(length), batch => {
    keeping(:per_chunk(length), batch, chunk => all_like(batch.first_where(is_bad), chunk))
  })

  expect report.findings.any(finding => {
    finding.symptom == :wrong_reason and finding.example.items.size == length + 1
  })
}

test "every item may give a general reason, even alone" {
  report = check(rows, :per_chunk(3), batch => keeping(:per_chunk(3), batch, all_rolled_back))
  expect report.problems() == ""
}

test "a chunk may share the reason of its last bad item" {
  report = check(rows, :per_chunk(3), batch => {
    keeping(:per_chunk(3), batch, chunk => all_like(chunk.last_where(is_bad), chunk))
  })

  expect report.problems() == ""
}

test "only a chunk's first bad item need give its reason, though the rest give that of a sample" {
  report = check(rows, :per_chunk(3), batch => keeping(:per_chunk(3), batch, chunk => {
    first_bad = chunk.find_where(is_bad)
    List.filled_by(chunk.size, at => {
      if at == first_bad and chunk[at] != -1 { import_row(chunk[at]) } else { rolled_back }
    })
  }))

  expect report.problems() == ""
}

type Sharing = own_reasons | that_of_one_bad_item | general_reason

// The outcomes of items that all have to fail, of which at least one is bad.
fn failed_together(group: [Int], edit rng: random.Rng) -> List<Outcome<Int>> {
  sharing = Sharing.all[rng.below(Sharing.all.size)]
  bad = group.filter(is_bad)
  chosen = bad[rng.below(bad.size)]
  match sharing {
    :own_reasons => own_failures(group)
    :that_of_one_bad_item => all_like(chosen, group)
    :general_reason => all_rolled_back(group)
  }
}

test "a kept promise passes however each group of items that fail together shares its reasons" (
  chunk: Small?,
  seed: Int,
) {
  var rng = random.new(seed)
  promise: Promise = if chunk is some(length) { :per_chunk(length) } else { :all_or_nothing }
  report = check(
    rows + [-3],
    promise,
    batch => {
      if batch is [row] { return [import_row(row)] }
      keeping(promise, batch, group => failed_together(group, edit rng))
    },
    Options { limits: [8], seed },
  )

  expect report.problems() == ""
}

type Chunk = Int where 1 <= it <= 60
type BadRows = Int where 1 <= it <= 6

// Where a failed chunk gets its reason, in a function that keeps only one for the whole batch.
type Source = first_bad_item | last_bad_item | lowest_row

test "one reason for every chunk passes only if no allowed batch could show it" (
  source: Source,
  chunk: Chunk,
  bad_rows: BadRows,
  neighbors: Chunk?,  // The most that an item may have, if there's a limit.
  seed: Int,
) {
  report = check(
    [1, 2, 3] + List.filled_by(bad_rows, at => -1 - at),
    :per_chunk(chunk),
    batch => {
      bad = batch.filter(is_bad)
      chosen = match source {
        :first_bad_item => bad.first()
        :last_bad_item => bad.last()
        :lowest_row => bad.min()
      }

      keeping(:per_chunk(chunk), batch, group => all_like(chosen, group))
    },
    Options { limits: [], max_length: neighbors.map(most => Length(most + 1)), repeats: 1, seed },
  )

  has_second_chunk = chunk <= (neighbors else chunk)
  expect report.is_independent() == (bad_rows == 1 or not has_second_chunk)
}
