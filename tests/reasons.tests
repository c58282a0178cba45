// Items that fail together may share a reason, but a reason mustn't move to another item.
import batchcheck { check, Outcome, Promise }
import ./faulty { must_fail }
import ./subjects { import_row, rows }

const rolled_back = Outcome<Int>.failed("rolled back")

fn is_bad(row: Int) -> Bool { row < 0 }

// Keeps the promise. Each item that fails gets the outcome that `failure_at` has for its position.
fn importing(
  promise: Promise,
  batch: [Int],
  failure_at: fn(Int) -> Outcome<Int>,
) -> List<Outcome<Int>> {
  List.filled_by(batch.size, at => {
    has_failed = is_bad(batch[at]) or must_fail(promise, batch, at, is_bad)
    if has_failed { failure_at(at) } else { import_row(batch[at]) }
  })
}

fn own_failure(row: Int) -> Outcome<Int> {
  if is_bad(row) { import_row(row) } else { rolled_back }
}

test "bad items that get each other's reasons are a permutation" {
  promise = each(Promise.all_or_nothing, :per_chunk(1), :per_chunk(3))
  report = check(rows, promise, batch => {
    var bad = batch.filter(is_bad)
    importing(promise, batch, at => {
      if is_bad(batch[at]) { import_row(bad.pop() else panic("it's listed")) } else { rolled_back }
    })
  })

  expect report.findings.any(finding => {
    finding.cause is :permutation and finding.example.items.sorted() == [-2, -1]
  })
}

test "a reason that moves to a good item is wrong for the bad one" {
  report = check([1, 2, -1], :all_or_nothing, batch => {
    importing(:all_or_nothing, batch, at => own_failure(batch[(at - 1).floor_mod(batch.size)]))
  })

  expect report.findings.any(finding => {
    finding.example.items == [1, -1] and finding.example.symptoms == [none, :wrong_reason]
  })
}

test "the first bad item's reason may be shared, but not with another chunk's lone bad item" {
  promise = each(Promise.all_or_nothing, :stops_at_first_failure, :per_chunk(1), :per_chunk(3))
  report = check(rows, promise, batch => {
    importing(promise, batch, _ => import_row(batch.first_where(is_bad) else panic("one failed")))
  })

  expect report.is_independent() == (promise is not :per_chunk(_))
  expect report.findings.all(finding => finding.symptom == :wrong_reason)
}

test "every item may give a general reason, even alone" {
  report = check(rows, :per_chunk(3), batch => importing(:per_chunk(3), batch, _ => rolled_back))
  expect report.problems() == ""
}

test "a chunk may share the reason of its last bad item" {
  report = check(rows, :per_chunk(3), batch => importing(:per_chunk(3), batch, at => {
    chunk = batch[at - at % 3..].first_items(3)
    import_row(chunk.last_where(is_bad) else panic("one failed"))
  }))

  expect report.problems() == ""
}

test "only a chunk's first bad item need give its reason, though the rest give that of a sample" {
  report = check(rows, :per_chunk(3), batch => importing(:per_chunk(3), batch, at => {
    is_first = not batch[at - at % 3..at].any(is_bad)
    if is_first and batch[at] != -1 { own_failure(batch[at]) } else { rolled_back }
  }))

  expect report.problems() == ""
}
