// Functions that answer by leaving an item out.
import batchcheck { BlindCheck, check_by_id, check_by_key, Entry, Identified, Outcome }
import ./labeled { by_id, by_key, for_each_copy, key_of }
import ./reports { kinds, only_finding }
import ./subjects { quick, rows }

const not_found: Outcome<Int> = :failed("not found")

fn look_up(batch: [Int]) -> List<Entry<Int>> { by_key(batch.filter(row => row >= 0)) }

test "a lookup may leave out what it didn't find" {
  report = check_by_key(rows, :per_item, key_of, look_up, absent: not_found)
  expect report.problems() == "" and report.bad_samples == 2
}

test "a lookup that gives up at a bad item fails the next one needlessly" {
  found = only_finding(
    check_by_key(rows, :per_item, key_of, batch => {
      look_up(batch[..batch.find_where(row => row < 0) else batch.size])
    }, absent: not_found)
  )

  expect found.cause is :neighbor_effect(_)
    and found.example.items is [bad, good]
    and bad < 0 < good
  expect found.example.symptoms == [none, :needless_failure]
}

test "an empty reason that absence stands for is shown in quotes" {
  report = check_by_key(rows, :per_item, key_of, batch => {
    by_key(batch[..batch.find_where(row => row < 0) else batch.size])
  }, absent: :failed(""))

  found = only_finding(report)
  expect found.cause is :neighbor_effect(_) and found.example.items == [-1, 1]
  expect report.problems().ends_with("""
      #  label  item  alone       in this batch
      0  "-1"   -1    failed: ""  failed: ""
      1  "1"    1     2           failed: ""
    """)
}

fn failures(sent: [Identified<Int>]) -> List<Entry<Int>> {
  by_id(sent.filter(each => each.item < 0))
}

test "a service may list only its failures" {
  expect check_by_id(rows, :per_item, failures, absent: :ok(0)).problems() == ""
}

test "one that lists only its failures can't be checked without a bad sample" {
  expect check_by_id([1, 2, 3], :per_item, failures, absent: :ok(0)) fails BlindCheck.samples_alike
}

test "listing only the first failure loses the second" {
  found = only_finding(
    check_by_id(rows, :per_item, sent => copy failures(sent).first_items(1), absent: :ok(0))
  )
  expect found.cause is :neighbor_effect(_) and found.example.items.all(row => row < 0)
  expect found.example.symptoms == [none, :lost_failure]
}

test "a failure that's listed under the wrong id is a permutation" {
  report = check_by_id(rows, :per_item, sent => {
    failures(List.filled_by(sent.size, at => Identified { id: "{at + 1}", item: sent[at].item }))
  }, quick, absent: :ok(0))

  expect kinds(report) == [:permutation]
}

test "doubles are still wrong" {
  report = check_by_key(rows, :per_item, key_of, batch => {
    for_each_copy(batch.filter(row => row >= 0))
  }, quick, absent: not_found)

  expect only_finding(report).example.symptoms == [:doubled, :doubled]
}

test "strays are still wrong, even where the item's own entry is left out" {
  report = check_by_id(rows, :per_item, sent => {
    failures(sent).map(entry => Entry { ..entry, label: "#{entry.label}" })
  }, quick, absent: :ok(0))

  found = only_finding(report)
  expect found.cause is :miscount and found.example.strays() == ["#1"]
  expect report.good_samples == 3 and report.bad_samples == 0
}
