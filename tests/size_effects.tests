// A fault is only put down to a batch's length if no one neighbor cures it.
import batchcheck { check }
import ./labeled { imported }
import ./subjects { kinds, Refused, rows_up_to }

test "refusing duplicates is a neighbor effect, though most other neighbors are duplicates too" {
  report = check(rows_up_to(2), :stops_at_first_failure, batch => {
    if Set.of(batch).size < batch.size { fail Refused {} }
    imported(:stops_at_first_failure, batch)
  })

  expect not report.is_independent() and kinds(report).all(kind => kind == :neighbor_effect)
}
