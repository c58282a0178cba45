// An example has no items that play no part in its fault.
import batchcheck { check, Outcome }
import ./bad_limits { gives_up }
import ./labeled { only_finding }
import ./subjects { import_row, rows_up_to }

fn limits_threes(most: Size, batch: [Int]) -> List<Outcome<Int>> {
  has_too_many = batch.count(row => row == 3) > most
  batch.map(row => if row == 3 and has_too_many { :failed("too many") } else { import_row(row) })
}

test "a limit on bad items has an example of those and one good item" {
  most = each(100, 200)
  found = only_finding(check(rows_up_to(8), :per_item, batch => gives_up(most, batch)))
  expect found.example.items.size == most + 2
}

test "a limit on the copies of an item has an example of just those" {
  found = only_finding(check(rows_up_to(8), :per_item, batch => limits_threes(50, batch)))
  expect found.cause is :neighbor_effect(_) and found.example.items.size == 51
}

test "a fault that needs every item of its example doesn't take a call for each in every batch" {
  var calls = 0
  found = only_finding(check(rows_up_to(8), :per_item, batch => {
    calls += 1
    batch.first_items(100).map(import_row)
  }))

  expect found.cause is :size_effect(_) and found.example.items.size == 101 and calls < 30_000
}
