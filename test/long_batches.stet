// With a limit of 100,000, batches reach 250,000 items. Lining up their entries by searching for
// each label would take hours, so a check that's done in a minute doesn't.
import batchcheck { Entry, Identified, Options, Outcome }

fn import_row(row: Int) -> Outcome<Int> {
  if row < 0 { :failed("bad {-row}") } else { :ok(row * row + 1) }
}

fn import_in_reverse(sent: [Identified<Int>]) -> List<Entry<Int>> {
  sent.reversed().map(each => Entry { label: each.id, outcome: import_row(each.item) })
}

fn main() -> u8 {
  started = Clock.monotonic()
  options = Options { limits: [100_000] }
  report = batchcheck.check_by_id([1, 2, 3, -1, -2], :per_item, import_in_reverse, options)
  elapsed = Clock.monotonic() - started
  Console.print("{report} That took {elapsed}.")
  if report.is_independent() and elapsed < 1m { 0 } else { 1 }
}
