// A correct batch function, for the other tests to break. A negative number is a bad item.
import batchcheck { Kind, Options, Outcome, Report }

pub const samples: List<Int> = [3, 1, -7, 4, -2]

// One small limit keeps a test quick.
pub const quick = Options { limits: [8] }

pub fn square(number: Int) -> Outcome<Int> {
  if number < 0 { :failed("{number} is negative") } else { :ok(number * number) }
}

pub fn squares(numbers: [Int]) -> List<Outcome<Int>> { numbers.map(square) }

pub fn kinds(report: Report<Int, Int>) -> List<Kind> {
  report.findings.map(finding => finding.cause.kind())
}

pub data Refused {}

// An import of rows, where each bad one has a reason of its own.
pub const rows: List<Int> = [1, 2, 3, -1, -2]

pub fn import_row(row: Int) -> Outcome<Int> {
  if row < 0 { :failed("bad {-row}") } else { :ok(row * row + 1) }
}

// The rows from 1 to `last`, and the two bad ones.
pub fn rows_up_to(last: Size) -> List<Int> { List.filled_by(last, at => at + 1) + [-1, -2] }
