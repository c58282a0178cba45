// Ways for the other tests to read a report.
import batchcheck { Finding, Kind, Report }

pub fn kinds<Item: Owned + Copy, Answer: Owned + Copy + Equal>(
  report: Report<Item, Answer>,
) -> List<Kind> {
  report.findings.map(finding => finding.cause.kind())
}

pub fn only_finding(report: Report<Int, Int>) -> Finding<Int, Int> {
  [finding] = report.findings else panic("there should be one finding in: {report}")
  finding
}

// A line for each finding, by which to compare the reports on two functions. Leave out the examples
// if the two have different samples.
pub fn summary<Answer: Owned + Copy + Equal>(
  report: Report<Int, Answer>,
  has_examples: Bool = true,
) -> List<Text> {
  report.findings.map(finding => {
    line = "{finding.cause.kind()}, {finding.symptom} in {finding.batches}"
    if has_examples { "{line}: {finding.example.items}" } else { line }
  })
}
