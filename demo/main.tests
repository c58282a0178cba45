import system { FakeLog, FakeStdout }

test "each attempt gets its own diagnosis" {
  var stdout = FakeStdout.new()
  code = with Console = edit stdout, Log = FakeLog.new() { main() }
  expect code == 0

  printed = stdout.out.utf8_lossy()
  [_, sorts, skips, pads, forgets, remembers] =
    printed.split_text("=== ").list() else panic("there should be five reports")
  expect sorts.contains("Permutation") and skips.contains("Shift")
  expect pads.contains(`Item 0 comes out right if item 1 is replaced by "ox".`)
  expect not pads.contains("Size effect")
  expect forgets.contains("Size effect") and forgets.contains("In a batch of 21,")
  expect remembers.starts_with("remembers_duplicates: passed")
}
