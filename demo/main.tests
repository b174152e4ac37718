import system { FakeLog, FakeStdout }

test "the demo keeps its total by quarter, and doesn't guess at the future" {
  var stdout = FakeStdout.new()
  code = with Console = edit stdout, Log = FakeLog.new() { main() }
  printed = stdout.out.utf8_lossy()
  expect code == 0
  expect printed.contains("In all: 3630.75 by month, and 3630.75 by quarter\n")
  expect printed.contains("The totals convert back exactly: true\n")
  expect printed.contains("2026-02: 855.25\n2026-03: too soon to say\n")
}
