import system { FakeLog, FakeStdout }

test "Cy gets the order that Bo was excluded from, and both sites end balanced" {
  var stdout = FakeStdout.new()
  code = with Console = edit stdout, Log = FakeLog.new() { main() }
  printed = stdout.out.utf8_lossy()
  expect code == 0
  expect printed.contains("Bo tastes cola, tonic\nCy is asked to come back later.\n")
  expect printed.contains("Cy tastes cola, tonic\n")
  expect printed.count("\n\nBalanced.\n") == 2
  expect printed.ends_with("\n\nIn all: 4 of 4 completed, 0 to recruit\n")
}
