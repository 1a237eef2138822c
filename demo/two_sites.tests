import system { FakeLog, FakeStdout }

test "Cy gets the order that Bo was excluded from, and both sites end balanced" {
  var stdout = FakeStdout.new()
  code = with Console = edit stdout, Log = FakeLog.new() { main() }
  printed = stdout.out.utf8_lossy()
  expect code == 0
  expect printed.contains("Bo tastes cola, tonic\nCy is asked to come back later.\n")
  expect printed.contains("Cy tastes cola, tonic\n")
  expect printed.count("\n\nBalanced.\n") == 2
  expect printed.ends_with("\n\nIn all: 4 of 4 completed, 0 to recruit\n")
}

const readme: Str = embed "../README.md"
const source: Str = embed "two_sites.stet"

test "README.md shows this program, and exactly what it prints" {
  var stdout = FakeStdout.new()
  _ = with Console = edit stdout, Log = FakeLog.new() { main() }
  code = source.cut_text("import counterbalance").1 else panic("it imports the package")
  expect readme.contains("```stet\nimport lab/counterbalance{code}```")
  expect readme.contains("```text\n{stdout.out.utf8_lossy()}```")
}
