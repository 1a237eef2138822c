import system { FakeLog, FakeStdout }

test "Ed gets the order that Bo left, and restores balance" {
  var stdout = FakeStdout.new()
  code = with Console = edit stdout, Log = FakeLog.new() { main() }
  printed = stdout.out.utf8_lossy()
  expect code == 0
  expect printed.contains("Bo tastes water, juice, cola, tonic\n")
  expect printed.contains("1 more completion would restore balance:\n  water, juice, cola, tonic\n")
  expect printed.contains("Ed tastes water, juice, cola, tonic\n")
  expect printed.ends_with("\n\nBalanced.\n")
}

test "a saved study is refused if it has a field that the next save would erase" {
  var study = Study(["cola", "tonic"])
  _ = study.enroll("Ann", _ => 0)
  saved = json.encode(study)
  expect load(saved) == study

  field = each(`"sets"`, `"status"`)
  expect load(saved.replace(field, `"note":"allergic",` + field)) fails json.Error { .. }
}

const readme: Str = embed "../README.md"
const source: Str = embed "main.stet"

test "README.md shows this program, and exactly what it prints" {
  var stdout = FakeStdout.new()
  _ = with Console = edit stdout, Log = FakeLog.new() { main() }
  code = source.cut_text("import counterbalance").1 else panic("it imports the package")
  expect readme.contains("```stet\nimport lab/counterbalance{code}```")
  expect readme.contains("```text\n{stdout.out.utf8_lossy()}```")
}
