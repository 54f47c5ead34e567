import system { FakeLog, FakeStdout }

test "the hillside is aligned, and only the pipe gets a warning" {
  var stdout = FakeStdout.new()
  code = with Console = edit stdout, Log = FakeLog.new() { main() }
  output = stdout.out.utf8_lossy()
  (first, second) = output.cut_text("pipe: ")
  expect code == 0
  expect first.contains("0.00 from the truth") and not first.contains("warning")
  expect second is some(text) and text.contains("slide along") and text.contains("turn about")
}
