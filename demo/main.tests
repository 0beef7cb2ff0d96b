import system { FakeLog, FakeStdout }

test "the morning ends with a leak, and with each full can charged as one" {
  var stdout = FakeStdout.new()
  code = with Console = edit stdout, Log = FakeLog.new() { main() }
  output = stdout.out.utf8_lossy()
  expect code == 0
  expect output.count("    20000  ") == 8
  expect output.contains("Leak alarm: true\n9 fills, 2 of them interrupted\n")
}
