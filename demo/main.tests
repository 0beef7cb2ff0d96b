import system { FakeLog, FakeStdout }

test "the morning ends with a leak, and with each full can charged as one" {
  var stdout = FakeStdout.new()
  code = with Console = edit stdout, Log = FakeLog.new() { main() }
  output = stdout.out.utf8_lossy()
  expect code == 0
  expect output.count("    20000  ") == 9
  expect output.contains("Fill 10 was restored with 10164 ml to go.")
  expect output.contains("Leak alarm: true\n10 fills, 3 of them interrupted\n")
}
