import system { FakeLog, FakeStdout }

test "Ana stays on old code until the estimate has a fallback, and everyone gets through" {
  var stdout = FakeStdout.new()
  code = with Console = edit stdout, Log = FakeLog.new() { main() }
  output = stdout.out.utf8_lossy()
  expect code == 0
  expect output.contains("Moved 2 frames.\n  Ana stays on hold 1: it has no value for minutes\n")
  expect output.contains("Moved 3 frames.\n  In memory: hold 3, support 1\n")
  expect output.count("Thanks for calling.") == 3 and output.count("through to an agent") == 3
}
