import system { FakeLog, FakeStdout }

test "the demo counts the recording, and shortens it" {
  var stdout = FakeStdout.new()
  code = with Console = edit stdout, Log = FakeLog.new() { main() }
  printed = stdout.out.utf8_lossy()
  expect code == 0
  expect printed.starts_with("60000 samples have 18842 closed cycles and 8 leftovers.\n")
  expect printed.ends_with("A test of 156 points does 99.0% of that damage.\n")
}
