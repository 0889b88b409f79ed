import system { FakeLog, FakeStdout }
import ./readme

const example: [u8] = embed "monitor.stet"

test "README.md shows this example, and what it prints" {
  var stdout = FakeStdout.new()
  code = with Console = edit stdout, Log = FakeLog.new() { main() }
  expect code == 0 and readme.printed_by(example) == stdout.out.utf8_lossy()
}
