import system { FakeLog, FakeStdout }
import ./readme

const example: [u8] = embed "joining.stet"

test "README.md shows this example, and what it prints" {
  var stdout = FakeStdout.new()
  with Console = edit stdout, Log = FakeLog.new() { main() }
  expect readme.printed_by(example) == stdout.out.utf8_lossy()
}
