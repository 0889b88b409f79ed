import system { FakeLog, FakeStdout }

test "the example prints the damage so far after each piece, until the overload" {
  var stdout = FakeStdout.new()
  code = with Console = edit stdout, Log = FakeLog.new() { main() }
  expect code == 0
  expect stdout.out.utf8_lossy().lines() == [
    "0.0000014",
    "0.0002996",
    "0.0003010",
    "a peak of 5000 would break the part, whose strength is 500",
  ]
}

const readme: [u8] = embed "../README.md"
const example: [u8] = embed "monitor.stet"

test "README.md has just this example" {
  start = example.find_bytes("fn main") else panic("the example has a main")
  expect readme.contains(example[start..])
}
