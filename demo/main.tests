import system { FakeLog, FakeStdout }

const expected: [u8] = embed "expected.txt"

test "the demo shows all three outcomes, and leaves P1 alone" {
  var stdout = FakeStdout.new()
  code = with Console = edit stdout, Log = FakeLog.new() { main() }
  expect code == 0
  expect stdout.out.utf8_lossy() == expected.utf8_lossy()
}
