import system { FakeLog, FakeStdout }

test "billing waits for the safety check, which the always-busy scheduler makes late" {
  var stdout = FakeStdout.new()
  code = with Console = edit stdout, Log = FakeLog.new() { main() }
  expect code == 0
  out = stdout.out.utf8_lossy()
  expect out.contains("12..20  pause  billing waits to protect safety check (released 20, due 26)")
  expect out.contains("safety check (critical)        10          0            2\n")
}
