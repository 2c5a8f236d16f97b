import system { FakeLog, FakeStdout }

test "the controller pauses before the safety check, and bills after it" {
  var stdout = FakeStdout.new()
  code = with Console = edit stdout, Log = FakeLog.new() { main() }
  expect code == 0
  expect stdout.out.utf8_lossy() == """
    0 ms: safety_check
    2 ms: current_control
    7 ms: meter_reading
    12 ms: pause for safety_check
    20 ms: safety_check
    22 ms: billing
    37 ms: current_control
    40 ms: safety_check

    """
}
