import random
import system { FakeLog, FakeStdout }
import ../simulation

test "the controller pauses before the safety check, and bills after it" {
  var stdout = FakeStdout.new()
  code = with Console = edit stdout, Log = FakeLog.new() { main() }
  expect code == 0
  expect stdout.out.utf8_lossy() == """
    0 ms: safety_check
    2 ms: current_control
    7 ms: meter_reading
    12 ms: pause for safety_check
    20 ms: safety_check
    22 ms: billing
    37 ms: current_control
    40 ms: safety_check

    """
}

test "however early its jobs end, the controller starts each when the simulated run does" (
  seed: u32,
) {
  var rng = random.new(seed), events = List<simulation.Event>()
  boot = Clock.monotonic()
  with Console = FakeStdout.new() {
    control(job => {
      events.push(:ran(ticks_since(boot), job))
      _ = Timer.sleep(100us * rng.between(0, 10 * job.cost))
    })
  }

  simulated = simulation.compare(charger.tasks(), 50).lookahead.events
  expect events == simulated.filter(event => event is :ran(_, _))
}
