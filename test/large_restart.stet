// Restarts a million tasks at the clock's last tick, and checks that it takes under a second. This
// is a script, since a test's clock is simulated.
import idle { Scheduler, Task, max_ticks }

const count = 1_000_000

fn main() {
  var scheduler = Scheduler(List.filled_by(count, index => Task {
    name: "log",
    period: max_ticks,
    cost: 1,
    offset: max_ticks - index,
    critical: index % 2 == 0,
  }))

  if scheduler.decide(max_ticks) is not :run(_) { panic("no job started") }
  scheduler.finish()

  start = Clock.monotonic()
  scheduler.restart(max_ticks)
  taken = Clock.monotonic() - start
  Console.print("restart took {taken}")
  if taken > 1s { panic("restart took more than a second") }
  if scheduler.decide(max_ticks) != :sleep(2 * max_ticks - (count - 1)) {
    panic("the sleep doesn't end at the first new release")
  }
}
