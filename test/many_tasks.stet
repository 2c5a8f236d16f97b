// Checks that 100,000 tasks are judged within a second. This is a script, since a test's clock is
// simulated.
import idle { Task, TooLong, too_long }
import ../simulation

const count = 100_000

fn main() {
  var tasks = List.filled(count, Task { name: "log", period: 1_000_000, cost: 2 })
  tasks.push(Task { name: "check", period: 10, cost: 5, deadline: 1 })

  start = Clock.monotonic()
  found = too_long(tasks)
  taken = Clock.monotonic() - start
  Console.print("too_long took {taken}")
  if taken > 1s { panic("too_long took more than a second") }
  expected = List.filled_by(count, task => TooLong { task, other: count, room: 1 })
  if found != expected { panic("too_long gave the wrong answer") }

  report = simulation.compare(tasks, 10).report()
  warning = "log costs 2, but at most 1 fits between two jobs of check\n"
  if report.count(warning) != count { panic("the report has the wrong number of warnings") }
}
