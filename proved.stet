// Claims that don't belong on the functions that they're about.
import ./idle { NoTasks, Task, Time }
import ./simulation { Policy, Score }

// `play` ends with no panic of its own. On `play` itself, these claims would also rule out a
// callback that prints or may panic.
pub fn play_quietly(tasks: [Task], policy: Policy, end: Time) -> Score fails NoTasks {
  claim never panics
  claim terminates

  simulation.play(tasks, policy, end, _ => {})
}
