// Claims that don't belong on the functions that they're about.
import ./idle { NoTasks, Task, Time, TooLong, too_long }
import ./run_rules
import ./simulation { Event, Policy, Score }

// `play` ends with no panic of its own. On `play` itself, these claims would also rule out a
// callback that prints or may panic.
pub fn play_quietly(tasks: [Task], policy: Policy, end: Time) -> Score fails NoTasks {
  claim never panics
  claim terminates

  simulation.play(tasks, policy, end, _ => {})
}

// A warning is never a false alarm, in any run that `compare` or `play` can make. This doesn't
// depend on how the room is worked out.
pub proof fn no_false_alarm(
  tasks: [Task],
  found: TooLong,
  events: [Event],
  policy: Policy,
  end: Time,
  first: Int,
  between: Int,
  second: Int,
) {
  require run_rules.is_whole_run(events, tasks, policy, end)
  require run_rules.runs_between(events, found.task, found.other, first, between, second)
  claim if too_long(tasks).has(found) { run_rules.is_late(events[second]) }

  run_rules.starts_in_turn(events, tasks, policy, end, first)
  run_rules.starts_in_turn(events, tasks, policy, end, between)
  run_rules.starts_in_turn(events, tasks, policy, end, second)
  run_rules.ends_before(events, tasks, policy, end, first, between)
  run_rules.ends_before(events, tasks, policy, end, between, second)

  // So the second job is released one period after the first.
  prove run_rules.jobs_started(events[..second], found.other)
    == run_rules.jobs_started(events[..first], found.other) + 1
}
