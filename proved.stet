// Claims that don't belong on the functions that they're about.
import ./idle { NoTasks, Task, Time, TooLong, too_long }
import ./isolation
import ./run_rules
import ./simulation { Event, Policy, Score }

// `play` ends with no panic of its own. On `play` itself, these claims would also rule out a
// callback that prints or may panic.
pub fn play_quietly(tasks: [Task], policy: Policy, end: Time) -> Score fails NoTasks {
  claim never panics
  claim terminates

  simulation.play(tasks, policy, end, _ => {})
}

// A warning is never a false alarm, in any run that `compare` or `play` can make. This doesn't
// depend on how the room is worked out.
pub proof fn no_false_alarm(
  tasks: [Task],
  found: TooLong,
  events: [Event],
  policy: Policy,
  end: Time,
  first: Int,
  between: Int,
  second: Int,
) {
  require run_rules.is_whole_run(events, tasks, policy, end)
  require run_rules.runs_between(events, found.task, found.other, first, between, second)
  claim if too_long(tasks).has(found) { run_rules.is_late(events[second]) }

  run_rules.starts_in_turn(events, tasks, policy, end, first)
  run_rules.starts_in_turn(events, tasks, policy, end, between)
  run_rules.starts_in_turn(events, tasks, policy, end, second)
  run_rules.ends_before(events, tasks, policy, end, first, between)
  run_rules.ends_before(events, tasks, policy, end, between, second)

  // So the second job is released one period after the first.
  prove run_rules.jobs_started(events[..second], found.other)
    == run_rules.jobs_started(events[..first], found.other) + 1
}

// With the lookahead, ordinary tasks don't change which critical jobs are on time. `alone` is a run
// of the critical tasks, and `beside` is a run of them all. The job is the one of the task at
// `index` that has this deadline. This doesn't depend on how the cut-off is worked out.
pub proof fn critical_jobs_are_unaffected(
  tasks: [Task],
  alone: [Event],
  beside: [Event],
  end: Time,
  index: Int,
  deadline: Int,
) {
  require run_rules.is_whole_run(alone, tasks.filter(task => task.critical), :lookahead, end)
  require run_rules.is_whole_run(beside, tasks, :lookahead, end)
  require 0 <= index < tasks.size, tasks[index].critical, deadline <= end

  spec index_alone = tasks[..index].count(task => task.critical)
  claim run_rules.is_on_time(beside, index, deadline)
    == run_rules.is_on_time(alone, index_alone, deadline)

  isolation.split_is_valid(tasks)
  isolation.place_is_count(tasks, index)
  isolation.same_jobs_are_on_time(
    isolation.split_of(tasks),
    alone,
    beside,
    end,
    index_alone,
    deadline,
  )
}
