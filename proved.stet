// Claims that don't belong on the functions that they're about.
import ./idle { Decision, NoTasks, Scheduler, Task, Time, TooLong, too_long }
import ./isolation
import ./restart_rules
import ./rules
import ./run_rules
import ./simulation { Event, Policy, Score }

// `play` ends with no panic of its own. On `play` itself, these claims would also rule out a
// callback that prints or may panic.
pub fn play_quietly(tasks: [Task], policy: Policy, end: Time) -> Score fails NoTasks {
  claim never panics
  claim terminates

  simulation.play(tasks, policy, end, _ => {})
}

// What a controller can do to a scheduler.
pub type Call = decide(Time) | finish | restart(Time)

// After any calls at all, a job that starts or is named by a pause is of the last restart's
// timetable. This is in terms of the tasks, and doesn't depend on what a restart copies.
pub fn decide_after(tasks: [Task], calls: [Call], now: Time) -> Decision fails NoTasks {
  spec time = last_restart(calls)
  claim fails == tasks.is_empty()
  claim if succeeds and result is :run(job) { restart_rules.is_on_timetable(job, tasks, time) }
  claim if succeeds and result is :pause(pause) {
    restart_rules.is_on_timetable(pause.held, tasks, time)
      and restart_rules.is_on_timetable(pause.protects, tasks, time)
  }

  var scheduler = Scheduler(tasks)
  for at, call in calls {
    invariant scheduler.periods == tasks.map(task => task.period)
    invariant every job in scheduler.first_order { rules.is_first_job(job, tasks[job.task]) }
    invariant every job in scheduler.order {
      restart_rules.is_on_timetable(job, tasks, last_restart(calls[..at]))
    }

    match call {
      :decide(time_asked) => _ = scheduler.decide(time_asked)
      :finish => if scheduler.running is not none { scheduler.finish() }
      :restart(time_given) => scheduler.restart(time_given)
    }
  }

  spec order = scheduler.order
  decision = scheduler.decide(now)

  // Without this step, it takes a long search to find that a pause's jobs come from the order.
  prove if decision is :pause(pause) { order.has(pause.held) and order.has(pause.protects) }
  decision
}

// A new scheduler's timetable starts at 0.
spec fn last_restart(calls: [Call]) -> Int {
  last = calls.last() else return 0
  if last is :restart(time) { time } else { last_restart(calls[..calls.size - 1]) }
}

// The decision that a controller was first given and the scheduler that this left, and then its
// answers when it asked again.
pub data Wait { first: Decision, scheduler: Scheduler, answers: List<Decision> }

// However often a controller asks again during a pause or a sleep, it gets the same answer, and
// leaves the scheduler as it would have by waiting. A claim can't call `decide`, which edits its
// scheduler. So this makes the calls: one for `start`, and one for each of `times` within the wait.
pub fn asking_early_changes_nothing(edit scheduler: Scheduler, start: Time, times: [Time]) -> Wait {
  claim every answer in result.answers { answer == result.first }
  claim identical(scheduler, result.scheduler)

  first = scheduler.decide(start)
  var wait = Wait { first, scheduler, answers: [] }
  until = match first {
    :pause(pause) => pause.until
    :sleep(time) => time
    :run(_) | :busy(_) => return wait
  }

  for time in times {
    invariant identical(scheduler, wait.scheduler)

    if start <= time < until { wait.answers.push(scheduler.decide(time)) }
  }

  wait
}

// A warning is never a false alarm, in any run that `compare` or `play` can make. This doesn't
// depend on how the room is worked out.
pub proof fn no_false_alarm(
  tasks: [Task],
  found: TooLong,
  events: [Event],
  policy: Policy,
  end: Time,
  first: Int,
  between: Int,
  second: Int,
) {
  require run_rules.is_whole_run(events, tasks, policy, end)
  require run_rules.runs_between(events, found.task, found.other, first, between, second)
  claim if too_long(tasks).has(found) { run_rules.is_late(events[second]) }

  run_rules.starts_in_turn(events, tasks, policy, end, first)
  run_rules.starts_in_turn(events, tasks, policy, end, between)
  run_rules.starts_in_turn(events, tasks, policy, end, second)
  run_rules.ends_before(events, tasks, policy, end, first, between)
  run_rules.ends_before(events, tasks, policy, end, between, second)

  // So the second job is released one period after the first.
  prove run_rules.jobs_started(events[..second], found.other)
    == run_rules.jobs_started(events[..first], found.other) + 1
}

// With the lookahead, ordinary tasks don't change which critical jobs are on time. `lone_events` is
// a run of the critical tasks alone, and `events` is a run of them all. The job is the one of the
// task at `index` that has this deadline. This doesn't depend on how the cut-off is worked out.
pub proof fn critical_jobs_are_unaffected(
  tasks: [Task],
  lone_events: [Event],
  events: [Event],
  end: Time,
  index: Int,
  deadline: Int,
) {
  require run_rules.is_whole_run(lone_events, tasks.filter(task => task.critical), :lookahead, end)
  require run_rules.is_whole_run(events, tasks, :lookahead, end)
  require 0 <= index < tasks.size, tasks[index].critical, deadline <= end

  spec lone_index = tasks[..index].count(task => task.critical)
  claim run_rules.is_on_time(events, index, deadline)
    == run_rules.is_on_time(lone_events, lone_index, deadline)

  isolation.split_is_valid(tasks)
  isolation.place_is_count(tasks, index)
  isolation.same_jobs_are_on_time(
    isolation.split_of(tasks),
    lone_events,
    events,
    end,
    lone_index,
    deadline,
  )
}
