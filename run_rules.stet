// The terms that the simulation's claims are written in. They judge a run by its tasks and its
// events alone. None of this is compiled, and it calls none of the code that it judges.
import ./idle { Job, Pause, Task }
import ./rules { Queue }
import ./simulation { Event, Policy, Score }

pub spec fn jobs_started(events: [Event], task: Int) -> Int {
  events.count(event => event is :ran(_, job) and job.task == task)
}

// After these events, `job` is its task's first that hasn't started.
pub spec fn is_next_job(job: Job, tasks: [Task], events: [Event]) -> Bool {
  task = tasks.get(job.task) else return false
  job.release == task.offset + jobs_started(events, job.task) * task.period
    and job.deadline == job.release + (task.deadline else task.period)
    and job.cost == task.cost
}

// `queue` has each task's next job, by kind and urgency. There's only one such queue.
pub spec fn is_queue_after(queue: Queue, tasks: [Task], events: [Event]) -> Bool {
  jobs = queue.critical + queue.ordinary
  jobs.size == tasks.size
    and queue.periods == tasks.map(task => task.period)
    and rules.has_one_job_for_each_task(jobs)
    and rules.is_in_order(queue.critical)
    and rules.is_in_order(queue.ordinary)
    and queue.critical.all(job => is_next_job(job, tasks, events) and tasks[job.task].critical)
    and queue.ordinary.all(job => is_next_job(job, tasks, events) and not tasks[job.task].critical)
}

pub spec fn start_of(event: Event) -> Int {
  match event {
    :ran(start, _) | :paused(start, _) => start
  }
}

pub spec fn end_of(event: Event) -> Int {
  match event {
    :ran(start, job) => start + job.cost
    :paused(_, pause) => pause.until
  }
}

pub spec fn end_of_last(events: [Event]) -> Int {
  last = events.last() else return 0
  end_of(last)
}

// From the end of these events until `time`, no job is ready. So no pause has been left out.
pub spec fn hides_no_pause(queue: Queue, events: [Event], time: Int) -> Bool {
  time <= end_of_last(events) or rules.is_by_every_release(time, queue.critical + queue.ordinary)
}

pub spec fn policy_allows(job: Job, policy: Policy, queue: Queue, start: Int) -> Bool {
  match policy {
    :lookahead => rules.is_right_start(job, queue, start)
    :always_busy => rules.is_most_urgent_ready(job, rules.contenders(queue, start), start)
  }
}

pub spec fn is_decided_by(event: Event, policy: Policy, queue: Queue) -> Bool {
  match event {
    :ran(start, job) => policy_allows(job, policy, queue, start)
    :paused(start, pause) => policy == :lookahead and rules.is_right_pause(pause, queue, start)
  }
}

pub spec fn may_follow(event: Event, earlier: [Event], tasks: [Task], policy: Policy) -> Bool {
  start_of(event) >= end_of_last(earlier) and any queue: Queue {
    is_queue_after(queue, tasks, earlier)
      and hides_no_pause(queue, earlier, start_of(event))
      and is_decided_by(event, policy, queue)
  }
}

pub spec fn names_only(event: Event, tasks: [Task]) -> Bool {
  match event {
    :ran(_, job) => job.task < tasks.size
    :paused(_, pause) => pause.held.task < tasks.size and pause.protects.task < tasks.size
  }
}

// Each event starts before `end`, and is what the policy has to do after the ones before it.
pub spec fn is_timeline(events: [Event], tasks: [Task], policy: Policy, end: Int) -> Bool {
  claim if result {
    every event in events { names_only(event, tasks) }
  }

  last = events.last() else return true
  earlier = events[..events.size - 1]
  is_timeline(earlier, tasks, policy, end)
    and start_of(last) < end
    and may_follow(last, earlier, tasks, policy)
}

// The timeline also leaves nothing out at its end.
pub spec fn is_whole_run(events: [Event], tasks: [Task], policy: Policy, end: Int) -> Bool {
  is_timeline(events, tasks, policy, end) and any queue: Queue {
    is_queue_after(queue, tasks, events) and hides_no_pause(queue, events, end)
  }
}

pub spec fn pauses_in(events: [Event]) -> Int { events.count(event => event is :paused(_, _)) }

pub spec fn ticks_paused(events: [Event], end: Int) -> Int {
  events.sum(event => if event is :paused(start, pause) {
    min(pause.until, end) - start
  } else {
    0
  })
}

// The deadline of a task's job, where the first job's number is 0.
pub spec fn nth_deadline(task: Task, number: Int) -> Int {
  task.offset + number * task.period + (task.deadline else task.period)
}

// The task's first `count` jobs are due by `end`.
pub spec fn are_due(count: Int, task: Task, end: Int) -> Bool {
  count == 0 or (count > 0 and nth_deadline(task, count - 1) <= end)
}

// This doesn't depend on the events, so every run of the same tasks is judged on the same jobs.
pub spec fn is_number_due(count: Int, task: Task, end: Int) -> Bool {
  are_due(count, task, end) and not are_due(count + 1, task, end)
}

pub spec fn jobs_on_time(events: [Event], task: Int, end: Int) -> Int {
  events.count(
    event => event is :ran(start, job)
      and job.task == task
      and start + job.cost <= job.deadline <= end
  )
}

pub spec fn jobs_late(events: [Event], task: Int, end: Int) -> Int {
  events.count(
    event => event is :ran(start, job)
      and job.task == task
      and job.deadline < start + job.cost
      and job.deadline <= end
  )
}

pub spec fn is_score_of(score: Score, events: [Event], tasks: [Task], end: Int) -> Bool {
  score.pauses == pauses_in(events)
    and score.paused_ticks == ticks_paused(events, end)
    and score.tallies.size == tasks.size
    and every index, tally in score.tallies {
      is_number_due(tally.due, tasks[index], end)
        and tally.missed == tally.due - jobs_on_time(events, index, end)
        and 0 <= tally.missed <= tally.due
    }
}

// A run's events, however many there are.
pub spec data History { events: List<Event> }

// The events at `first` and `second` are two jobs in a row of `task`, and the one at `between` is a
// job of `long`.
pub spec fn runs_between(
  events: [Event],
  long: Int,
  task: Int,
  first: Int,
  between: Int,
  second: Int,
) -> Bool {
  0 <= first < between < second < events.size
    and is_job_of(events[first], task)
    and is_job_of(events[between], long)
    and is_job_of(events[second], task)
    and jobs_started(events[first + 1..second], task) == 0
}

pub spec fn is_job_of(event: Event, task: Int) -> Bool {
  event is :ran(_, job) and job.task == task
}

pub spec fn is_late(event: Event) -> Bool {
  event is :ran(start, job) and start + job.cost > job.deadline
}

// An event shows this task's job with this deadline finishing on time.
pub spec fn is_on_time(events: [Event], task: Int, deadline: Int) -> Bool {
  events.any(
    event => event is :ran(start, job)
      and job.task == task
      and start + job.cost <= job.deadline == deadline
  )
}

// The rest is only for the proof.

pub proof fn next_jobs_move_on(
  before: [Job],
  after: [Job],
  tasks: [Task],
  events: [Event],
  event: Event,
) {
  require every job in before { is_next_job(job, tasks, events) }
  require event is :ran(_, started)
    and before.has(started)
    and rules.is_order_after_start(before, after, started, tasks.map(task => task.period))
  claim every job in after { is_next_job(job, tasks, events + [event]) }
}

// A task's jobs start in turn, so the first `due` that start are the ones that are judged.
pub proof fn started_are_judged(
  events: [Event],
  tasks: [Task],
  policy: Policy,
  end: Int,
  index: Int,
  due: Int,
) {
  require is_timeline(events, tasks, policy, end)
  require 0 <= index < tasks.size, is_number_due(due, tasks[index], end)
  claim jobs_on_time(events, index, end) + jobs_late(events, index, end)
    == min(jobs_started(events, index), due)

  if events.size > 0 {
    started_are_judged(events[..events.size - 1], tasks, policy, end, index, due)
  }
}

// A job is its task's next, and starts no sooner than its release.
pub proof fn starts_in_turn(events: [Event], tasks: [Task], policy: Policy, end: Int, at: Int) {
  require is_timeline(events, tasks, policy, end), 0 <= at < events.size
  claim if events[at] is :ran(start, job) {
    job.release <= start and is_next_job(job, tasks, events[..at])
  }

  if at < events.size - 1 {
    starts_in_turn(events[..events.size - 1], tasks, policy, end, at)
  }
}

pub proof fn ends_before(
  events: [Event],
  tasks: [Task],
  policy: Policy,
  end: Int,
  earlier: Int,
  later: Int,
) {
  require is_timeline(events, tasks, policy, end), 0 <= earlier < later < events.size
  claim end_of_last(events[..earlier + 1]) <= start_of(events[later])

  rest = events[..events.size - 1]
  if later < rest.size {
    ends_before(rest, tasks, policy, end, earlier, later)
  } else if earlier < later - 1 {
    ends_before(rest, tasks, policy, end, earlier, later - 1)
  }
}
