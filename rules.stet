// The terms that the scheduler's claims are written in. None of this is compiled, and it calls none
// of the code that it judges.
import ./idle { Job, Task, TooLong }

pub spec fn is_ahead_of(a: Job, b: Job) -> Bool {
  if a.deadline != b.deadline { return a.deadline < b.deadline }
  if a.release != b.release { a.release < b.release } else { a.task < b.task }
}

pub spec fn is_in_order(jobs: [Job]) -> Bool {
  every j in 0..jobs.size {
    every i in 0..j { not is_ahead_of(jobs[j], jobs[i]) }
  }
}

// There are as many jobs as tasks, so with no task twice, none is left out.
pub spec fn has_one_job_for_each_task(jobs: [Job]) -> Bool {
  every j in 0..jobs.size {
    jobs[j].task < jobs.size and every i in 0..j { jobs[i].task != jobs[j].task }
  }
}

pub spec fn is_first_job(job: Job, task: Task) -> Bool {
  job.release == task.offset
    and job.cost == task.cost
    and job.deadline == job.release + (task.deadline else task.period)
}

pub spec fn is_most_urgent_ready(job: Job, jobs: [Job], now: Int) -> Bool {
  jobs.has(job) and job.release <= now and every other in jobs {
    if other.release <= now { not is_ahead_of(other, job) }
  }
}

pub spec fn is_next_release(time: Int, jobs: [Job]) -> Bool {
  jobs.any(job => job.release == time) and every job in jobs { time <= job.release }
}

// The started job's task has moved on by one period, and every other task is where it was.
pub spec fn moves_on(before: [Job], after: [Job], started: Job, period: Int) -> Bool {
  after.size == before.size and every job in after {
    if job.task == started.task {
      job.release == started.release + period
        and job.deadline == started.deadline + period
        and job.cost == started.cost
    } else {
      before.has(job)
    }
  }
}

// When the last of these jobs ends, if the processor is free from `free_at` and they run one after
// another, each waiting for its release.
pub spec fn finish_time(jobs: [Job], free_at: Int) -> Int {
  claim result >= free_at

  last = jobs.last() else return free_at
  max(finish_time(jobs[..jobs.size - 1], free_at), last.release) + last.cost
}

// If the processor is taken until `free_at`, either the last of these jobs is still on time, or
// none of them has had to wait.
pub spec fn is_unharmed(jobs: [Job], free_at: Int) -> Bool {
  last = jobs.last() else return true
  finish_time(jobs, free_at) <= last.deadline or every job in jobs { free_at <= job.release }
}

// Starting `job` at `start` harms none of the more urgent jobs in `order`.
pub spec fn is_safe_start(order: [Job], job: Job, start: Int) -> Bool {
  every k, other in order {
    if other.deadline < job.deadline { is_unharmed(order[..k + 1], start + job.cost) }
  }
}

// Of the jobs that are harmed if the processor is taken until `free_at`, `job` is the most urgent.
pub spec fn is_first_harmed(job: Job, order: [Job], free_at: Int) -> Bool {
  any k in 0..order.size {
    order[k] == job
      and not is_unharmed(order[..k + 1], free_at)
      and every i in 0..k { is_unharmed(order[..i + 1], free_at) }
  }
}

// `other` is more urgent, has to wait for `job`, and is then late even if it goes next. This
// doesn't depend on how the lookahead works.
pub spec fn shuts_out(job: Job, start: Int, other: Job) -> Bool {
  end = start + job.cost
  other.deadline < job.deadline and other.release < end and end + other.cost > other.deadline
}

// The first job ends no sooner than its release plus its cost, and the second has to start by its
// deadline less its cost.
pub spec fn room_left_by(task: Task) -> Int {
  second_starts_by = task.period + (task.deadline else task.period) - task.cost
  if second_starts_by < task.cost { 0 } else { second_starts_by - task.cost }
}

pub spec fn is_too_long(index: Int, tasks: [Task]) -> Bool {
  task = tasks.get(index) else return false
  any at, other in tasks { at != index and task.cost > room_left_by(other) }
}

pub spec fn is_right_warning(found: TooLong, tasks: [Task]) -> Bool {
  task = tasks.get(found.task) else return false
  named = tasks.get(found.other) else return false
  task.cost > found.room == room_left_by(named) and is_least_room(found.other, tasks, found.task)
}

// Leaving out the task at `except`, the one at `least` is the first that leaves the least room.
pub spec fn is_least_room(least: Int?, tasks: [Task], except: Int?) -> Bool {
  at = least else return every index in 0..tasks.size { index == except }
  0 <= at < tasks.size and at != except and every index, task in tasks {
    if index != except { (room_left_by(tasks[at]), at) <= (room_left_by(task), index) }
  }
}

// The rest is only for the proof.

pub spec fn total_cost(jobs: [Job]) -> Int { jobs.sum(job => Int(job.cost)) }

pub spec fn first_release(jobs: [Job]) -> Int {
  claim every job in jobs { result <= job.release }
  claim jobs.is_empty() or any job in jobs { result == job.release }

  last = jobs.last() else return Int.max_value()
  min(first_release(jobs[..jobs.size - 1]), last.release)
}

// Jobs that wait for the processor either run back to back, or end when they would have anyway.
proof fn starting_later(jobs: [Job], now: Int, free_at: Int) {
  require jobs.size > 0, now <= first_release(jobs)
  claim finish_time(jobs, free_at) == max(free_at + total_cost(jobs), finish_time(jobs, now))
  claim finish_time(jobs, now) >= first_release(jobs) + total_cost(jobs)

  if jobs.size > 1 { starting_later(jobs[..jobs.size - 1], now, free_at) }
}

// The time by which these upcoming jobs need the processor, for the sake of the last of them.
pub spec fn needed_by(jobs: [Job], now: Int) -> Int {
  last = jobs.last() else return Int.max_value()
  if finish_time(jobs, now) > last.deadline { return first_release(jobs) }
  last.deadline - total_cost(jobs)
}

pub proof fn needed_by_is_exact(jobs: [Job], now: Int, free_at: Int) {
  require jobs.size > 0, every job in jobs { now <= job.release }
  claim is_unharmed(jobs, free_at) == (free_at <= needed_by(jobs, now))
  claim needed_by(jobs, now) >= first_release(jobs)

  starting_later(jobs, now, free_at)
}

// The soonest that any of these upcoming jobs needs the processor.
pub spec fn soonest_need(jobs: [Job], now: Int) -> Int {
  if jobs.is_empty() { return Int.max_value() }
  min(soonest_need(jobs[..jobs.size - 1], now), needed_by(jobs, now))
}

// The first of them that needs it then.
pub spec fn tightest(jobs: [Job], now: Int) -> Job? {
  last = jobs.last() else return none
  earlier = jobs[..jobs.size - 1]
  if needed_by(jobs, now) < soonest_need(earlier, now) { last } else { tightest(earlier, now) }
}
