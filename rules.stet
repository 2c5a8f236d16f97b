// The terms that the scheduler's claims are written in. None of this is compiled, and it calls none
// of the code that it judges.
import ./idle { Job, Task }

pub spec fn is_ahead_of(a: Job, b: Job) -> Bool {
  if a.deadline != b.deadline { return a.deadline < b.deadline }
  if a.release != b.release { a.release < b.release } else { a.task < b.task }
}

pub spec fn is_in_order(jobs: [Job]) -> Bool {
  every j in 0..jobs.size {
    every i in 0..j { not is_ahead_of(jobs[j], jobs[i]) }
  }
}

// There are as many jobs as tasks, so with no task twice, none is left out.
pub spec fn has_one_job_for_each_task(jobs: [Job]) -> Bool {
  every j in 0..jobs.size {
    jobs[j].task < jobs.size and every i in 0..j { jobs[i].task != jobs[j].task }
  }
}

pub spec fn is_first_job(job: Job, task: Task) -> Bool {
  job.release == task.offset
    and job.cost == task.cost
    and job.deadline == job.release + (task.deadline else task.period)
}

pub spec fn is_most_urgent_ready(job: Job, jobs: [Job], now: Int) -> Bool {
  jobs.has(job) and job.release <= now and every other in jobs {
    if other.release <= now { not is_ahead_of(other, job) }
  }
}

// The started job's task has moved on by one period, and every other task is where it was.
pub spec fn moves_on(before: [Job], after: [Job], started: Job, period: Int) -> Bool {
  after.size == before.size and every job in after {
    if job.task == started.task {
      job.release == started.release + period
        and job.deadline == started.deadline + period
        and job.cost == started.cost
    } else {
      before.has(job)
    }
  }
}

// When the last of these jobs ends, if the processor is free from `free_at` and they run one after
// another, each waiting for its release.
pub spec fn finish_time(jobs: [Job], free_at: Int) -> Int {
  last = jobs.last() else return free_at
  max(finish_time(jobs[..jobs.size - 1], free_at), last.release) + last.cost
}

// If the processor is taken until `free_at`, either the last of these jobs is still on time, or
// none of them has had to wait.
pub spec fn is_unharmed(jobs: [Job], free_at: Int) -> Bool {
  last = jobs.last() else return true
  finish_time(jobs, free_at) <= last.deadline or every job in jobs { free_at <= job.release }
}

// The rest is only for the proof.

pub spec fn total_cost(jobs: [Job]) -> Int { jobs.sum(job => Int(job.cost)) }

// After a later start, the jobs either run back to back or end when they would have anyway.
pub spec fn delayed_finish(jobs: [Job], now: Int, free_at: Int) -> Int {
  max(free_at + total_cost(jobs), finish_time(jobs, now))
}

pub proof fn starting_later(jobs: [Job], now: Int, free_at: Int) {
  require now <= free_at
  claim finish_time(jobs, free_at) == delayed_finish(jobs, now, free_at)

  if jobs.size > 0 { starting_later(jobs[..jobs.size - 1], now, free_at) }
}

pub spec fn can_wait_until(jobs: [Job], now: Int, free_at: Int) -> Bool {
  last = jobs.last() else return true
  delayed_finish(jobs, now, free_at) <= last.deadline
    or every job in jobs { free_at <= job.release }
}
