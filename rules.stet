// The terms that the claims about a decision are written in. None of this is compiled, and it calls
// none of the code that it judges.
import ./idle { Job, Pause, Span, Task }

// ---- The order ----

// Each task's first job that hasn't started, by kind and then by urgency, and each task's period.
pub spec data Queue { critical: List<Job>, ordinary: List<Job>, periods: List<Span> }

// This is the order of urgency within a kind.
pub spec fn is_ahead_of(a: Job, b: Job) -> Bool {
  if a.deadline != b.deadline { return a.deadline < b.deadline }
  if a.release != b.release { a.release < b.release } else { a.task < b.task }
}

pub spec fn is_more_urgent(a: Job, b: Job, queue: Queue) -> Bool {
  is_critical = queue.critical.has(a)
  if is_critical == queue.critical.has(b) { a.deadline < b.deadline } else { is_critical }
}

pub spec fn is_in_order(jobs: [Job]) -> Bool {
  every j in 0..jobs.size {
    every i in 0..j { not is_ahead_of(jobs[j], jobs[i]) }
  }
}

// There are as many jobs as tasks, so with no task twice, none is left out.
pub spec fn has_one_job_for_each_task(jobs: [Job]) -> Bool {
  every j in 0..jobs.size {
    jobs[j].task < jobs.size and every i in 0..j { jobs[i].task != jobs[j].task }
  }
}

pub spec fn is_first_job(job: Job, task: Task) -> Bool {
  job.release == task.offset
    and job.cost == task.cost
    and job.deadline == job.release + (task.deadline else task.period)
}

// The started job's task has moved on by one period, and every other task is where it was.
pub spec fn is_order_after_start(
  before: [Job],
  after: [Job],
  started: Job,
  periods: [Span],
) -> Bool {
  period = periods.get(started.task) else return false
  after.size == before.size and every job in after {
    if job.task == started.task {
      job.release == started.release + period
        and job.deadline == started.deadline + period
        and job.cost == started.cost
    } else {
      before.has(job)
    }
  }
}

// ---- Ready and upcoming jobs ----

pub spec fn has_ready(jobs: [Job], now: Int) -> Bool { jobs.any(job => job.release <= now) }

pub spec fn upcoming(jobs: [Job], now: Int) -> [Job] {
  claim every job in jobs { job.release <= now or result.has(job) }
  claim every job in result { job.release > now and jobs.has(job) }

  jobs.filter(job => job.release > now)
}

pub spec fn is_most_urgent_ready(job: Job, jobs: [Job], now: Int) -> Bool {
  jobs.has(job) and job.release <= now and every other in jobs {
    if other.release <= now { not is_ahead_of(other, job) }
  }
}

// While a critical job is ready, the candidate is chosen as if the critical tasks were alone.
pub spec fn contenders(queue: Queue, now: Int) -> [Job] {
  if has_ready(queue.critical, now) { queue.critical } else { queue.ordinary }
}

pub spec fn is_by_every_release(time: Int, jobs: [Job]) -> Bool {
  every job in jobs { time <= job.release }
}

pub spec fn is_next_release(time: Int, jobs: [Job]) -> Bool {
  jobs.any(job => job.release == time) and is_by_every_release(time, jobs)
}

// ---- The lookahead ----

// The upcoming jobs of a ready one's own kind that are more urgent than it.
pub spec fn lookahead_for(ready: Job, queue: Queue, now: Int) -> [Job] {
  kind = if queue.critical.has(ready) { queue.critical } else { queue.ordinary }
  upcoming(kind, now).filter(job => job.deadline < ready.deadline)
}

// When the last of these jobs ends, if the processor is free from `free_at` and they run one after
// another, each waiting for its release.
pub spec fn finish_time(jobs: [Job], free_at: Int) -> Int {
  claim result >= free_at

  last = jobs.last() else return free_at
  max(finish_time(jobs[..jobs.size - 1], free_at), last.release) + last.cost
}

// If the processor is taken until `free_at`, either the last of these jobs is still on time, or
// none of them has had to wait.
pub spec fn is_unharmed(jobs: [Job], free_at: Int) -> Bool {
  last = jobs.last() else return true
  finish_time(jobs, free_at) <= last.deadline or is_by_every_release(free_at, jobs)
}

// Starting `job` at `start` harms none of the jobs in its lookahead.
pub spec fn is_safe_start(lookahead: [Job], job: Job, start: Int) -> Bool {
  every k in 0..lookahead.size { is_unharmed(lookahead[..k + 1], start + job.cost) }
}

// Starting this job now harms none of the more urgent upcoming ones of its kind.
pub spec fn lookahead_allows(job: Job, queue: Queue, now: Int) -> Bool {
  is_safe_start(lookahead_for(job, queue, now), job, now)
}

// ---- The cut-off ----

pub spec fn is_next_critical(job: Job, queue: Queue) -> Bool {
  queue.critical.has(job) and every other in queue.critical {
    job.release < other.release or (job.release == other.release and not is_ahead_of(other, job))
  }
}

// If this critical job starts at `start`, it ends by its deadline, by its task's following release
// and by every other critical task's next release.
pub spec fn can_wait_until(start: Int, job: Job, queue: Queue) -> Bool {
  period = queue.periods.get(job.task) else return false
  end = start + job.cost
  end <= job.deadline
    and end <= job.release + period
    and is_by_every_release(end, queue.critical.filter(other => other != job))
}

// If the processor is taken until `time`, each critical job either doesn't wait or can wait. Only
// the next one ever can, so this is true up to that job's cut-off.
pub spec fn is_by_cut_off(time: Int, queue: Queue) -> Bool {
  every job in queue.critical { time <= job.release or can_wait_until(time, job, queue) }
}

// This job is ready, and would be over by the release of every upcoming critical job.
pub spec fn is_over_by_critical_release(job: Job, queue: Queue, now: Int) -> Bool {
  job.release <= now and is_by_every_release(now + job.cost, upcoming(queue.critical, now))
}

// With no critical job ready, this ordinary one is ready and would end soon enough for them. The
// most urgent has until the cut-off, and any other only until the next critical release.
pub spec fn cut_off_allows(job: Job, queue: Queue, now: Int) -> Bool {
  if is_most_urgent_ready(job, queue.ordinary, now) { return is_by_cut_off(now + job.cost, queue) }
  is_over_by_critical_release(job, queue, now)
}

// ---- Starts ----

// The job that starts now, if the lookahead allows it.
pub spec fn is_candidate(job: Job, queue: Queue, now: Int) -> Bool {
  if has_ready(queue.critical, now) { return is_most_urgent_ready(job, queue.critical, now) }
  queue.ordinary.has(job) and cut_off_allows(job, queue, now) and every other in queue.ordinary {
    if is_ahead_of(other, job) { not cut_off_allows(other, queue, now) }
  }
}

pub spec fn is_critical_held(queue: Queue, now: Int) -> Bool {
  any job in queue.critical {
    is_most_urgent_ready(job, queue.critical, now) and not lookahead_allows(job, queue, now)
  }
}

// The one ordinary job that may start while a critical one is held, if its own lookahead allows it.
pub spec fn is_filler(job: Job, queue: Queue, now: Int) -> Bool {
  queue.ordinary.has(job)
    and is_over_by_critical_release(job, queue, now)
    and every other in queue.ordinary {
      if is_ahead_of(other, job) { not is_over_by_critical_release(other, queue, now) }
    }
}

// No other job may start now. This one is ready, and is the candidate or else the filler.
pub spec fn has_its_turn(job: Job, queue: Queue, now: Int) -> Bool {
  is_candidate(job, queue, now) or (is_critical_held(queue, now) and is_filler(job, queue, now))
}

// This is all that a start has to meet.
pub spec fn is_right_start(job: Job, queue: Queue, now: Int) -> Bool {
  has_its_turn(job, queue, now) and lookahead_allows(job, queue, now)
}

// `other` is more urgent, has to wait for `job`, and is then late even if it goes next.
pub spec fn shuts_out(job: Job, start: Int, other: Job, queue: Queue) -> Bool {
  end = start + job.cost
  is_more_urgent(other, job, queue) and other.release < end and end + other.cost > other.deadline
}

// This job shuts out no upcoming one. If it goes ahead of a more urgent ready one, it's over by the
// next critical release. This doesn't depend on how the lookahead or the cut-off works.
pub spec fn spares_urgent_jobs(job: Job, queue: Queue, now: Int) -> Bool {
  (every other in upcoming(queue.critical + queue.ordinary, now) {
    not shuts_out(job, now, other, queue)
  })
    and (is_most_urgent_ready(job, contenders(queue, now), now)
      or (not upcoming(queue.critical, now).is_empty()
        and is_over_by_critical_release(job, queue, now)))
}

// ---- Pauses and sleeps ----

// Of the jobs that are harmed if the processor is taken until `free_at`, `job` is the most urgent.
pub spec fn is_first_harmed(job: Job, order: [Job], free_at: Int) -> Bool {
  any k in 0..order.size {
    order[k] == job
      and not is_unharmed(order[..k + 1], free_at)
      and every i in 0..k { is_unharmed(order[..i + 1], free_at) }
  }
}

// With the processor taken until `free_at`, the lookahead shows `job` late.
pub spec fn is_shown_late(job: Job, lookahead: [Job], free_at: Int) -> Bool {
  any k in 0..lookahead.size {
    lookahead[k] == job and finish_time(lookahead[..k + 1], free_at) > job.deadline
  }
}

// This lookahead doesn't allow the held job to start. The latest safe start is exact, and the
// protected job is the first that a later one would harm.
pub spec fn is_called_for(pause: Pause, lookahead: [Job], now: Int) -> Bool {
  held = pause.held
  not is_safe_start(lookahead, held, now)
    and is_shown_late(pause.protects, lookahead, now + held.cost)
    and is_first_harmed(pause.protects, lookahead, pause.latest_safe_start + 1 + held.cost)
    and every start: Int {
      is_safe_start(lookahead, held, start) == (start <= pause.latest_safe_start)
    }
}

// The lookahead holds the candidate until a more urgent job is released. If the candidate is
// critical, no ordinary job can fill the wait, and the pause also ends when one is released.
pub spec fn is_lookahead_pause(pause: Pause, queue: Queue, now: Int) -> Bool {
  lookahead = lookahead_for(pause.held, queue, now)
  is_candidate(pause.held, queue, now)
    and is_called_for(pause, lookahead, now)
    and if has_ready(queue.critical, now) {
      is_next_release(pause.until, lookahead + upcoming(queue.ordinary, now))
        and every job in queue.ordinary {
          if is_filler(job, queue, now) { not lookahead_allows(job, queue, now) }
        }
    } else {
      is_next_release(pause.until, queue.critical + lookahead)
    }
}

// Ordinary jobs are ready, but the cut-off allows none. The latest safe start is exact here too.
pub spec fn is_cut_off_pause(pause: Pause, queue: Queue, now: Int) -> Bool {
  not has_ready(queue.critical, now)
    and queue.ordinary.all(job => not cut_off_allows(job, queue, now))
    and is_most_urgent_ready(pause.held, queue.ordinary, now)
    and is_next_critical(pause.protects, queue)
    and is_next_release(pause.until, queue.critical + upcoming(queue.ordinary, now))
    and every start: Int {
      is_by_cut_off(start + pause.held.cost, queue) == (start <= pause.latest_safe_start)
    }
}

// Whatever a pause is for, it names a more urgent upcoming job, and ends by the release of that one
// and every other such job. The held job would still have been running at one of those releases.
pub spec fn ends_in_time(pause: Pause, queue: Queue, now: Int) -> Bool {
  jobs = queue.critical + queue.ordinary
  urgent = upcoming(jobs, now).filter(job => is_more_urgent(job, pause.held, queue))
  jobs.has(pause.protects)
    and is_more_urgent(pause.protects, pause.held, queue)
    and pause.latest_safe_start < now < pause.until <= pause.protects.release
    and is_by_every_release(pause.until, urgent)
    and not is_by_every_release(now + pause.held.cost, urgent)
}

// This is all that a pause has to meet.
pub spec fn is_right_pause(pause: Pause, queue: Queue, start: Int) -> Bool {
  ends_in_time(pause, queue, start)
    and (is_lookahead_pause(pause, queue, start) or is_cut_off_pause(pause, queue, start))
}

// No job is ready, and the sleep ends when one is.
pub spec fn is_right_sleep(until: Int, queue: Queue, now: Int) -> Bool {
  until > now and is_next_release(until, queue.critical + queue.ordinary)
}
