// What only the proof of a decision needs. It ties the code's running totals to the terms in
// rules.stet, and you don't have to read it to know what's claimed. None of this is compiled.
import ./idle { Job, Pause, no_limit }
import ./rules { Queue }

pub spec fn total_cost(jobs: [Job]) -> Int { jobs.sum(job => Int(job.cost)) }

pub spec fn first_release(jobs: [Job]) -> Int {
  claim rules.is_by_every_release(result, jobs)
  claim jobs.is_empty() or any job in jobs { result == job.release }

  last = jobs.last() else return no_limit
  min(first_release(jobs[..jobs.size - 1]), last.release)
}

// Jobs that wait for the processor either run back to back, or end when they would have anyway.
proof fn starting_later(jobs: [Job], now: Int, free_at: Int) {
  require jobs.size > 0, now <= first_release(jobs)
  claim rules.finish_time(jobs, free_at)
    == max(free_at + total_cost(jobs), rules.finish_time(jobs, now))
  claim rules.finish_time(jobs, now) >= first_release(jobs) + total_cost(jobs)

  if jobs.size > 1 { starting_later(jobs[..jobs.size - 1], now, free_at) }
}

// The time by which these upcoming jobs need the processor, for the sake of the last of them.
pub spec fn needed_by(jobs: [Job], now: Int) -> Int {
  last = jobs.last() else return no_limit
  if rules.finish_time(jobs, now) > last.deadline { return first_release(jobs) }
  last.deadline - total_cost(jobs)
}

pub proof fn needed_by_is_exact(jobs: [Job], now: Int, free_at: Int) {
  require jobs.size > 0, rules.is_by_every_release(now, jobs)
  claim rules.is_unharmed(jobs, free_at) == (free_at <= needed_by(jobs, now))
  claim needed_by(jobs, now) >= first_release(jobs)

  starting_later(jobs, now, free_at)
}

// The soonest that any of these upcoming jobs needs the processor.
pub spec fn soonest_need(jobs: [Job], now: Int) -> Int {
  if jobs.is_empty() { return no_limit }
  min(soonest_need(jobs[..jobs.size - 1], now), needed_by(jobs, now))
}

// The position of the first of them that needs it then.
pub spec fn tightest_at(jobs: [Job], now: Int) -> Int {
  claim jobs.is_empty() or 0 <= result < jobs.size

  if jobs.size <= 1 { return 0 }
  earlier = jobs[..jobs.size - 1]
  if needed_by(jobs, now) < soonest_need(earlier, now) {
    earlier.size
  } else {
    tightest_at(earlier, now)
  }
}

proof fn soonest_need_is_exact(jobs: [Job], now: Int, job: Job, start: Int) {
  require jobs.size > 0, not rules.has_ready(jobs, now)
  claim rules.is_safe_start(jobs, job, start) == (start + job.cost <= soonest_need(jobs, now))

  needed_by_is_exact(jobs, now, start + job.cost)
  earlier = jobs[..jobs.size - 1]
  if jobs.size > 1 { soonest_need_is_exact(earlier, now, job, start) }
}

pub proof fn safe_starts_are(jobs: [Job], now: Int, job: Job) {
  require not rules.has_ready(jobs, now)
  claim every start: Int {
    rules.is_safe_start(jobs, job, start)
      == (jobs.is_empty() or start + job.cost <= soonest_need(jobs, now))
  } by {
    if jobs.size > 0 { soonest_need_is_exact(jobs, now, job, start) }
  }
}

proof fn tightest_is_first(jobs: [Job], now: Int) {
  require jobs.size > 0

  spec at = tightest_at(jobs, now)
  claim soonest_need(jobs, now) == needed_by(jobs[..at + 1], now)
  claim every k in 0..jobs.size { soonest_need(jobs, now) <= needed_by(jobs[..k + 1], now) }
  claim every k in 0..at { soonest_need(jobs, now) < needed_by(jobs[..k + 1], now) }

  earlier = jobs[..jobs.size - 1]
  if jobs.size > 1 { tightest_is_first(earlier, now) }
}

pub proof fn tightest_is_harmed(jobs: [Job], now: Int, job: Job, free_at: Int) {
  require jobs.size > 0, not rules.has_ready(jobs, now)
  require jobs[tightest_at(jobs, now)] == job, free_at > soonest_need(jobs, now)
  claim rules.is_first_harmed(job, jobs, soonest_need(jobs, now) + 1)
  claim rules.is_shown_late(job, jobs, free_at)
  claim soonest_need(jobs, now) >= first_release(jobs)

  tightest_is_first(jobs, now)
  at = tightest_at(jobs, now)
  time = soonest_need(jobs, now)
  needed_by_is_exact(jobs[..at + 1], now, time + 1)
  needed_by_is_exact(jobs[..at + 1], now, free_at)
  prove every k in 0..at { rules.is_unharmed(jobs[..k + 1], time + 1) } by {
    needed_by_is_exact(jobs[..k + 1], now, time + 1)
  }
}

// In a kind's order, the upcoming jobs ahead of a ready one are just those with earlier deadlines.
pub proof fn passed_are_more_urgent(jobs: [Job], at: Int, now: Int) {
  require rules.is_in_order(jobs), 0 <= at < jobs.size, jobs[at].release <= now
  claim rules.upcoming(jobs[..at], now)
    == rules.upcoming(jobs, now).filter(job => job.deadline < jobs[at].deadline)

  deadline = jobs[at].deadline
  passed = rules.upcoming(jobs[..at], now)
  rest = rules.upcoming(jobs[at..], now)
  filter_all(passed, job => job.deadline < deadline)
  filter_none(rest, job => job.deadline < deadline)
}

// The job at `next` is the first of those that are released first, and `second` is the first
// release of any other.
pub spec fn are_first_two(jobs: [Job], next: Int, second: Int) -> Bool {
  first = jobs.get(next) else return jobs.is_empty() and second == no_limit
  first.release <= second
    and (every k in 0..next { first.release < jobs[k].release })
    and (every k, job in jobs { k == next or second <= job.release })
    and (second == no_limit or any k, job in jobs { k != next and second == job.release })
}

pub spec fn has_no_job_twice(queue: Queue) -> Bool {
  every job in queue.ordinary { not queue.critical.has(job) }
}

pub proof fn start_spares_urgent_jobs(job: Job, queue: Queue, now: Int) {
  require has_no_job_twice(queue), rules.is_right_start(job, queue, now)
  claim rules.spares_urgent_jobs(job, queue, now)

  lookahead = rules.lookahead_for(job, queue, now)
  prove every other in lookahead { not rules.shuts_out(job, now, other, queue) }
}

pub proof fn pause_ends_in_time(pause: Pause, queue: Queue, now: Int) {
  require has_no_job_twice(queue), 0 <= now <= no_limit
  require rules.is_lookahead_pause(pause, queue, now) or rules.is_cut_off_pause(pause, queue, now)
  claim rules.ends_in_time(pause, queue, now)
}

// No more urgent job is released during a pause, so its reason lasts until its end.
pub proof fn pause_stays_in_time(pause: Pause, queue: Queue, start: Int, now: Int) {
  require rules.ends_in_time(pause, queue, start), start <= now < pause.until
  claim rules.ends_in_time(pause, queue, now)
}
