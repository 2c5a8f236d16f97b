// Chooses what the processor does next, in one pass over the scheduler's order. It changes nothing.
import ./idle { Job, Pause, Scheduler, Time, no_limit }
import ./lemmas
import ./rules
import ./walk { Walk }

internal type Choice =
  // Start the job at this position in the order. The job comes along because looking it up again
  // makes a decision among a few tasks take about 5% longer.
  | start(Size, Job)
  | pause(Pause)
  | sleep(Int)

spec fn Choice.is_right(self, scheduler: Scheduler, now: Int) -> Bool {
  queue = scheduler.queue()
  match self {
    :start(at, job) => scheduler.order.get(at) == job and rules.is_right_start(job, queue, now)
    :pause(pause) =>
      rules.is_lookahead_pause(pause, queue, now) or rules.is_cut_off_pause(pause, queue, now)
    :sleep(until) => rules.is_right_sleep(until, queue, now)
  }
}

// If any critical job is ready, the most urgent of them is the candidate.
internal inline fn choose(scheduler: Scheduler, now: Time) -> Choice {
  claim result.is_right(scheduler, now)

  var critical = Walk(scheduler.order[..scheduler.critical_count], now)
  candidate = critical.find_ready() else return choose_ordinary(scheduler, critical)
  if critical.allows(candidate) { return :start(critical.at, candidate) }
  fill_wait(scheduler, critical, candidate)
}

// No critical job is ready, so the walk has passed them all. The candidate is the most urgent ready
// job, if that would end by the cut-off.
inline fn choose_ordinary(scheduler: Scheduler, critical: Walk) -> Choice {
  spec queue = scheduler.queue()
  spec now = critical.now

  proved require critical.jobs == queue.critical, critical.at == critical.jobs.size
  proved require not rules.has_ready(queue.critical, now)
  claim result.is_right(scheduler, now)

  proof filter_all(queue.critical, job => job.release > now)
  critical_release = critical.lookahead.next_release
  var ordinary = Walk(scheduler.order[scheduler.critical_count..], critical.now)
  most_urgent =
    ordinary.find_ready() else return :sleep(min(critical_release, ordinary.lookahead.next_release))

  latest_end = cut_off(scheduler, critical)
  if critical.now + most_urgent.cost <= latest_end {
    return start_or_hold(scheduler, ordinary, most_urgent, critical_release)
  }

  // That job has to wait for the next critical one anyway. So a job that is over by the critical
  // release can go ahead, and doesn't delay it.
  if ordinary.find_ready(ends_by: critical_release) is some(shorter) {
    return start_or_hold(scheduler, ordinary, shorter, critical_release)
  }

  :pause(Pause {
    held: most_urgent,
    latest_safe_start: latest_end - most_urgent.cost,
    protects: critical.jobs[critical.next_at],
    until: min(critical_release, ordinary.lookahead.next_release),
  })
}

// The lookahead has the last word on an ordinary candidate. No other job is tried.
inline fn start_or_hold(
  scheduler: Scheduler,
  ordinary: Walk,
  candidate: Job,
  critical_release: Int,
) -> Choice {
  spec queue = scheduler.queue()
  spec now = ordinary.now

  proved require not rules.has_ready(queue.critical, now), rules.is_candidate(candidate, queue, now)
  proved require queue.ordinary.get(ordinary.at) == candidate
  proved require ordinary.lookahead.jobs == rules.lookahead_for(candidate, queue, now)
  proved require critical_release == lemmas.first_release(queue.critical)
  claim result.is_right(scheduler, now)

  if ordinary.allows(candidate) {
    return :start(scheduler.critical_count + ordinary.at, candidate)
  }

  :pause(ordinary.hold(candidate, critical_release))
}

// How long the next critical job can be kept waiting. It has to be on time, and over before any
// other critical job is released, so that the wait changes nothing for those.
inline fn cut_off(scheduler: Scheduler, critical: Walk) -> Int {
  spec queue = scheduler.queue()

  proved require critical.jobs == queue.critical, critical.at == critical.jobs.size
  proved require not rules.has_ready(queue.critical, critical.now)
  claim every time: Int {
    if time <= no_limit { rules.is_by_cut_off(time, queue) == (time <= result) }
  }

  if critical.jobs.is_empty() { return no_limit }
  next = critical.jobs[critical.next_at]
  following_release = next.release + scheduler.periods[next.task]
  ends_by = min(next.deadline, min(critical.second_release, following_release))
  max(ends_by - next.cost, next.release)
}

// The lookahead holds a critical job. An ordinary one may start meanwhile, if it's over by the
// first release of any upcoming critical job. Only the most urgent such job is tried.
inline fn fill_wait(scheduler: Scheduler, critical: Walk, held: Job) -> Choice {
  spec queue = scheduler.queue()
  spec now = critical.now

  proved require critical.jobs == queue.critical,
    rules.is_most_urgent_ready(held, queue.critical, now)
  proved require critical.lookahead.jobs == rules.lookahead_for(held, queue, now)
  proved require not rules.lookahead_allows(held, queue, now)
  claim result.is_right(scheduler, now)

  var ordinary = Walk(scheduler.order[scheduler.critical_count..], critical.now)

  // This only saves time.
  if ordinary.jobs.is_empty() { return :pause(critical.hold(held, no_limit)) }

  if ordinary.find_ready(ends_by: critical.next_release()) is some(filler)
      and ordinary.allows(filler) {
    return :start(scheduler.critical_count + ordinary.at, filler)
  }

  :pause(critical.hold(held, ordinary.next_release()))
}
