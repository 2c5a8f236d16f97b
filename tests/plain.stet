// A slow and obvious scheduler, for the tests to compare with. It keeps no order, and works
// everything out again for each new decision.
import idle { Decision, Job, Pause, Task }

pub type Plain {
  tasks: List<Task>,
  started: List<Int>,
  running: Job? = none,
  origin: Int = 0,
  // The last new decision since any restart, and the time that it was for.
  last: (Int, Decision)? = none,
}

pub fn Plain.new(tasks: [Task]) -> Plain { Plain { tasks, started: List.filled(tasks.size, 0) } }

pub fn Plain.finish(edit self) { @running = none }

pub fn Plain.restart(edit self, time: Int) {
  @started.fill(0)
  @origin = time
  @last = none
}

pub fn Plain.decide(edit self, now: Int, looks_ahead: Bool = true) -> Decision {
  if @running is some(job) { return :busy(job) }
  if @last is some((start, :pause(pause))) and start <= now < pause.until { return :pause(pause) }
  decision = @work_out(now, looks_ahead)
  @last = (now, decision)
  decision
}

fn Plain.work_out(edit self, now: Int, looks_ahead: Bool) -> Decision {
  jobs = List
    .filled_by(@tasks.size, index => nth_job(@tasks, index, @started[index], @origin))
    .sorted_by(job => (not @is_critical(job), job.deadline, job.release, job.task))

  ready = jobs.first_where(job => job.release <= now) else return :sleep(first_release(jobs))
  if not looks_ahead { return @start(ready) }
  upcoming = jobs.filter(job => job.release > now)
  critical = jobs.filter(job => @is_critical(job))
  if critical.is_empty() {
    return :pause(@hold(ready, upcoming, now) else return @start(ready))
  }

  if @is_critical(ready) {
    pause = @hold(ready, upcoming, now) else return @start(ready)
    gap_end = first_release(critical.filter(job => job.release > now))
    ordinary = jobs.filter(job => not @is_critical(job))
    filler = ordinary.first_where(job => job.release <= now and now + job.cost <= gap_end)
    if filler is some(job) and @hold(job, upcoming, now) is none { return @start(job) }
    until = first_release(ordinary.filter(job => job.release > now) + [pause.protects])
    return :pause(Pause { ..pause, until: min(pause.until, until) })
  }

  next = critical.min_by(job => job.release) else panic("there is a critical job")
  cut_off = @cut_off(next, critical)
  fitting = jobs.filter(job => job.release <= now and now + job.cost <= next.release)
  if now + ready.cost > cut_off and fitting.is_empty() {
    latest_safe_start = cut_off - ready.cost
    until = first_release(upcoming)
    return :pause(Pause { held: ready, latest_safe_start, protects: next, until })
  }

  candidate = if now + ready.cost <= cut_off { ready } else { fitting[0] }
  pause = @hold(candidate, upcoming, now) else return @start(candidate)
  :pause(Pause { ..pause, until: min(pause.until, next.release) })
}

fn Plain.cut_off(self, next: Job, critical: [Job]) -> Int {
  task = @tasks[next.task]
  following_release = @origin + task.offset + (@started[next.task] + 1) * task.period
  var starts: List<Int> = [next.deadline - next.cost, following_release - next.cost]
  for other in critical {
    if other != next { starts.push(other.release - next.cost) }
  }

  latest = starts.min() else panic("there is always a deadline")
  if latest < next.release { next.release } else { latest }
}

fn Plain.is_critical(self, job: Job) -> Bool { @tasks[job.task].critical }

// The pause that the lookahead calls for, if any.
fn Plain.hold(self, ready: Job, upcoming: [Job], now: Int) -> Pause? {
  urgent = upcoming.filter(
    job => @is_critical(job) == @is_critical(ready) and job.deadline < ready.deadline
  )

  starts = List.filled_by(urgent.size, at => latest_safe_start(ready, urgent[..at + 1]))
  at = try starts.find_min_by(start => start)
  if starts[at] >= now { return none }
  until = first_release(urgent)
  Pause { held: ready, latest_safe_start: starts[at], protects: urgent[at], until }
}

fn Plain.start(edit self, ready: Job) -> Decision {
  @started[ready.task] += 1
  @running = ready
  :run(ready)
}

// A task's job in a timetable that starts at `origin`, where the first job's number is 0.
pub fn nth_job(tasks: [Task], index: Size, number: Int, origin: Int = 0) -> Job {
  task = tasks[index]
  release = origin + task.offset + number * task.period
  deadline = release + (task.deadline else task.period)
  Job { task: index, release, deadline, cost: task.cost }
}

// Searches by halves for the last time at which `ready` could end, and either be out of the way
// before any of these jobs is released, or leave time to run them all in order.
fn latest_safe_start(ready: Job, jobs: [Job]) -> Int {
  deadline = jobs[jobs.size - 1].deadline
  var safe = first_release(jobs), too_late: Int = deadline
  while too_late - safe > 1 {
    middle = safe + (too_late - safe) / 2
    if played_out(jobs, middle) <= deadline { safe = middle } else { too_late = middle }
  }

  safe - ready.cost
}

// A few of the largest costs add up to more than an Int holds.
fn played_out(jobs: [Job], free_at: Int) -> i128 {
  var now: i128 = free_at
  for job in jobs { now = max(now, i128(job.release)) + i128(job.cost) }
  now
}

fn first_release(jobs: [Job]) -> Int {
  jobs.map(job => Int(job.release)).min() else panic("there is always a job")
}
