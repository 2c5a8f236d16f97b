// A scheduler for periodic jobs that run to completion on one stack. It leaves the processor idle
// when starting a job now would make a more urgent one late. A critical job is more urgent than any
// ordinary one. Of two jobs of one kind, the more urgent is the one with the earlier deadline.
//
// It reads no clock and calls no job. Give it the time, do what it decides, and tell it when a job
// has finished. Times are in ticks, which may be of any length.

pub module

import ./choice { choose }
import ./lemmas
import ./restart_rules
import ./rules
import ./warning_rules

// With this limit, a deadline plus a cost fits in an Int. It's 36 years of nanoseconds.
pub const max_ticks = 1 << 60

// The clock's last reading, plus a period or an offset, plus a task's deadline.
internal const last_deadline = 3 * max_ticks

// This is later than any release or deadline. If a recursive spec function makes the call instead,
// an importer's prover doesn't know that it returns, and its `must` lines can't use our claims.
internal const no_limit = Int.max_value()

// A reading of the clock, which starts at 0.
pub type Time = Int where 0 <= it <= max_ticks

// A length of time.
pub type Span = Int where 1 <= it <= max_ticks

// Work that is released at `offset`, and then once in each `period`. After a restart, the offset
// counts from the restart's time.
pub data Task {
  name: Text,
  period: Span,
  // The longest time from the reading that starts a job until its end. A clock reads up to a tick
  // behind, so round the job's own time up, and add one tick.
  cost: Span,
  // How soon after its release a job has to finish. If it's none, that's one period.
  deadline: Span? = none,
  offset: Time = 0,
  // A critical task's jobs are more urgent than those of any ordinary task.
  critical: Bool = false,
}

internal fn Task.first_deadline(self) -> Int { @offset + (@deadline else @period) }

// One release of a task.
pub data Job {
  // The task's position in the list that the scheduler was given.
  task: Size,
  release: Int where 0 <= it <= 2 * max_ticks,
  // The job is late if it finishes after this time.
  deadline: Int where 0 <= it <= last_deadline,
  cost: Span,
}

// A deliberate wait while a job is ready.
pub data Pause {
  // The most urgent job that is ready, or the one that would have gone ahead of it.
  held: Job,
  // The last time at which the lookahead, or else the cut-off, would have let the held job start.
  // It's in the past, and may be before that job's release, or before 0.
  latest_safe_start: Int,
  // The upcoming job that the lookahead shows to be late if the held one starts now. It may show
  // it late after the pause too. Or else it's the next critical job, whose cut-off is too soon.
  protects: Job,
  // The first release of any upcoming job that is more urgent than the held one. If the held job is
  // critical, or the pause is for the cut-off, any ordinary release counts too, since that job may
  // fit.
  until: Int,
}

// A pause, and the time that it was decided for.
internal data Paused { start: Time, pause: Pause }

pub type Decision =
  // Run this job to its end, call `finish`, and wait out its whole cost before you ask again.
  | run(Job)
  // Stay idle on purpose, and ask again when the pause ends.
  | pause(Pause)
  // No job is ready. Ask again at this time, when the next one is released.
  | sleep(Int)
  // This job has started and hasn't finished, so nothing else may start.
  | busy(Job)

// A scheduler with no tasks would have no time to sleep until.
pub data NoTasks {}

NoTasks is Shown {
  fn text(self) -> Text { "a scheduler needs at least one task" }
}

pub type Scheduler {
  internal readonly periods: List<Span>,
  // Each task's first job that hasn't started. The first `critical_count` are the critical ones,
  // and each kind is kept sorted by `goes_before`.
  pub readonly order: List<Job>,
  pub readonly critical_count: Size,
  pub readonly running: Job?,
  // The last decision, if it was a pause and there has been no restart since.
  internal readonly paused: Paused?,
  // The order as it was made, so that a restart has nothing to sort. Without the Box, a long
  // simulated run takes about 2% longer.
  internal readonly first_order: Box<List<Job>>,
  // Which tasks are critical. Only proofs have this, so it takes no time or memory.
  internal readonly marks: ProofOnly<List<Bool>>,
}
  // A claim below says this too, but it takes a `where` to remove the guards on slicing the order.
  where critical_count <= order.size
  claim @order.size == @first_order.size == @marks.size == @periods.size
  claim @order.size > 0
  claim @critical_count <= @order.size
  claim rules.has_one_job_for_each_task(@order)
  claim every at, job in @order { @marks[job.task] == (at < @critical_count) }
  claim rules.is_in_order(@order[..@critical_count])
  claim rules.is_in_order(@order[@critical_count..])
  claim every job in @order { 1 <= job.deadline - job.release <= max_ticks }
  claim restart_rules.is_first_order(@first_order, @critical_count, @marks)
  // A pause that is kept is the one that the rules call for at its start.
  claim if @paused is some(kept) {
    @running is none and rules.is_right_pause(kept.pause, @queue(), kept.start)
  }
  // Nothing that came before has any effect on a restart.
  claim every pub method {
    @first_order == old @first_order and @critical_count == old @critical_count
  }
  // No call interrupts a started job, and that includes any call that's added later.
  claim every pub method except [finish] {
    if old @running is not none { @running == old @running }
  }
  // Until it has finished, only a restart changes anything else.
  claim every pub method except [finish, restart] {
    if old @running is not none { identical(self, old self) }
  }

internal spec fn Scheduler.queue(self) -> rules.Queue {
  rules.Queue {
    critical: @order[..@critical_count],
    ordinary: @order[@critical_count..],
    periods: @periods,
  }
}

// This is the scheduler's only call that allocates.
pub fn Scheduler.new(tasks: [Task]) -> Scheduler fails NoTasks {
  claim never panics
  claim terminates
  claim fails == tasks.is_empty()
  claim if succeeds {
    result.running is none
      and result.paused is none
      and result.first_order == result.order
      and result.periods == tasks.map(task => task.period)
      and result.marks == tasks.map(task => task.critical)
      and every job in result.order { rules.is_first_job(job, tasks[job.task]) }
  }

  if tasks.is_empty() { fail NoTasks {} }
  var order = first_jobs(tasks, critical: true)
  critical_count = order.size
  order.append(first_jobs(tasks, critical: false))
  Scheduler {
    periods: tasks.map(task => task.period),
    order,
    critical_count,
    running: none,
    paused: none,
    first_order: Box.of(order),
    marks: proof_only(tasks.map(task => task.critical)),
  }
}

// Starts the most urgent job that is ready, unless that would make a more urgent one late. An
// ordinary job also has to end by the next critical job's cut-off, or else a shorter one may go
// ahead of it. One may also fill the wait of a critical job that is held.
//
// Asking again for any time within a pause gives that same pause, so it's safe to ask early. Any
// other time cancels the pause, and is decided afresh.
// Without `inline`, a long simulated run takes about 25% longer.
pub inline fn Scheduler.decide(edit self, now: Time) -> Decision {
  claim never panics
  claim never allocates
  claim terminates

  spec queue = (old self).queue()

  // SPEC.md's first rule: a started job is never interrupted.
  claim if old @running is some(job) { result == :busy(job) } else { result is not :busy(_) }

  // Its second: every pause names the upcoming job that it protects, and ends by its release.
  claim if result is :pause(pause) { rules.ends_in_time(pause, queue, now) }

  // Its third: a job never starts if the lookahead shows that it would make a more urgent one late.
  claim if result is :run(job) { rules.lookahead_allows(job, queue, now) }

  // When each answer is given, and all that it changes.
  claim if old @paused is some(kept) and kept.start <= now < kept.pause.until {
    result == :pause(kept.pause) and identical(self, old self)
  } else {
    match result {
      :run(job) => rules.has_its_turn(job, queue, now)
        and rules.is_order_after_start(old @order, @order, job, @periods)
        and identical(self, Scheduler { ..old self, order: @order, running: job, paused: none })
      :pause(pause) => rules.is_right_pause(pause, queue, now)
        and identical(self, Scheduler { ..old self, paused: Paused { start: now, pause } })
      :sleep(until) => rules.is_right_sleep(until, queue, now)
        and identical(self, Scheduler { ..old self, paused: none })
      :busy(_) => identical(self, old self)
    }
  }

  // The harm that a start must never do, however the job was chosen.
  claim if result is :run(job) { rules.spares_urgent_jobs(job, queue, now) } by {
    if result is :run(job) { lemmas.start_spares_urgent_jobs(job, queue, now) }
  }

  if @running is some(job) { return :busy(job) }
  if @paused is some(Paused { start, pause }) and start <= now < pause.until {
    proof lemmas.pause_stays_in_time(pause, queue, start, now)
    return :pause(pause)
  }

  @paused = none
  match choose(self, now) {
    :start(at, job) => {
      @start(at, job)
      :run(job)
    }
    :pause(pause) => {
      proof lemmas.pause_ends_in_time(pause, queue, now)
      @paused = Paused { start: now, pause }
      :pause(pause)
    }
    :sleep(until) => :sleep(until)
  }
}

// Starts the most urgent job that is ready, whatever is about to be released.
internal fn Scheduler.decide_always_busy(edit self, now: Time) -> Decision {
  proved require @paused is none
  claim never panics
  claim terminates

  spec queue = (old self).queue()

  // Like `decide`, it interrupts no job. But it never pauses, and never lets a job go ahead of a
  // more urgent one that is ready.
  claim if old @running is some(job) { result == :busy(job) } else { result is not :busy(_) }
  claim match result {
    :run(job) => rules.is_most_urgent_ready(job, rules.contenders(queue, now), now)
      and rules.is_order_after_start(old @order, @order, job, @periods)
      and identical(self, Scheduler { ..old self, order: @order, running: job })
    :pause(_) => false
    :sleep(until) => rules.is_right_sleep(until, queue, now) and identical(self, old self)
    :busy(_) => identical(self, old self)
  }

  if @running is some(job) { return :busy(job) }
  var next_release = no_limit
  for at in 0..@order.size {
    invariant now < next_release == lemmas.first_release(@order[..at])

    job = @order[at]
    if job.release <= now {
      @start(at, job)
      return :run(job)
    }

    next_release = min(next_release, job.release)
  }

  :sleep(next_release)
}

// Records that the running job has ended.
pub fn Scheduler.finish(edit self) {
  require @running is not none
  claim never allocates
  claim identical(self, Scheduler { ..old self, running: none })

  @running = none
}

// Forgets any pause and every job that hasn't started, and releases each task's next one at `time`
// plus its offset. A job that is running isn't forgotten, so nothing else starts until `finish`.
pub fn Scheduler.restart(edit self, time: Time) {
  claim never panics
  claim never allocates
  claim terminates
  claim restart_rules.is_order_after_restart(@first_order, @order, time)
  claim identical(self, Scheduler { ..old self, order: @order, paused: none })

  @paused = none
  for at, job in @first_order {
    @order[at] = Job { ..job, release: job.release + time, deadline: job.deadline + time }
  }
}

// Marks a job as running, and gives its place in the order to its task's next job. Without
// `inline`, a decision among a few tasks takes about 5% longer.
inline fn Scheduler.start(edit self, at: Size, job: Job) {
  proved require @paused is none, @order.get(at) == job, job.release <= max_ticks
  claim rules.is_order_after_start(old @order, @order, job, @periods)
  claim identical(self, Scheduler { ..old self, order: @order, running: job })

  period = @periods[job.task]
  next = Job { ..job, release: job.release + period, deadline: job.deadline + period }
  end_of_kind = if at < @critical_count { @critical_count } else { @order.size }
  replace_in_order(edit @order[..end_of_kind], at, next)

  // Without this step, it takes a long search to prove that each task still has one job.
  prove every other in @order { other == next or (old @order).has(other) }
  @running = job
}

// Replaces the job at `at` with one that belongs there or later, and keeps the order sorted.
fn replace_in_order(edit order: [Job], at: Size, job: Job) {
  var hole = at
  while hole + 1 < order.size and goes_before(order[hole + 1], job) {
    order[hole] = order[hole + 1]
    hole += 1
  }

  order[hole] = job
}

// Within a kind, the earlier deadline goes first. A tie goes to the earlier release, and then to
// the earlier task. `decide` relies on that: a ready job is ahead of any upcoming one that is only
// as urgent.
fn goes_before(a: Job, b: Job) -> Bool {
  (a.deadline, a.release, a.task) < (b.deadline, b.release, b.task)
}

// The first job of each task of one kind, sorted.
fn first_jobs(tasks: [Task], critical: Bool) -> List<Job> {
  claim result.size == tasks.count(task => task.critical == critical)
  claim rules.is_in_order(result) and result.all_distinct(job => job.task)
  claim every job in result {
    tasks.get(job.task) is some(task)
      and task.critical == critical
      and rules.is_first_job(job, task)
  }

  var jobs = List<Job>()
  for index, task in tasks {
    invariant every job in jobs { job.task < index }

    if task.critical == critical { jobs.push(first_job(task, index)) }
  }

  jobs.sort_with(goes_before)
  jobs
}

fn first_job(task: Task, index: Size) -> Job {
  Job { task: index, release: task.offset, deadline: task.first_deadline(), cost: task.cost }
}

// A task that costs more than the room that another leaves. If it runs between two jobs in a row of
// that other task, the second is late. Both tasks are positions in the list that was given.
pub data TooLong {
  task: Size,
  // Of the other tasks, the one that leaves the least room, or the first such in a tie.
  other: Size,
  room: Int,
}

// Lists the tasks that fit in no gap, in order. An empty answer doesn't promise that deadlines are
// met.
pub fn too_long(tasks: [Task]) -> List<TooLong> {
  claim never panics
  claim terminates
  claim every index in 0..tasks.size {
    result.any(found => found.task == index) == warning_rules.is_too_long(index, tasks)
  }

  claim every k in 1..result.size { result[k - 1].task < result[k].task }
  claim every found in result { warning_rules.is_right_warning(found, tasks) }

  // A task isn't held to its own room, so the tightest one is held to the runner-up's.
  tightest = least_room(tasks, except: none) else return []
  runner_up = least_room(tasks, except: tightest) else return []

  var found = List<TooLong>()
  for index, task in tasks {
    invariant every warning in found {
      warning.task < index and warning_rules.is_right_warning(warning, tasks)
    }

    other = if index == tightest { runner_up } else { tightest }
    room = tasks[other].room()
    if task.cost > room { found.push(TooLong { task: index, other, room }) }
  }

  found
}

// The position of the first task that leaves the least room.
fn least_room(tasks: [Task], except: Size?) -> Size? {
  claim warning_rules.is_least_room(result, tasks, except)

  var least: Size? = none
  for index, task in tasks {
    if index == except { continue }
    if least is some(at) and tasks[at].room() <= task.room() { continue }
    least = index
  }

  least
}

// The time between a job that starts at its release, and a next one that ends at its deadline.
fn Task.room(self) -> Int { max(@period + (@deadline else @period) - 2 * @cost, 0) }
