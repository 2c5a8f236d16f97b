// A scheduler for periodic jobs that run to completion on one stack.
//
// It reads no clock and calls no job. Give it the time, do what it decides, and tell it when a job
// has finished. Times are in ticks, which may be of any length.

pub module

// With this limit, a time plus a period plus a deadline fits in an Int. It's 73 years of
// nanoseconds.
pub const max_ticks = 1 << 61

// A reading of the clock, which starts at 0.
pub type Time = Int where 0 <= it <= max_ticks

// A length of time.
pub type Span = Int where 1 <= it <= max_ticks

// Work that is released at `offset`, and then once in each `period`.
pub data Task {
  name: Text,
  period: Span,
  // The longest that one job takes.
  cost: Span,
  // How soon after its release a job has to finish. If it's none, that's one period.
  deadline: Span? = none,
  offset: Time = 0,
}

// One release of a task.
pub data Job {
  // The task's position in the list that the scheduler was given.
  task: Size,
  release: Int where 0 <= it <= 2 * max_ticks,
  // The job is late if it finishes after this time.
  deadline: Int where 0 <= it <= 3 * max_ticks,
  cost: Span,
}

pub type Decision =
  // Run this job to its end, and then call `finish`.
  | run(Job)
  // No job is ready. Ask again at this time, when the next one is released.
  | sleep(Int)
  // This job has started and hasn't finished, so nothing else may start.
  | busy(Job)

// A scheduler with no tasks would have no time to sleep until.
pub data NoTasks {}

NoTasks is Shown {
  fn text(self) -> Text { "a scheduler needs at least one task" }
}

pub type Scheduler {
  periods: List<Span>,
  // Each task's first job that hasn't started, kept sorted by `goes_before`.
  pub readonly order: List<Job>,
  pub readonly running: Job?,
}

// This is the only call that allocates.
pub fn Scheduler.new(tasks: [Task]) -> Scheduler fails NoTasks {
  if tasks.is_empty() { fail NoTasks {} }
  var order = List.filled_by(tasks.size, index => first_job(tasks[index], index))
  order.sort_with(goes_before)
  Scheduler { periods: tasks.map(task => task.period), order, running: none }
}

// Starts the most urgent job that is ready, whatever is about to be released.
internal fn Scheduler.decide_always_busy(edit self, now: Time) -> Decision {
  if @running is some(job) { return :busy(job) }
  var next_release = Int.max_value()
  for at in 0..@order.size {
    release = @order[at].release
    if release <= now { return :run(@start(at)) }
    next_release = min(next_release, release)
  }

  :sleep(next_release)
}

// Records that the running job has ended.
pub fn Scheduler.finish(edit self) {
  require @running is not none

  @running = none
}

// Marks a job as running, and gives its place in the order to its task's next job.
fn Scheduler.start(edit self, at: Size) -> Job {
  job = @order[at]
  period = @periods[job.task]
  next = Job { ..job, release: job.release + period, deadline: job.deadline + period }
  replace_in_order(edit @order, at, next)
  @running = job
  job
}

// Replaces the job at `at` with one that belongs there or later, and keeps the order sorted.
fn replace_in_order(edit order: [Job], at: Size, job: Job) {
  var hole = at
  while hole + 1 < order.size and goes_before(order[hole + 1], job) {
    order[hole] = order[hole + 1]
    hole += 1
  }

  order[hole] = job
}

// The earlier deadline goes first. A tie goes to the earlier release, and then to the earlier task.
fn goes_before(a: Job, b: Job) -> Bool {
  (a.deadline, a.release, a.task) < (b.deadline, b.release, b.task)
}

fn first_job(task: Task, index: Size) -> Job {
  deadline = task.offset + (task.deadline else task.period)
  Job { task: index, release: task.offset, deadline, cost: task.cost }
}
