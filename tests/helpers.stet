// Short ways for the tests to write a task, and to look at a job or a run.
import idle { Job, Pause, Span, Task, Time }
import ../simulation { Run }

pub fn task(name: Str, period: Span, cost: Span, deadline: Span? = none, offset: Time = 0) -> Task {
  Task { name, period, cost, deadline, offset }
}

pub fn critical(
  name: Str,
  period: Span,
  cost: Span,
  deadline: Span? = none,
  offset: Time = 0,
) -> Task {
  Task { ..task(name, period, cost, deadline, offset), critical: true }
}

// How many jobs each task missed.
pub fn misses(run: Run) -> List<Int> { run.score.tallies.map(tally => tally.missed) }

// The more urgent job has the lesser value. Two jobs may be equally urgent.
pub fn urgency(job: Job, tasks: [Task]) -> (Bool, Int) {
  (not tasks[job.task].critical, job.deadline)
}

// Puts jobs in order of urgency, and breaks the ties.
pub fn rank(job: Job, tasks: [Task]) -> ((Bool, Int), Int, Int) {
  (urgency(job, tasks), job.release, job.task)
}

// Stretches every time by `factor`, and then moves it `delay` ticks later.
pub data Retiming { factor: Int = 1, delay: Int = 0 }

pub fn Retiming.time(self, time: Int) -> Int { time * @factor + @delay }

pub fn Retiming.job(self, job: Job) -> Job {
  Job {
    ..job,
    release: @time(job.release),
    deadline: @time(job.deadline),
    cost: job.cost * @factor,
  }
}

pub fn Retiming.pause(self, pause: Pause) -> Pause {
  Pause {
    held: @job(pause.held),
    latest_safe_start: @time(pause.latest_safe_start),
    protects: @job(pause.protects),
    until: @time(pause.until),
  }
}
