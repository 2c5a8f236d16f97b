// The terms that the claims about a restart are written in. None of this is compiled, and it calls
// none of the code that it judges.
import ./idle { Job, Task, max_ticks }
import ./rules

// These are the same jobs in the same order, with every time later by `ticks`.
pub spec fn is_order_after_restart(before: [Job], after: [Job], ticks: Int) -> Bool {
  after.size == before.size and every at, job in after {
    job.task == before[at].task
      and job.release == before[at].release + ticks
      and job.deadline == before[at].deadline + ticks
      and job.cost == before[at].cost
  }
}

// `job` is one of those that its task releases in a timetable that starts at `time`.
pub spec fn is_on_timetable(job: Job, tasks: [Task], time: Int) -> Bool {
  task = tasks.get(job.task) else return false
  since_first = job.release - (time + task.offset)
  since_first >= 0
    and since_first % task.period == 0
    and job.deadline == job.release + (task.deadline else task.period)
    and job.cost == task.cost
}

// These jobs keep the rules for a scheduler's order, wherever a restart moves them to.
pub spec fn is_first_order(jobs: [Job], critical_count: Int, marks: [Bool]) -> Bool {
  opaque

  0 <= critical_count <= jobs.size == marks.size
    and rules.has_one_job_for_each_task(jobs)
    and rules.is_in_order(jobs[..critical_count])
    and rules.is_in_order(jobs[critical_count..])
    and every at, job in jobs {
      marks[job.task] == (at < critical_count)
        and job.release <= max_ticks
        and 1 <= job.deadline - job.release <= max_ticks
    }
}
