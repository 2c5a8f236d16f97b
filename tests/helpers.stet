// Short ways for the tests to write a task, and to look at a job or a run.
import idle { Span, Task, Time }
import ../simulation { Run }

pub fn task(name: Str, period: Span, cost: Span, deadline: Span? = none, offset: Time = 0) -> Task {
  Task { name, period, cost, deadline, offset }
}

pub fn critical(
  name: Str,
  period: Span,
  cost: Span,
  deadline: Span? = none,
  offset: Time = 0,
) -> Task {
  Task { ..task(name, period, cost, deadline, offset), critical: true }
}

// How many jobs each task missed.
pub fn misses(run: Run) -> List<Int> { run.score.tallies.map(tally => tally.missed) }
