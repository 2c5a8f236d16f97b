// Puts a comparison into words.

part of simulation

import unicode
import ./idle { TooLong, too_long }

// Lists each run's pauses, its late jobs and the jobs that it never started, and then both
// policies' misses side by side. It ends with a warning for each task that is too long for any gap.
pub fn Comparison.report(self) -> Text {
  claim never panics
  claim terminates

  score = @lookahead.score
  pauses = "{score.pauses.with_noun("pause", "pauses")}, for {score.paused_ticks} of {@end} ticks"
  var sections: List<Text> = [
    "With lookahead ({pauses}):\n{@incidents(@lookahead)}",
    "Always busy:\n{@incidents(@always_busy)}",
    "Missed deadlines:\n{@misses()}",
  ]

  warnings = too_long(@tasks).map(found => @warning(found))
  if not warnings.is_empty() { sections.push("Too long for any gap:\n{unpadded(warnings)}") }
  sections.join("\n")
}

fn Comparison.incidents(self, run: Run) -> Text {
  proved require run == @lookahead or run == @always_busy

  rows = run.events.filter_map(event => @incident(event))
  lines = @backlogs(run).map(backlog => @backlog_line(backlog))
  if rows.is_empty() and lines.is_empty() { return "no job ran late\n" }
  unicode.format_table(rows, [:right]) + unpadded(lines)
}

// A table of one column adds no padding, and replaces a name's control characters as the others do.
fn unpadded(lines: [Text]) -> Text { unicode.format_table(lines.map(line => [line]), [:left]) }

// A job whose deadline is after the run's end isn't judged, so it's left out here as in the
// tallies.
fn Comparison.incident(self, event: Event) -> List<Text>? {
  claim (result is none)
    == (event is :ran(start, job) and (start + job.cost <= job.deadline or job.deadline > @end))

  match event {
    :paused(start, pause) => {
      protects = "{@name(pause.protects)} (released {pause.protects.release}"
        + ", due {pause.protects.deadline})"
      ["{start}..{pause.until}", "pause", "{@name(pause.held)} waits to protect {protects}"]
    }
    :ran(start, job) => {
      finish = start + job.cost
      if finish <= job.deadline or job.deadline > @end { return none }
      ["{start}..{finish}", "late", "{@name(job)} was due at {job.deadline}"]
    }
  }
}

// One task's jobs that were due by a run's end, and never started.
data Backlog { task: Size, jobs: Int, first_due: Int }

// A task's jobs start in turn, so those that never started are its last ones that were due.
fn Comparison.backlogs(self, run: Run) -> List<Backlog> {
  proved require run == @lookahead or run == @always_busy

  // Each miss in the table is either a late job or in a backlog, and none is both.
  claim every index, tally in run.score.tallies {
    tally.missed
      == run_rules.jobs_late(run.events, index, @end)
        + result.sum(backlog => if backlog.task == index { backlog.jobs } else { 0 })
  }

  // No task is listed twice or for nothing, and its backlog begins with its next job.
  claim every k in 1..result.size { result[k - 1].task < result[k].task }
  claim every backlog in result {
    backlog.task < @tasks.size
      and backlog.jobs > 0
      and backlog.first_due == run_rules.nth_deadline(
        @tasks[backlog.task],
        run_rules.jobs_started(run.events, backlog.task),
      )
  }

  var started = List.filled(@tasks.size, 0)
  for at, event in run.events {
    invariant every index, count in started {
      count == run_rules.jobs_started(run.events[..at], index)
    }

    if event is :ran(_, job) { started[job.task] += 1 }
  }

  var backlogs = List<Backlog>()
  for index, task in @tasks {
    invariant every backlog in backlogs { backlog.task < index }
    invariant every other in 0..@tasks.size {
      backlogs.sum(backlog => if backlog.task == other { backlog.jobs } else { 0 })
        == if other < index {
          run.score.tallies[other].missed - run_rules.jobs_late(run.events, other, @end)
        } else {
          0
        }
    }

    spec policy: Policy = if run == @lookahead { :lookahead } else { :always_busy }
    proof run_rules.started_are_judged(
      run.events,
      @tasks,
      policy,
      @end,
      index,
      run.score.tallies[index].due,
    )
    jobs = run.score.tallies[index].due - started[index]
    if jobs > 0 {
      first_due = task.first_deadline() + started[index] * task.period
      backlogs.push(Backlog { task: index, jobs, first_due })
    }
  }

  backlogs
}

fn Comparison.backlog_line(self, backlog: Backlog) -> Text {
  // `with_noun` would put commas in the count.
  jobs = if backlog.jobs == 1 { "1 job" } else { "{backlog.jobs} jobs" }
  "never started: {@tasks[backlog.task].name}, {jobs}, first due at {backlog.first_due}"
}

fn Comparison.misses(self) -> Text {
  var rows: List<List<Text>> = [["task", "jobs due", "lookahead", "always busy"]]
  for index, task in @tasks {
    patient = @lookahead.score.tallies[index]
    busy = @always_busy.score.tallies[index]
    label = if task.critical { "{task.name} (critical)" } else { task.name }
    rows.push([label, "{patient.due}", "{patient.missed}", "{busy.missed}"])
  }

  unicode.format_table(rows, [:left, :right, :right, :right])
}

fn Comparison.warning(self, found: TooLong) -> Text {
  task = @tasks[found.task]
  "{task.name} costs {task.cost}, but at most {found.room} fits between two jobs of "
    + @tasks[found.other].name
}

fn Comparison.name(self, job: Job) -> Str { @tasks[job.task].name }
