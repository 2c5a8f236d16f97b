import idle { Job, Task, max_ticks, too_long }
import random
import ../simulation { Run, compare }
import ./helpers { critical, task }
import ./plain { nth_job }
import ./samples { Mix, random_tasks }

const billing = Task { name: "billing", period: 40, cost: 8 }
const check = Task { name: "check", period: 20, cost: 2, deadline: 5, offset: 4 }

test "the report shows each pause, each late job and both policies' misses" {
  expect compare([billing, check], 80).report() == """
    With lookahead (2 pauses, for 8 of 80 ticks):
      0..4  pause  billing waits to protect check (released 4, due 9)
    40..44  pause  billing waits to protect check (released 44, due 49)

    Always busy:
     8..10  late  check was due at 9
    48..50  late  check was due at 49

    Missed deadlines:
    task     jobs due  lookahead  always busy
    billing         2          0            0
    check           4          0            2

    """
}

test "the report says so if a run has nothing to show" {
  expect compare([check], 80).report().contains("for 0 of 80 ticks):\nno job ran late\n")
}

// The lines under the heading that starts with these words.
fn section(report: Str, heading: Str) -> List<Text> {
  text = report.split_text("\n\n").first_where(part => part.starts_with(heading))
    else panic("no such heading")
  text.lines()[1..].map(line => "{line}")
}

const long_billing = Task { name: "billing", period: 100, cost: 30 }
const fast_check = Task { name: "check", period: 10, cost: 2, deadline: 5, offset: 1 }

test "the report shows the checks that billing kept from starting" {
  report = compare([long_billing, fast_check], 30).report()
  expect section(report, "Always busy") == ["never started: check, 3 jobs, first due at 6"]
  expect section(report, "With lookahead") == [
    "  0..1  pause  billing waits to protect check (released 1, due 6)",
    " 3..11  pause  billing waits to protect check (released 11, due 16)",
    "13..21  pause  billing waits to protect check (released 21, due 26)",
    "23..31  pause  billing waits to protect check (released 31, due 36)",
  ]
}

test "a job isn't shown as never started unless the run reaches its deadline" {
  expect section(compare([long_billing, fast_check], 6).report(), "Always busy")
    == ["never started: check, 1 job, first due at 6"]
  expect section(compare([long_billing, fast_check], 5).report(), "Always busy")
    == ["no job ran late"]
}

test "jobs that never started come after the late ones, and don't change their padding" {
  tasks = [Task { ..long_billing, cost: 22 }, Task { ..fast_check, period: 20 }]
  expect compare(tasks, 106).report() == """
    With lookahead (5 pauses, for 73 of 106 ticks):
        0..1  pause  billing waits to protect check (released 1, due 6)
       3..21  pause  billing waits to protect check (released 21, due 26)
      23..41  pause  billing waits to protect check (released 41, due 46)
      43..61  pause  billing waits to protect check (released 61, due 66)
      63..81  pause  billing waits to protect check (released 81, due 86)
     83..105  late   billing was due at 100
    105..107  late   check was due at 106

    Always busy:
    22..24  late  check was due at 6
    never started: check, 1 job, first due at 106

    Missed deadlines:
    task     jobs due  lookahead  always busy
    billing         1          1            0
    check           6          1            2

    Too long for any gap:
    billing costs 22, but at most 21 fits between two jobs of check

    """
}

test "only the report's table shows that a task is critical" {
  tasks = [
    Task { name: "check", period: 20, cost: 2, deadline: 6, critical: true },
    Task { name: "billing", period: 30, cost: 23 },
  ]

  expect compare(tasks, 40).report() == """
    With lookahead (2 pauses, for 36 of 40 ticks):
     2..20  pause  billing waits to protect check (released 20, due 26)
    22..40  pause  billing waits to protect check (released 40, due 46)
    never started: billing, 1 job, first due at 30

    Always busy:
    25..27  late  check was due at 26

    Missed deadlines:
    task              jobs due  lookahead  always busy
    check (critical)         2          0            1
    billing                  1          1            0

    Too long for any gap:
    billing costs 23, but at most 22 fits between two jobs of check

    """
}

test "the report shows a wait that a job partly fills as two pauses" {
  tasks = [
    critical("check", 20, 2, 5, offset: 10),
    critical("billing", 100, 15),
    task("lamp", 100, 2, offset: 4),
  ]
  expect compare(tasks, 20).report().split_text("\n\n").first() == """
    With lookahead (2 pauses, for 8 of 20 ticks):
     0..4  pause  billing waits to protect check (released 10, due 15)
    6..10  pause  billing waits to protect check (released 10, due 15)
    """
}

test "a task that just fits gets no warning" {
  tasks = [Task { ..long_billing, cost: 21 }, Task { ..fast_check, period: 20 }]
  expect compare(tasks, 200).report() == """
    With lookahead (2 pauses, for 2 of 200 ticks):
        0..1  pause  billing waits to protect check (released 1, due 6)
    100..101  pause  billing waits to protect check (released 101, due 106)

    Always busy:
      21..23  late  check was due at 6
    121..123  late  check was due at 106

    Missed deadlines:
    task     jobs due  lookahead  always busy
    billing         2          0            0
    check          10          0            2

    """
}

test "the report ends with the warning, however short the run" {
  report = compare([long_billing, fast_check], each(0, 5, 6, 30)).report()
  warning = "billing costs 30, but at most 11 fits between two jobs of check"
  expect report.ends_with("\n\nToo long for any gap:\n{warning}\n")
}

test "the warnings are in the order of the tasks, and aren't padded" {
  tasks = [
    long_billing,
    Task { name: "current", period: 25, cost: 3 },
    Task { name: "check", period: 20, cost: 2, deadline: 6 },
    Task { name: "watch", period: 22, cost: 1, deadline: 2 },
    Task { name: "log", period: 200, cost: 50 },
  ]

  expect section(compare(tasks, 200).report(), "Too long") == [
    "billing costs 30, but at most 22 fits between two jobs of check",
    "log costs 50, but at most 22 fits between two jobs of check",
  ]
}

test "a task can keep its own job from starting" {
  report = compare([Task { name: "slow", period: 10, cost: 12 }], 60).report()
  expect not report.contains("Too long")
  expect section(report, each("With lookahead", "Always busy")) == [
    " 0..12  late  slow was due at 10",
    "12..24  late  slow was due at 20",
    "24..36  late  slow was due at 30",
    "36..48  late  slow was due at 40",
    "48..60  late  slow was due at 50",
    "never started: slow, 1 job, first due at 60",
  ]
}

test "the report counts any number of jobs that never started at once" {
  hog = Task { name: "hog", period: max_ticks, cost: max_ticks, deadline: 1 }
  fast = Task { name: "fast", period: 1, cost: 1, offset: 1 }
  report = compare([hog, fast], max_ticks).report()
  expect section(report, each("With lookahead", "Always busy")) == [
    "0..1152921504606846976  late  hog was due at 1",
    "never started: fast, 1152921504606846975 jobs, first due at 2",
  ]

  expect section(report, "Too long") == [
    "hog costs 1152921504606846976, but at most 0 fits between two jobs of fast",
    "fast costs 1, but at most 0 fits between two jobs of hog",
  ]
}

test "a task's name can't add a line to the report" {
  report = compare([long_billing, Task { ..fast_check, name: "a\nb" }], 6).report()
  expect section(report, "Always busy") == ["never started: a\u{FFFD}b, 1 job, first due at 6"]
  expect section(report, "Too long")
    == ["billing costs 30, but at most 11 fits between two jobs of a\u{FFFD}b"]
}

test "a job isn't shown as late unless the run reaches its deadline" {
  slow = Task { name: "slow", period: 10, cost: 12 }
  expect not compare([slow], 9).report().contains("was due")
  expect compare([slow], 10).report().contains("0..12  late  slow was due at 10")
}

test "the report has a line for every pause" (seed: u32) {
  var rng = random.new(seed)
  both = compare(each(Mix.all).marked(random_tasks(edit rng), edit rng), 300)
  pauses = both.lookahead.events.count(event => event is :paused(_, _))
  expect both.report().count("waits to protect") == pauses
}

test "the report says what the comparison holds, and nothing else" (seed: u32, end: u8) {
  var rng = random.new(seed)
  tasks = each(Mix.all).marked(random_tasks(edit rng), edit rng)
  both = compare(tasks, end)
  score = both.lookahead.score
  noun = if score.pauses == 1 { "pause" } else { "pauses" }
  var lines: List<Text> = [
    "With lookahead ({score.pauses} {noun}, for {score.paused_ticks} of {end} ticks):",
  ]
  lines.append(incident_lines(both.lookahead, tasks, end))
  lines.append(["", "Always busy:"])
  lines.append(incident_lines(both.always_busy, tasks, end))
  lines.append(["", "Missed deadlines:", "task jobs due lookahead always busy"])
  for index, tally in score.tallies {
    busy = both.always_busy.score.tallies[index]
    mark = if tasks[index].critical { " (critical)" } else { "" }
    lines.push("{tasks[index].name}{mark} {tally.due} {tally.missed} {busy.missed}")
  }

  for at, found in too_long(tasks) {
    if at == 0 { lines.append(["", "Too long for any gap:"]) }
    long = tasks[found.task]
    room = "at most {found.room} fits between two jobs of {tasks[found.other].name}"
    lines.push("{long.name} costs {long.cost}, but {room}")
  }

  // The first test checks the padding.
  expect both.report().lines().map(line => line.words().list().join(" ")) == lines
}

fn incident_lines(run: Run, tasks: [Task], end: Size) -> List<Text> {
  var lines = List<Text>()
  for event in run.events {
    if event is :paused(start, pause) {
      job = pause.protects
      names = "{tasks[pause.held.task].name} waits to protect {tasks[job.task].name}"
      times = "released {job.release}, due {job.deadline}"
      lines.push("{start}..{pause.until} pause {names} ({times})")
    } else if event is :ran(start, job) and job.deadline < min(start + job.cost, end + 1) {
      name = tasks[job.task].name
      lines.push("{start}..{start + job.cost} late {name} was due at {job.deadline}")
    }
  }

  for index, task in tasks {
    unstarted = jobs_due(tasks, index, end)
      .filter(job => not run.events.any(event => event is :ran(_, ran) and ran == job))
    if unstarted.first() is some(first) {
      jobs = if unstarted.size == 1 { "job" } else { "jobs" }
      lines.push(
        "never started: {task.name}, {unstarted.size} {jobs}, first due at {first.deadline}"
      )
    }
  }

  if lines.is_empty() { ["no job ran late"] } else { lines }
}

// No more than one of a task's jobs is due in each tick.
fn jobs_due(tasks: [Task], index: Size, end: Size) -> List<Job> {
  List.filled_by(end, number => nth_job(tasks, index, number)).filter(job => job.deadline <= end)
}

test "the report shows a job that ends after the clock's last tick" {
  hog = Task { name: "hog", period: max_ticks, cost: max_ticks, deadline: 1, offset: max_ticks - 1 }
  line = "{max_ticks - 1}..{2 * max_ticks - 1}  late  hog was due at {max_ticks}\n"
  expect compare([hog], max_ticks).report().count(line) == 2
}

// This reads the report as a user would, and holds each section against the table.
test "each miss that the report's table counts is shown exactly once" (seed: u32, end: u8) {
  var rng = random.new(seed)
  tasks = each(Mix.all).marked(random_tasks(edit rng), edit rng)
  both = compare(tasks, end)
  report = both.report()
  (heading, run, column) =
    each(("With lookahead", both.lookahead, 3), ("Always busy", both.always_busy, 4))
  lines = section(report, heading)
  for index, task in tasks {
    shown = lines.flat_map(line => deadlines_shown(line, task))
    row = section(report, "Missed deadlines")[index + 1]
    expect shown.size == number_in(row, if task.critical { column + 1 } else { column })
    expect shown == deadlines_missed(run, tasks, index, end)
    if not shown.is_empty() { expect not lines.has("no job ran late") }
  }
}

// The deadlines that a line says this task missed. A sample task's name is two words.
fn deadlines_shown(line: Str, task: Task) -> List<Int> {
  if line.contains("{task.name} was due at") { return [number_in(line, 7)] }
  if not line.starts_with("never started: {task.name},") { return [] }
  List.filled_by(number_in(line, 4), later => number_in(line, 9) + later * task.period)
}

fn number_in(line: Str, word: Int) -> Int {
  line.words().get(word)?.to_int() else panic("no number there")
}

fn deadlines_missed(run: Run, tasks: [Task], index: Size, end: Size) -> List<Int> {
  jobs_due(tasks, index, end).filter(job => not is_on_time(job, run)).map(job => Int(job.deadline))
}

fn is_on_time(job: Job, run: Run) -> Bool {
  run.events.any(
    event => event is :ran(start, ran) and ran == job and start + job.cost <= job.deadline
  )
}
