import idle { Span, Task, Time }
import random
import ../simulation { Run, compare }
import ./samples { random_tasks }

fn task(name: Str, period: Span, cost: Span, deadline: Span? = none, offset: Time = 0) -> Task {
  Task { name, period, cost, deadline, offset }
}

fn critical(name: Str, period: Span, cost: Span, deadline: Span? = none, offset: Time = 0) -> Task {
  Task { name, period, cost, deadline, offset, critical: true }
}

// One line for each event. A pause's line ends with its latest safe start.
fn lines(run: Run, tasks: [Task]) -> List<Text> {
  run.events.map(event => match event {
    :ran(start, job) => "{start}..{start + job.cost} {tasks[job.task].name}"
    :paused(start, pause) => "{start}..{pause.until} hold {tasks[pause.held.task].name}"
      + " for {tasks[pause.protects.task].name} ({pause.latest_safe_start})"
  })
}

fn timeline(tasks: [Task], end: Time) -> List<Text> { lines(compare(tasks, end).lookahead, tasks) }

fn misses(run: Run) -> List<Int> { run.score.tallies.map(tally => tally.missed) }

test "a critical job goes first, and isn't held for an ordinary one" {
  tasks = [critical("meter", 50, 5), task("lamp", 50, 1, 2), task("beep", 50, 1, 1, offset: 2)]
  both = compare(tasks, 50)
  run = each(both.lookahead, both.always_busy)
  expect lines(run, tasks) == ["0..5 meter", "5..6 lamp", "6..7 beep"]
  expect misses(run) == [0, 1, 1]
}

test "no ordinary job fills a pause that holds a critical one" {
  tasks = [critical("check", 20, 2, 3, offset: 4), critical("meter", 50, 8), task("lamp", 50, 1)]
  expect timeline(tasks, 20)
    == ["0..4 hold meter for check (-3)", "4..6 check", "6..14 meter", "14..15 lamp"]
}

test "a pause for an ordinary job ends by the next critical job's release" {
  check = critical("check", 20, 2, 6, offset: 10)
  tasks = [check, task("billing", 100, 14), task("beep", 50, 1, 1, offset: 12)]
  expect timeline(tasks, 30)
    == ["0..10 hold billing for beep (-2)", "10..12 check", "12..13 beep", "13..27 billing"]
}

test "marking every task critical changes no event and no score" (seed: u32, end: u8) {
  var rng = random.new(seed)
  tasks = random_tasks(edit rng)
  unmarked = compare(tasks, end)
  marked = compare(tasks.map(one => Task { ..one, critical: true }), end)
  expect marked.lookahead == unmarked.lookahead and marked.always_busy == unmarked.always_busy
}
