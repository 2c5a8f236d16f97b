import idle { Job, Scheduler, Task, Time, max_ticks }
import random
import ../simulation { compare }
import ./controller { follow, steps_of, timeline }
import ./helpers { critical, misses, rank, task }
import ./plain { nth_job }
import ./samples { Mix, crowded_tasks, gapped_tasks, held_tasks, random_tasks }

// The timeline of a run with the lookahead.
fn simulated(tasks: [Task], end: Time) -> List<Text> {
  timeline(steps_of(compare(tasks, end).lookahead), tasks)
}

test "a critical job goes first, and isn't held for an ordinary one" {
  tasks = [critical("meter", 50, 5), task("lamp", 50, 1, 2), task("beep", 50, 1, 1, offset: 2)]
  both = compare(tasks, 50)
  run = each(both.lookahead, both.always_busy)
  expect timeline(steps_of(run), tasks) == ["0..5 meter", "5..6 lamp", "6..7 beep"]
  expect misses(run) == [0, 1, 1]
}

test "a held critical job starts at the same time when an ordinary one fills its wait" {
  tasks = [critical("check", 20, 2, 3, offset: 4), critical("meter", 50, 8), task("lamp", 50, 1)]
  expect simulated(tasks, 20)
    == ["0..1 lamp", "1..4 hold meter for check (-3)", "4..6 check", "6..14 meter"]
}

test "ordinary work goes on while a critical job that fits in no gap is held" {
  tasks = [
    critical("check", 20, 2, 6),
    critical("poll", 20, 1, 5, offset: 12),
    critical("billing", 1000, 15),
    task("current", 25, 3, offset: 2),
  ]

  expect simulated(tasks, 30) == [
    "0..2 check",
    "2..5 current",
    "5..12 hold billing for poll (1)",
    "12..13 poll",
    "13..20 hold billing for check (9)",
    "20..22 check",
    "22..27 hold billing for poll (21)",
    "27..30 current",
  ]

  run = compare(tasks, 10_000).lookahead
  expect run.score.pauses == 1090 and run.score.paused_ticks == 7158
  expect misses(run) == [9, 0, 10, 0]
}

// At 0, the lookahead holds billing for the check.
const held: List<Task> = [critical("check", 20, 2, 5, offset: 10), critical("billing", 100, 15)]

test "an ordinary job that is over by the next critical release fills the wait" {
  expect simulated(held + [task("log", 100, 10)], 27)
    == ["0..10 log", "10..12 check", "12..27 billing"]
}

test "two ordinary jobs may fill one wait, if the second is over by the critical release too" {
  tasks = held + [task("upload", 100, 4, 50)]
  expect simulated(tasks + [task("log", 100, 6)], 27)
    == ["0..4 upload", "4..10 log", "10..12 check", "12..27 billing"]
  expect simulated(tasks + [task("log", 100, 7)], 10)
    == ["0..4 upload", "4..10 hold billing for check (-2)"]
}

test "a pause takes up what two fillers leave of a wait, and saves the check from its misses" {
  tasks = held + [task("upload", 100, 4, 50), task("current", 25, 3, offset: 4)]
  expect simulated(tasks, 27) == [
    "0..4 upload",
    "4..7 current",
    "7..10 hold billing for check (-2)",
    "10..12 check",
    "12..27 billing",
  ]

  both = compare(tasks, 10_000)
  expect both.lookahead.score.pauses == 100 and both.lookahead.score.paused_ticks == 300
  expect misses(both.lookahead) == [0, 0, 0, 0]
  expect misses(both.always_busy) == [100, 0, 0, 0] and both.always_busy.score.tallies[0].due == 500
}

test "a pause that holds a critical job ends at an ordinary release, and that job fills the wait" {
  tasks = held + [task("lamp", 100, 2, offset: 4)]
  var scheduler = Scheduler(tasks)
  for now in [0, 3] {
    expect timeline(follow(edit scheduler, now, 4), tasks)
      == ["{now}..4 hold billing for check (-2)"]
  }

  expect timeline(follow(edit scheduler, 4, 10), tasks)
    == ["4..6 lamp", "6..10 hold billing for check (-2)"]
}

test "the most urgent ordinary job that fits is the one that fills the wait" {
  expect simulated(held + [task("upload", 100, 11, 50), task("log", 100, 3)], 27)
    == ["0..3 log", "3..10 hold billing for check (-2)", "10..12 check", "12..27 billing"]
}

test "a job doesn't fill the wait if its own lookahead holds it, and no other is then tried" {
  tasks = held + [task("log", 100, 8), task("beep", 100, 1, 2, offset: 3)]
  expect simulated(tasks, 10)
    == ["0..3 hold billing for check (-2)", "3..4 beep", "4..10 hold billing for check (-2)"]
  expect simulated(tasks + [task("blink", 400, 1)], 3) == ["0..3 hold billing for check (-2)"]
}

test "a job that fills the wait has to be over by a less urgent critical job's release too" {
  tasks = held + [critical("audit", 200, 1, offset: 6)]
  expect simulated(tasks + [task("log", 100, 8)], 10) == ["0..10 hold billing for check (-2)"]
  expect simulated(tasks + [task("log", 100, 6)], 10)
    == ["0..6 log", "6..10 hold billing for check (-2)"]
}

test "a pause for an ordinary job ends by the next critical job's release" {
  check = critical("check", 20, 2, 6, offset: 10)
  tasks = [check, task("billing", 100, 14), task("beep", 50, 1, 1, offset: 12)]
  expect simulated(tasks, 30)
    == ["0..10 hold billing for beep (-2)", "10..12 check", "12..13 beep", "13..27 billing"]
}

test "a job that would end after the cut-off never starts, and stays its task's next job" {
  tasks = [critical("check", 20, 2, 6), task("billing", 30, 23)]
  expect simulated(tasks, 40) == [
    "0..2 check",
    "2..20 hold billing for check (1)",
    "20..22 check",
    "22..40 hold billing for check (21)",
  ]

  expect compare(tasks, 1000).lookahead.events.last() is some(:paused(982, pause))
    and pause.held == Job { task: 1, release: 0, deadline: 30, cost: 23 }
}

test "a job may end at the cut-off" {
  tasks = [critical("check", 20, 2, 6), task("billing", 30, 22)]
  expect simulated(tasks, 26) == ["0..2 check", "2..24 billing", "24..26 check"]
  expect misses(compare(tasks, 40).lookahead)[0] == 0
}

test "the next critical job has to end by every other critical task's release" {
  check = critical("check", 20, 2, 10, offset: 10)
  relay = critical("relay", 40, 3, 3, offset: 15)
  expect simulated([check, relay, task("log", 100, 13)], 30)
    == ["0..13 log", "13..15 check", "15..18 relay"]
  expect simulated([check, relay, task("log", 100, 14)], 30) == [
    "0..10 hold log for check (-1)",
    "10..12 check",
    "12..15 hold log for relay (1)",
    "15..18 relay",
    "18..32 log",
  ]
}

test "of two critical jobs released together, the more urgent is next, and can't be delayed" {
  check = critical("check", 20, 2, 10, offset: 10)
  relay = critical("relay", 40, 3, 8, offset: 10)
  expect simulated([check, relay, task("log", 100, 10)], 30)
    == ["0..10 log", "10..13 relay", "13..15 check"]
  expect simulated([check, relay, task("log", 100, 11)], 30)
    == ["0..10 hold log for relay (-1)", "10..13 relay", "13..15 check", "15..26 log"]
}

test "the next critical job has to end by its own task's following release" {
  check = critical("check", 10, 2, 50, offset: 5)
  expect simulated([check, task("log", 100, 13)], 15) == ["0..13 log", "13..15 check"]
  expect simulated([check, task("log", 100, 14)], 15)
    == ["0..5 hold log for check (-1)", "5..7 check", "7..21 log"]
}

test "a job goes ahead of one that doesn't fit only if it's over by the critical release" {
  check = critical("check", 20, 2, 6, offset: 10)
  tasks = [check, task("billing", 100, 15), task("log", 200, 11), task("lamp", 300, 10)]
  expect simulated(tasks, 30)
    == ["0..10 lamp", "10..12 check", "12..27 billing", "27..30 hold log for check (23)"]
  expect timeline(steps_of(compare(tasks, 30).always_busy), tasks)[0] == "0..15 billing"
}

test "a pause for the cut-off ends at any release, since that job may fit" {
  check = critical("check", 20, 2, 6, offset: 10)
  expect simulated([check, task("billing", 100, 15), task("lamp", 300, 1, offset: 4)], 30) == [
    "0..4 hold billing for check (-1)",
    "4..5 lamp",
    "5..10 hold billing for check (-1)",
    "10..12 check",
    "12..27 billing",
  ]
}

test "the lookahead judges a job that would go ahead, and no other job is then tried" {
  check = critical("check", 20, 2, 6, offset: 10)
  beep = task("beep", 50, 1, 2, offset: 4)
  tasks = [check, task("billing", 100, 15), task("lamp", 300, 8), beep]
  expect simulated(tasks, 10)
    == ["0..4 hold lamp for beep (-3)", "4..5 beep", "5..10 hold billing for check (-1)"]
  expect simulated(tasks + [task("blink", 400, 1)], 4) == ["0..4 hold lamp for beep (-3)"]
}

test "when the charger's billing grows too long, only billing misses" {
  tasks = [
    critical("check", 20, 2, 6),
    task("current", 25, 3, offset: 2),
    task("meter", 50, 5, offset: 7),
    task("billing", 100, 23, offset: 10),
  ]

  both = compare(tasks, 100_000)
  expect misses(both.lookahead) == [0, 0, 0, 999]
  expect both.lookahead.score.pauses == 8998 and both.lookahead.score.paused_ticks == 67_998
  expect both.report().contains("never started: billing, 999 jobs, first due at 110\n\nAlways busy")
  expect misses(both.always_busy) == [1000, 0, 0, 0]

  unmarked = compare(tasks.map(one => Task { ..one, critical: false }), 100_000)
  expect misses(unmarked.lookahead)[..2] == [999, 999]
}

test "the largest times and costs don't overflow the cut-off" {
  check = critical("check", max_ticks, each(1, max_ticks), offset: max_ticks)
  expect simulated([check, task("log", max_ticks, max_ticks, offset: 1)], max_ticks)[0]
    == if check.cost == 1 {
      "1..{max_ticks + 1} log"
    } else {
      "1..{max_ticks} hold log for check (0)"
    }
}

// The critical jobs that are due by `end` and finish on time, as each one's name and release.
fn critical_on_time(tasks: [Task], end: Time) -> List<(Text, Int)> {
  var found = List<(Text, Int)>()
  for event in compare(tasks, end).lookahead.events {
    :ran(start, job) = event else continue
    if tasks[job.task].critical and start + job.cost <= job.deadline <= end {
      found.push((tasks[job.task].name, job.release))
    }
  }

  found
}

test "the same critical jobs are on time with ordinary tasks as without" (seed: u32, end: u8) {
  var rng = random.new(seed)
  for round in 0..20 {
    sample = if round % 4 == 0 { crowded_tasks(edit rng, 12) } else { random_tasks(edit rng) }
    mixed = Mix.mixed.marked(sample, edit rng)
    for tasks in [mixed, gapped_tasks(edit rng), held_tasks(edit rng)] {
      alone = tasks.filter(one => one.critical)
      if alone.is_empty() { continue }
      expect critical_on_time(tasks, end) == critical_on_time(alone, end)
    }
  }
}

test "a job that goes ahead of a more urgent ready one is over by the next critical release" (
  seed: u32,
) {
  _ = check_overtakes(seed)
}

// Without this, a change to the samples could leave the test above with nothing to find.
expect check_overtakes(1) >= 20

// Returns how many jobs went ahead. It looks only at the events, as a user who doubted them would.
fn check_overtakes(seed: u32) -> Int {
  var rng = random.new(seed), overtakes = 0
  for round in 0..40 {
    tasks = if round % 2 == 0 { gapped_tasks(edit rng) } else { held_tasks(edit rng) }
    var started = List.filled(tasks.size, 0)
    for event in compare(tasks, 300).lookahead.events {
      :ran(start, job) = event else continue
      jobs = List.filled_by(tasks.size, index => nth_job(tasks, index, started[index]))
      upcoming = jobs.filter(other => tasks[other.task].critical and other.release > start)
      if jobs.any(other => other.release <= start and rank(other, tasks) < rank(job, tasks)) {
        expect not upcoming.is_empty()
        expect upcoming.all(other => start + job.cost <= other.release)
        overtakes += 1
      }

      started[job.task] += 1
    }
  }

  overtakes
}

test "no pause keeps an ordinary job waiting that would delay no other job" (seed: u32) {
  _ = check_pauses(seed)
}

// Without this, a change to the samples could leave the test above with nothing to find.
expect check_pauses(1) >= 100

// Returns how many pauses held a critical job. Whatever a pause is for, on each of its ticks the
// most urgent ready ordinary job would still be running at some other job's release.
fn check_pauses(seed: u32) -> Int {
  var rng = random.new(seed), critical_pauses = 0
  for round in 0..40 {
    tasks = if round % 2 == 0 { gapped_tasks(edit rng) } else { held_tasks(edit rng) }
    var started = List.filled(tasks.size, 0)
    for event in compare(tasks, 300).lookahead.events {
      match event {
        :ran(_, job) => started[job.task] += 1
        :paused(start, pause) => {
          jobs = List.filled_by(tasks.size, index => nth_job(tasks, index, started[index]))
          for now in start..pause.until { expect not has_harmless_job(jobs, tasks, start, now) }
          if tasks[pause.held.task].critical { critical_pauses += 1 }
        }
      }
    }
  }

  critical_pauses
}

fn has_harmless_job(jobs: [Job], tasks: [Task], paused_at: Int, now: Int) -> Bool {
  ready = jobs.filter(job => job.release <= now and not tasks[job.task].critical)
  first = ready.min_by(job => rank(job, tasks)) else return false
  jobs.all(
    other => other == first or other.release <= paused_at or now + first.cost <= other.release
  )
}

test "marking every task critical changes no event and no score" (seed: u32, end: u8) {
  var rng = random.new(seed)
  tasks = random_tasks(edit rng)
  unmarked = compare(tasks, end)
  marked = compare(tasks.map(one => Task { ..one, critical: true }), end)
  expect marked.lookahead == unmarked.lookahead and marked.always_busy == unmarked.always_busy
}
