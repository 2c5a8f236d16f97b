// The misses that README.md warns of. They follow from rules that the owner has chosen.
import idle { Pause, Scheduler, Task, too_long }
import ../simulation { compare }
import ./controller { steps_of, timeline }
import ./helpers { critical, misses, task }

// The lookahead plays the meter after the check, and so finds it late. In fact it fits in 10..20.
test "a pause for a job that wasn't at risk can cause the only miss" {
  billing = Task { name: "billing", period: 40, cost: 10, deadline: 27 }
  meter = Task { name: "meter", period: 40, cost: 10, deadline: 24, offset: 2 }
  check = Task { name: "check", period: 40, cost: 2, deadline: 2, offset: 20 }
  both = compare([billing, meter, check], 40)
  expect both.lookahead.events[0] is :paused(0, pause) and pause.protects.task == 1
  expect misses(both.lookahead) == [1, 0, 0]
  expect misses(both.always_busy) == [0, 0, 0]
}

// Billing would end at 5, and the two checks clash with each other from 45 on.
test "a pause may name a job that is late whatever the held one does" {
  billing = Task { name: "billing", period: 100, cost: 5 }
  poll = Task { name: "poll", period: 100, cost: 1, deadline: 8, offset: 2 }
  check = Task { name: "check", period: 100, cost: 3, deadline: 3, offset: 45 }
  both = compare([billing, poll, check, Task { ..check, deadline: 4, offset: 46 }], 100)
  expect both.lookahead.events[0] is :paused(0, pause) and pause.protects.task == 3
  expect misses(both.lookahead) == [0, 0, 0, 1]
  expect misses(both.always_busy) == [0, 0, 0, 1]
}

// Billing is one tick too long to fit between two checks.
test "pausing for a job that fits in no gap can nearly double the misses" {
  billing = Task { name: "billing", period: 100, cost: 22 }
  check = Task { name: "check", period: 20, cost: 2, deadline: 5, offset: 1 }
  both = compare([billing, check], 1000)
  expect misses(both.lookahead) == [10, 9]
  expect misses(both.always_busy) == [0, 10]
}

// Had billing waited until 10, every job would have been on time.
test "a job may start although it makes a task's second upcoming job late" {
  billing = Task { name: "billing", period: 100, cost: 5 }
  check = Task { name: "check", period: 5, cost: 2, offset: 2 }
  meter = Task { name: "meter", period: 100, cost: 4, deadline: 8, offset: 3 }
  expect misses(compare([billing, check, meter], 100).lookahead) == [0, 1, 0]
  expect misses(compare([Task { ..billing, offset: 10 }, check, meter], 100).lookahead) == [0, 0, 0]
}

test "a job that ends early can lead to a miss that the simulation doesn't show" {
  check = Task { name: "check", period: 5, cost: 2 }
  billing = Task { name: "billing", period: 20, cost: 6, deadline: 18, offset: 1 }
  meter = Task { name: "meter", period: 20, cost: 6, deadline: 14, offset: 2 }
  expect misses(compare([check, billing, meter], 100).lookahead) == [0, 0, 0]

  // Each check takes one tick, so billing starts before the meter is released.
  var scheduler = Scheduler([check, billing, meter])
  for (now, task) in [(0, 0), (1, 1), (7, 0)] {
    expect scheduler.decide(now) is :run(job) and job.task == task
    scheduler.finish()
  }

  expect scheduler.decide(8) is :pause(Pause { until: 10, .. })
  expect scheduler.decide(10) is :run(job) and job.task == 0
  scheduler.finish()
  expect scheduler.decide(11) is :run(late) and late.task == 2 and 11 + late.cost > late.deadline
}

// The check leaves a room of 56, but has to end by its own following release, which leaves 16.
test "an ordinary task can starve with no warning" {
  check = Task { name: "check", period: 10, cost: 2, deadline: 50, critical: true }
  log = Task { name: "log", period: 100, cost: 17 }
  expect too_long([check, log]) == []
  expect misses(compare([check, log], 1000).lookahead) == [0, 10]
  expect misses(compare([check, Task { ..log, cost: 16 }], 1000).lookahead) == [0, 0]
  expect misses(compare([Task { ..check, critical: false }, log], 1000).lookahead) == [0, 0]
}

// The log fits by the check's cut-off, but not by its release.
test "a task that starves can starve another, which would have fitted" {
  check = Task { name: "check", period: 20, cost: 2, deadline: 6, critical: true }
  log = Task { name: "log", period: 200, cost: 19 }
  billing = Task { name: "billing", period: 100, cost: 23 }
  expect misses(compare([check, log], 1000).lookahead) == [0, 0]
  expect misses(compare([check, log, billing], 1000).lookahead) == [0, 5, 10]
}

// Billing ends at 4, in time for the beep, but the check then goes first.
test "the lookahead for an ordinary job doesn't see the critical work that will come first" {
  check = Task { name: "check", period: 50, cost: 3, offset: 1, critical: true }
  billing = Task { name: "billing", period: 100, cost: 4 }
  beep = Task { name: "beep", period: 100, cost: 1, deadline: 3, offset: 2 }
  expect misses(compare([check, billing, beep], 100).lookahead) == [0, 0, 1]
  expect misses(compare([check, Task { ..billing, offset: 5 }, beep], 100).lookahead) == [0, 0, 0]
}

// The releases repeat every 100 ticks, but the first miss is at 262.
test "a short simulation can hide lasting misses" {
  tasks = [
    task("billing", 50, 16, offset: 12),
    task("meter", 50, 12, offset: 31),
    task("check", 20, 2, 3, offset: 12),
    task("log", 50, 9),
  ]
  expect too_long(tasks) == []
  expect misses(compare(tasks, 200).lookahead) == [0, 0, 0, 0]

  both = compare(tasks, 10_000)
  expect misses(both.lookahead) == [195, 195, 97, 98]
  expect misses(both.always_busy) == [0, 0, 300, 0]
}

// The poll's release at 79 brings the check's cut-off forward to 77, though neither is at risk.
test "the cut-off can make an ordinary job late that the always-busy scheduler runs on time" {
  tasks = [
    critical("check", 20, 2, 13, offset: 17),
    critical("poll", 50, 1, offset: 29),
    task("meter", 50, 5, 8, offset: 23),
  ]
  expect too_long(tasks) == []

  both = compare(tasks, 10_000)
  pauses = steps_of(both.lookahead).filter(step => step.decision is :pause(_))
  expect timeline(pauses[..1], tasks) == ["73..77 hold meter for check (72)"]
  expect misses(both.lookahead) == [0, 0, 100] and both.lookahead.score.tallies[2].due == 200
  expect misses(both.always_busy) == [0, 0, 0]

  unmarked = compare(tasks.map(marked => Task { ..marked, critical: false }), 10_000)
  expect misses(unmarked.lookahead) == [0, 0, 0]
}
