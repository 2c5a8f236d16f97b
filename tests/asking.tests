// A controller may ask again while it waits, as after an interrupt.
import idle { Decision, Job, Pause, Scheduler, Task }

const tasks: List<Task> = [
  Task { name: "check", period: 20, cost: 2, deadline: 5, offset: 9, critical: true },
  Task { name: "billing", period: 100, cost: 11 },
  Task { name: "meter", period: 100, cost: 8, deadline: 14, offset: 4 },
  Task { name: "log", period: 200, cost: 3 },
]

const meter_pause = Decision.pause(Pause {
  held: Job { task: 1, release: 0, deadline: 100, cost: 11 },
  latest_safe_start: -1,
  protects: Job { task: 2, release: 4, deadline: 18, cost: 8 },
  until: 4,
})

// This is what a new scheduler starts, if it's first asked at 2 or 3.
const log = Decision.run(Job { task: 3, release: 0, deadline: 200, cost: 3 })

test "asking again during a pause gives the same pause" {
  var scheduler = Scheduler(tasks)
  for now in [0, 1, 2, 3, 2, 0, 3] { expect scheduler.decide(now) == meter_pause }
}

test "a controller that asks on every tick while it waits misses nothing" {
  var scheduler = Scheduler(tasks), now = 0, lines = List<Text>()
  while now < 10_000 {
    if scheduler.decide(now) is :run(job) {
      lines.push("{now}..{now + job.cost} {tasks[job.task].name}")
      now += job.cost
      scheduler.finish()
      expect now <= job.deadline
    } else {
      now += 1
    }
  }

  expect lines[..4] == ["4..12 meter", "12..14 check", "14..25 billing", "25..28 log"]
  expect lines.size == 500 + 100 + 100 + 50
}

test "a restart cancels a pause" {
  var scheduler = Scheduler(tasks), fresh = Scheduler(tasks)
  expect scheduler.decide(0) == meter_pause
  scheduler.restart(0)
  expect scheduler.decide(2) == log
  expect fresh.decide(2) == log
}

test "asking for a time before a pause, or from its end on, cancels it" {
  // With the timetable moved on by 1, the pause is 1..5, and the log would start at 3.
  var scheduler = Scheduler(tasks)
  scheduler.restart(1)
  expect scheduler.decide(1) is :pause(Pause { until: 5, .. })
  if each(true, false) {
    expect scheduler.decide(0) == :sleep(1)
  } else {
    expect scheduler.decide(5) is :run(Job { task: 2, .. })
    scheduler.finish()
  }

  expect scheduler.decide(3) is :run(Job { task: 3, .. })
}
