import idle { Job, Pause, Scheduler, Task, max_ticks }
import sim
import ./controller { Step, follow, timeline }
import ./helpers { task }

const check = Task { name: "check", period: 20, cost: 2, deadline: 6, critical: true }

test "after a standby, a restart leaves no stale job to work through" {
  tasks = [
    check,
    task("current", 25, 3, offset: 2),
    task("meter", 50, 5, offset: 7),
    task("billing", 100, 15, offset: 10),
  ]

  var scheduler = Scheduler(tasks)
  _ = follow(edit scheduler, 0, 50)
  scheduler.restart(60_000)
  expect timeline(follow(edit scheduler, 60_000, 60_037), tasks) == [
    "60000..60002 check",
    "60002..60005 current",
    "60005..60007 sleep",
    "60007..60012 meter",
    "60012..60020 hold billing for check (60009)",
    "60020..60022 check",
    "60022..60037 billing",
  ]
}

const billing_and_check = [task("billing", 40, 8), task("check", 20, 2, 5, offset: 4)]

test "a restart during a pause forgets both of its jobs" {
  var scheduler = Scheduler(billing_and_check)
  expect scheduler.decide(0) is :pause(Pause { until: 4, .. })
  scheduler.restart(3)
  expect scheduler.decide(3) == :pause(Pause {
    held: Job { task: 0, release: 3, deadline: 43, cost: 8 },
    latest_safe_start: 2,
    protects: Job { task: 1, release: 7, deadline: 12, cost: 2 },
    until: 7,
  })

  expect timeline(follow(edit scheduler, 7, 17), billing_and_check)
    == ["7..9 check", "9..17 billing"]
}

test "a restart may be for a time that is still to come" {
  var scheduler = Scheduler(billing_and_check)
  scheduler.restart(1003)
  expect timeline(follow(edit scheduler, 990, 1007), billing_and_check)
    == ["990..1003 sleep", "1003..1007 hold billing for check (1002)"]
}

test "a restart forgets a starving job" {
  tasks = [check, task("billing", 30, 23)]
  var scheduler = Scheduler(tasks)
  _ = follow(edit scheduler, 0, 82)
  expect scheduler.decide(82) is :pause(Pause { held: Job { release: 0, .. }, until: 100, .. })
  scheduler.restart(100)
  expect timeline(follow(edit scheduler, 100, 120), tasks)
    == ["100..102 check", "102..120 hold billing for check (101)"]
  expect scheduler.decide(102) is :pause(pause)
    and pause.held == Job { task: 1, release: 100, deadline: 130, cost: 23 }
}

test "a restart's jobs are new ones, even where their times repeat" {
  tasks = [task("log", 30, 1, 10), task("lamp", 10, 1)]
  expected: List<Text> = ["0..1 log", "1..2 lamp", "2..10 sleep", "10..11 lamp"]
  var scheduler = Scheduler(tasks)
  expect timeline(follow(edit scheduler, 0, 11), tasks) == expected
  scheduler.restart(0)
  expect timeline(follow(edit scheduler, 0, 11), tasks) == expected
}

test "only the last restart counts" {
  tasks = [task("lamp", 10, 1, offset: 3)]
  var scheduler = Scheduler(tasks)
  scheduler.restart(500)
  scheduler.restart(200)
  expect timeline(follow(edit scheduler, 200, 214), tasks)
    == ["200..203 sleep", "203..204 lamp", "204..213 sleep", "213..214 lamp"]
}

test "a scheduler that's made late works through every release since 0, or since its restart" {
  lamp = task("lamp", 10, 1, offset: 3)
  var unrestarted = Scheduler([lamp]), on_time = Scheduler([lamp]), behind = Scheduler([lamp])
  expect releases(follow(edit unrestarted, 35, 39)) == [3, 13, 23, 33]
  expect unrestarted.decide(39) == :sleep(43)

  on_time.restart(35)
  expect on_time.decide(35) == :sleep(38)

  behind.restart(20)
  expect releases(follow(edit behind, 35, 37)) == [23, 33]
  expect behind.decide(37) == :sleep(43)
}

fn releases(steps: [Step]) -> List<Int> {
  steps.map(step => {
    :run(job) = step.decision else panic("expected a job")
    Int(job.release)
  })
}

test "the largest time and offset don't overflow a restart" {
  var scheduler = Scheduler([task("lamp", max_ticks, 1, offset: max_ticks)])
  scheduler.restart(max_ticks)
  expect scheduler.decide(max_ticks) == :sleep(1 << 61)
}

// Billing started in time for the old timetable's check. Nothing can make way for the new one's.
test "a restart doesn't interrupt a running job, even for a critical one" {
  tasks = [check, task("billing", 100, 15)]
  billing = Job { task: 1, release: 0, deadline: 100, cost: 15 }
  var scheduler = Scheduler(tasks)
  _ = follow(edit scheduler, 0, 2)
  expect scheduler.decide(2) == :run(billing)
  scheduler.restart(5)
  expect scheduler.decide(each(0, 5, 1000)) == :busy(billing)
  scheduler.finish()
  expect scheduler.decide(17) == :run(Job { task: 0, release: 5, deadline: 11, cost: 2 })
  scheduler.finish()
  expect scheduler.decide(19) is :pause(pause)
    and pause.held == Job { task: 1, release: 5, deadline: 105, cost: 15 }
}

test "a restart allocates nothing" {
  var scheduler = Scheduler(List.filled_by(1000, index => task("lamp", 2000 - index, 1)))
  expect sim.bytes_allocated(() => scheduler.restart(7)) == 0
}
