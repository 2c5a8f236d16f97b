import ./tests/helpers { task }

// Runs whatever the always-busy scheduler starts at `now`, and returns it.
fn Scheduler.run_always_busy(edit self, now: Time) -> Job? {
  :run(job) = @decide_always_busy(now) else return none
  @finish()
  job
}

expect Scheduler([]) fails NoTasks {}
expect "{NoTasks {}}" == "a scheduler needs at least one task"

test "a task is released at its offset, and then once in each period" {
  var scheduler = Scheduler([task("lamp", 10, 2, deadline: 4, offset: 3)])
  expect scheduler.decide_always_busy(0) == :sleep(3)
  expect scheduler.run_always_busy(3) == Job { task: 0, release: 3, deadline: 7, cost: 2 }
  expect scheduler.decide_always_busy(5) == :sleep(13)
  expect scheduler.run_always_busy(13) == Job { task: 0, release: 13, deadline: 17, cost: 2 }
}

test "the earliest deadline goes first, then the earliest release, then the earliest task" {
  var scheduler = Scheduler([
    task("last", 19, 1, offset: 1),
    task("second", 20, 1),
    task("third", 20, 1),
    task("first", 15, 1),
  ])
  for expected in [3, 1, 2, 0] { expect scheduler.run_always_busy(1)?.task == expected }
}

test "a sleep ends at the next release, even if that job is the least urgent" {
  var scheduler = Scheduler([task("check", 10, 1, offset: 8), task("log", 100, 1, offset: 5)])
  expect scheduler.decide_always_busy(0) == :sleep(5)
}

test "nothing starts until the running job has finished, however long it overruns" {
  var scheduler = Scheduler([task("log", 100, 2), task("check", 10, 1, offset: 5)])
  long = Job { task: 0, release: 0, deadline: 100, cost: 2 }
  expect scheduler.decide_always_busy(0) == :run(long)
  expect scheduler.decide_always_busy(each(0, 5, 1000)) == :busy(long)
  scheduler.finish()
  expect scheduler.run_always_busy(1000)?.task == 1
}

test "after a stall, every overdue job still runs once" {
  var scheduler = Scheduler([task("lamp", 10, 1)])
  for release in [0, 10, 20, 30] { expect scheduler.run_always_busy(35)?.release == release }
  expect scheduler.decide_always_busy(35) == :sleep(40)
}

// The check is released at 4 and has to start by 7.
fn billing_and_check(billing_cost: Span) -> Scheduler {
  Scheduler([task("billing", 100, billing_cost), task("check", 20, 2, deadline: 5, offset: 4)])
}

test "a long job waits for the urgent one that it would make late" {
  var scheduler = billing_and_check(8)
  billing = Job { task: 0, release: 0, deadline: 100, cost: 8 }
  check = Job { task: 1, release: 4, deadline: 9, cost: 2 }
  pause = Pause { held: billing, latest_safe_start: -1, protects: check, until: 4 }
  for now in 0..4 { expect scheduler.decide(now) == :pause(pause) }
  expect scheduler.decide(4) == :run(check)
  expect scheduler.decide(5) == :busy(check)
  scheduler.finish()
  expect scheduler.decide(6) == :run(billing)
}

test "a job may start at its latest safe start, and no later" {
  var on_time = billing_and_check(5), too_late = billing_and_check(5)
  expect on_time.decide(2) is :run(Job { task: 0, .. })
  expect too_late.decide(3) is :pause(Pause { latest_safe_start: 2, .. })
}

test "the costs of upcoming jobs add up, and the pause ends at the first of their releases" {
  // Any one of the urgent jobs alone would leave room for the long one.
  var scheduler = Scheduler([
    task("billing", 100, 5),
    task("poll", 10, 3, offset: 1),
    task("meter", 10, 4, 9, offset: 2),
    task("check", 10, 1, 7, offset: 3),
  ])

  :pause(pause) = scheduler.decide(0) else panic("expected a pause")
  expect pause.protects.task == 2 and pause.until == 1 and pause.latest_safe_start == -2
}

test "a pause names the job that needs the processor soonest, and the more urgent in a tie" {
  (meter_deadline, protected, latest_safe_start) = each((7, "check", -1), (6, "meter", -2))
  tasks = [
    task("billing", 100, 8),
    task("check", 100, 2, 5, offset: 4),
    task("meter", 100, 3, meter_deadline, offset: 5),
  ]
  var scheduler = Scheduler(tasks)
  :pause(pause) = scheduler.decide(0) else panic("expected a pause")
  expect pause.held.task == 0 and tasks[pause.protects.task].name == protected
  expect pause.until == 4 and pause.latest_safe_start == latest_safe_start
}

test "there is no pause for a job that is less urgent, or only as urgent" {
  var scheduler =
    Scheduler([task("meter", 50, 5, deadline: each(9, 10), offset: 1), task("billing", 10, 8)])
  expect scheduler.decide(0) is :run(Job { task: 1, .. })
}

test "a job that ends before an overload is released doesn't wait for it" {
  overloaded = task("meter", 50, 9, deadline: 10, offset: 5)
  var fits = Scheduler([task("billing", 100, 5), overloaded, overloaded])
  var overlaps = Scheduler([task("billing", 100, 6), overloaded, overloaded])
  expect fits.decide(0) is :run(_)
  expect overlaps.decide(0) is :pause(Pause { until: 5, .. })
}

test "the largest times and costs don't overflow a decision" {
  var tasks = List.filled(20, task("hog", max_ticks, max_ticks, deadline: 1, offset: 2))
  tasks.push(task("hog", max_ticks, max_ticks))
  var crowded = Scheduler(tasks)
  expect crowded.decide(0) is :pause(Pause { until: 2, .. })

  var last = Scheduler([task("hog", max_ticks, max_ticks, offset: max_ticks)])
  expect last.decide(max_ticks) is :run(_)
  last.finish()
  expect last.decide(max_ticks) == :sleep(2 * max_ticks)
}

// The job released at 2 is only on time if it runs ahead of the more urgent one, and so starts
// by 13. The two jobs' costs alone would suggest that 14 is soon enough.
test "a job doesn't take the gap that an urgent one needs before another's release" {
  var scheduler = Scheduler([
    task("billing", 100, 14),
    task("check", 100, 2, 5, offset: 20),
    task("meter", 100, 10, 24, offset: 2),
  ])
  :pause(pause) = scheduler.decide(0) else panic("expected a pause")
  expect pause.protects.task == 2 and pause.until == 2
  expect scheduler.decide(2) is :run(Job { task: 2, .. })
}
