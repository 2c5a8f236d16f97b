fn task(period: Span, cost: Span, deadline: Span? = none, offset: Time = 0) -> Task {
  Task { name: "task", period, cost, deadline, offset }
}

// Runs whatever the always-busy scheduler starts at `now`, and returns it.
fn Scheduler.run_always_busy(edit self, now: Time) -> Job? {
  :run(job) = @decide_always_busy(now) else return none
  @finish()
  job
}

expect Scheduler([]) fails NoTasks {}
expect "{NoTasks {}}" == "a scheduler needs at least one task"

test "a task is released at its offset, and then once in each period" {
  var scheduler = Scheduler([task(10, 2, deadline: 4, offset: 3)])
  expect scheduler.decide_always_busy(0) == :sleep(3)
  expect scheduler.run_always_busy(3) == Job { task: 0, release: 3, deadline: 7, cost: 2 }
  expect scheduler.decide_always_busy(5) == :sleep(13)
  expect scheduler.run_always_busy(13) == Job { task: 0, release: 13, deadline: 17, cost: 2 }
}

test "the earliest deadline goes first, then the earliest release, then the earliest task" {
  var scheduler = Scheduler([task(19, 1, offset: 1), task(20, 1), task(20, 1), task(15, 1)])
  for expected in [3, 1, 2, 0] { expect scheduler.run_always_busy(1)?.task == expected }
}

test "a sleep ends at the next release, even if that job is the least urgent" {
  var scheduler = Scheduler([task(10, 1, offset: 8), task(100, 1, offset: 5)])
  expect scheduler.decide_always_busy(0) == :sleep(5)
}

test "nothing starts until the running job has finished, however long it overruns" {
  var scheduler = Scheduler([task(100, 2), task(10, 1, offset: 5)])
  long = Job { task: 0, release: 0, deadline: 100, cost: 2 }
  expect scheduler.decide_always_busy(0) == :run(long)
  expect scheduler.decide_always_busy(each(0, 5, 1000)) == :busy(long)
  scheduler.finish()
  expect scheduler.run_always_busy(1000)?.task == 1
}

test "after a stall, every overdue job still runs once" {
  var scheduler = Scheduler([task(10, 1)])
  for release in [0, 10, 20, 30] { expect scheduler.run_always_busy(35)?.release == release }
  expect scheduler.decide_always_busy(35) == :sleep(40)
}
