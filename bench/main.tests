// test/bench.sh checks the pauses of the benchmark's own tasks, none of which is critical.
test "the benchmark's 4 tasks pause just as often when they're all critical" {
  var scheduler = Scheduler(mixed_tasks(4).map(task => Task { ..task, critical: true }))
  var now = 0, pauses = 0
  for _ in 0..decisions {
    match scheduler.decide(now) {
      :run(job) => {
        now += job.cost
        scheduler.finish()
      }
      :pause(pause) => {
        now = pause.until
        pauses += 1
      }
      :sleep(until) => now = until
      :busy(_) => panic("each job is finished before the next decision")
    }
  }

  expect pauses == 1_665_455
}
