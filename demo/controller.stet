// The charger's main loop, on the real clock, for its first 50 ms.
import clock
import idle { Job, Scheduler, Time }
import ./charger { Chore }

fn main() {
  // This stands in for each job's work. Like a real job, it takes less than its cost.
  control(job => { _ = Timer.sleep(Duration.from_ms(job.cost - 1)) })
}

fn control(work: fn(Job)) {
  var scheduler = Scheduler(charger.tasks())
  boot = Clock.monotonic()
  loop {
    now = ticks_since(boot)
    if now >= 50 { return }
    match scheduler.decide(now) {
      :run(job) => {
        Console.print("{now} ms: {Chore.all[job.task].name}")
        work(job)
        scheduler.finish()

        // Asking before the job's whole cost is up could lead to a miss that no simulation shows.
        sleep_until(boot, now + job.cost)
      }
      :pause(pause) => {
        Console.print("{now} ms: pause for {Chore.all[pause.protects.task].name}")
        sleep_until(boot, pause.until)
      }
      :sleep(until) => sleep_until(boot, until)
      :busy(_) => panic("this loop finishes each job before it asks again")
    }
  }
}

fn ticks_since(boot: MonotonicTime) -> Time { (Clock.monotonic() - boot).ms() }

fn sleep_until(boot: MonotonicTime, tick: Int) {
  _ = Timer.sleep(boot + Duration.from_ms(tick) - Clock.monotonic())
}
