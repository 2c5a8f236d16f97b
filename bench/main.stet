// Times the scheduler on task sets of several sizes.
import idle { Scheduler, Task }
import random

const decisions = 5_000_000

// Short tasks with tight deadlines and long ones with loose deadlines, at about 60% load.
fn mixed_tasks(count: Size) -> List<Task> {
  var rng = random.new(1)
  List.filled_by(count, index => {
    scale = [1, 2, 5, 20][index % 4]
    period = scale * count * 100 + rng.below(count * 10)
    deadline = if scale == 1 { 600 } else { period }
    Task { name: "", period, cost: scale * 60, deadline, offset: rng.below(period) }
  })
}

fn main() {
  for count in [4, 16, 64, 1024] {
    var scheduler = Scheduler(mixed_tasks(count)), now = 0, pauses = 0
    start = Clock.monotonic()
    for _ in 0..decisions {
      match scheduler.decide(now) {
        :run(job) => {
          now += job.cost
          scheduler.finish()
        }
        :pause(pause) => {
          now = pause.until
          pauses += 1
        }
        :sleep(until) => now = until
        :busy(_) => panic("each job is finished before the next decision")
      }
    }

    each_ns = (Clock.monotonic() - start).float_seconds() * 1e9 / F64(decisions)
    Console.print("{count} tasks: {each_ns.to_fixed(1)} ns a decision, with {pauses} pauses")
  }
}
