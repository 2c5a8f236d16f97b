import idle { Scheduler }
import random
import ./plain { Plain }
import ./samples { random_tasks }

// The caller is unruly: it asks early, late and in the middle of jobs, and its jobs take any time.
test "every decision is the plain scheduler's" (seed: u32) {
  var rng = random.new(seed)
  tasks = random_tasks(edit rng)
  var scheduler = Scheduler(tasks), plain = Plain(tasks), now = 0
  for _ in 0..300 {
    expect scheduler.decide(now) == plain.decide(now)
    if scheduler.running is not none and rng.below(4) > 0 {
      scheduler.finish()
      plain.finish()
    }

    now += rng.below(if rng.below(20) == 0 { 30 } else { 3 })
  }
}
