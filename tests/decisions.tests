import idle { Decision, Scheduler, Task, Time, max_ticks }
import random
import ./helpers { Retiming }
import ./plain { Plain }
import ./samples { Mix, Shape, crowded_tasks, extreme_time, gapped_tasks, held_tasks, random_tasks }

test "decisions match the plain scheduler's on a few tasks, with a clock that goes forward" (
  seed: u32,
) {
  var rng = random.new(seed)
  tasks = each(Mix.all).marked(random_tasks(edit rng), edit rng)
  _ = check_decisions(tasks, :small, edit rng, :steady)
}

test "decisions match the plain scheduler's on large sets and times, with a clock that goes back" (
  seed: u32,
) {
  var rng = random.new(seed)
  shape = each(Shape.all)
  _ = check_decisions(each(Mix.all).marked(shape.tasks(edit rng), edit rng), shape, edit rng)
}

test "decisions match the plain scheduler's in the gaps between critical jobs" (seed: u32) {
  var rng = random.new(seed)
  _ = check_decisions(gapped_tasks(edit rng), :small, edit rng)
}

test "decisions match the plain scheduler's while a critical job is held" (seed: u32) {
  var rng = random.new(seed)
  _ = check_decisions(held_tasks(edit rng), :small, edit rng)
}

test "decisions match the plain scheduler's on 300 tasks" {
  var rng = random.new(1)
  tasks = each(Mix.all).marked(crowded_tasks(edit rng, 300), edit rng)
  expect check_decisions(tasks, :crowded, edit rng).any(is_pause)
}

test "decisions match the plain scheduler's with restarts at any moment, even in a job" (
  seed: u32,
) {
  var rng = random.new(seed)
  shape = each(Shape.all)
  tasks = each(Mix.all).marked(shape.tasks(edit rng), edit rng)
  _ = check_decisions(tasks, shape, edit rng, :restarting)
}

// This doesn't depend on the plain scheduler.
test "a restarted scheduler decides as a new one does, with every time moved later" (seed: u32) {
  var rng = random.new(seed)
  shape = each(Shape.all)
  tasks = each(Mix.all).marked(shape.tasks(edit rng), edit rng)
  var restarted = Scheduler(tasks)

  // Each round is the history for the next one's restart.
  for _ in 0..4 {
    time = if rng.below(2) == 0 { rng.below(100) } else { extreme_time(edit rng) }
    restarted.restart(time)
    var fresh = Scheduler(tasks), now: Time = min(shape.start, max_ticks - time)
    for _ in 0..40 {
      decision = fresh.decide(now)
      expect restarted.decide(now + time) == retimed(decision, Retiming { delay: time })
      if decision is :run(_) {
        fresh.finish()
        restarted.finish()
      }

      now = min(next_reading(now, decision, shape, edit rng), max_ticks - time)
    }
  }
}

fn retimed(decision: Decision, retiming: Retiming) -> Decision {
  match decision {
    :run(job) => :run(retiming.job(job))
    :pause(pause) => :pause(retiming.pause(pause))
    :sleep(until) => :sleep(retiming.time(until))
    :busy(job) => :busy(retiming.job(job))
  }
}

// Without this, a change to the samples could leave the tests above with nothing to find.
test "each shape of task set leads to every kind of decision" {
  var rng = random.new(1), seen = List<Decision>()
  shape = each(Shape.all)
  mix = each(Mix.all)
  for _ in 0..20 {
    seen.append(check_decisions(mix.marked(shape.tasks(edit rng), edit rng), shape, edit rng))
  }

  expect seen.count(is_pause) >= 20
  expect seen.count(decision => decision is :run(_)) >= 20
  expect seen.count(decision => decision is :sleep(_)) >= 20
  expect seen.count(decision => decision is :busy(_)) >= 20
}

fn is_pause(decision: Decision) -> Bool { decision is :pause(_) }

// Every caller asks early, late and in the middle of jobs, and its jobs take any time. A steady
// one's clock only goes forward. The others' clocks also go back, and the last restarts as well.
table Caller | asks: Size {
  steady     | 300
  erratic    | 100
  restarting | 100
}

// Asks both schedulers at the same times, and returns the decisions that they agreed on.
fn check_decisions(
  tasks: [Task],
  shape: Shape,
  edit rng: random.Rng,
  caller: Caller = :erratic,
) -> List<Decision> {
  var scheduler = Scheduler(tasks), plain = Plain(tasks), now = shape.start
  List.filled_by(caller.asks, _ => {
    decision = scheduler.decide(now)
    expect decision == plain.decide(now)
    if scheduler.running is not none and rng.below(4) > 0 {
      scheduler.finish()
      plain.finish()
    }

    now = match caller {
      :steady => now + rng.below(if rng.below(20) == 0 { 30 } else { 3 })
      :erratic | :restarting => next_reading(now, decision, shape, edit rng)
    }

    if caller == :restarting and rng.below(16) == 0 {
      time = if rng.below(4) == 0 { extreme_time(edit rng) } else { now }
      scheduler.restart(time)
      plain.restart(time)

      // The clock is set to either side of that time.
      now = (time + rng.between(-3, 3) * shape.unit).clamp(0, max_ticks)
    }

    decision
  })
}

// The clock mostly creeps on. It also goes back, and jumps to either side of the times at which
// the last decision should change.
fn next_reading(now: Time, last: Decision, shape: Shape, edit rng: random.Rng) -> Time {
  reading = match (rng.below(8), last) {
    (0, _) => now - rng.below(12) * shape.unit
    (1 | 2, :pause(pause)) => pause.latest_safe_start + rng.below(2)
    (3 | 4, :pause(pause)) => pause.until - rng.below(2)
    (1..=4, :sleep(until)) => until - rng.below(2)
    (5, _) if shape == :extreme => extreme_time(edit rng)
    else => now + rng.below(4) * shape.unit
  }

  reading.clamp(0, max_ticks)
}

test "a clock that goes back repeats no job, and starts none early" {
  var scheduler = Scheduler([Task { name: "tick", period: 10, cost: 1, offset: 5 }])
  expect scheduler.decide(5) is :run(first) and first.release == 5
  expect scheduler.decide(0) is :busy(_)
  scheduler.finish()
  expect scheduler.decide(each(0, 5, 14)) == :sleep(15)
}
