import idle { Job, NoTasks, Pause, Task, max_ticks }
import random
import ../simulation { Event, Policy, Run, Score, Tally, compare, play }
import ./helpers { Retiming, misses, urgency }
import ./plain { Plain, nth_job }
import ./samples { Mix, crowded_tasks, gapped_tasks, held_tasks, random_tasks, stretched }

const billing = Task { name: "billing", period: 40, cost: 8 }
const check = Task { name: "check", period: 20, cost: 2, deadline: 5, offset: 4 }

expect compare([], 10) fails NoTasks {}
expect play([], :lookahead, 10, _ => {}) fails NoTasks {}

test "a pause saves the check that the always-busy scheduler makes late" {
  both = compare([billing, check], 40)
  bill = Job { task: 0, release: 0, deadline: 40, cost: 8 }
  first = Job { task: 1, release: 4, deadline: 9, cost: 2 }
  second = Job { task: 1, release: 24, deadline: 29, cost: 2 }
  pause = Pause { held: bill, latest_safe_start: -1, protects: first, until: 4 }
  expect both.lookahead.events
    == [:paused(0, pause), :ran(4, first), :ran(6, bill), :ran(24, second)]
  expect both.always_busy.events == [:ran(0, bill), :ran(8, first), :ran(24, second)]
  expect misses(both.lookahead) == [0, 0]
  expect misses(both.always_busy) == [0, 1]
}

test "a run that ends in a pause counts only the part before its end" {
  score = play([billing, check], :lookahead, 3, _ => {})
  expect score.pauses == 1 and score.paused_ticks == 3
}

test "a job that never got to start has missed, in a run of any length" {
  hog = Task { name: "hog", period: max_ticks, cost: max_ticks }
  tick = Task { name: "tick", period: 1, cost: 1, offset: 1 }
  score = play([hog, tick], :always_busy, max_ticks, _ => {})
  due = max_ticks - 1
  expect score.tallies == [Tally { due: 1, missed: 0 }, Tally { due, missed: due }]
}

test "both runs match the plain scheduler's, with misses counted job by job" (seed: u32, end: u8) {
  var rng = random.new(seed)
  tasks = each(Mix.all).marked(random_tasks(edit rng), edit rng)
  both = compare(tasks, end)
  expect both.lookahead == plain_run(tasks, :lookahead, end)
  expect both.always_busy == plain_run(tasks, :always_busy, end)
}

test "both runs match the plain scheduler's on many tasks" (seed: u32) {
  var rng = random.new(seed)
  tasks = each(Mix.all).marked(crowded_tasks(edit rng, rng.between(7, 40)), edit rng)
  both = compare(tasks, 200)
  expect both.lookahead == plain_run(tasks, :lookahead, 200)
  expect both.always_busy == plain_run(tasks, :always_busy, 200)
}

test "both runs match the plain scheduler's on tasks that fit between critical ones" (seed: u32) {
  var rng = random.new(seed)
  tasks = if each(true, false) { gapped_tasks(edit rng) } else { held_tasks(edit rng) }
  both = compare(tasks, 300)
  expect both.lookahead == plain_run(tasks, :lookahead, 300)
  expect both.always_busy == plain_run(tasks, :always_busy, 300)
}

// A plain run takes a step for each tick, so a run on large times is compared with a small one.
test "a run is the same in the shortest ticks that fit" (seed: u32, length: u8) {
  var rng = random.new(seed)
  tasks = each(Mix.all).marked(random_tasks(edit rng), edit rng)
  factor = max_ticks / max(128, Int(length))
  small = compare(tasks, length)
  large = compare(tasks.map(task => stretched(task, factor)), factor * length)
  expect large.lookahead == retimed(small.lookahead, Retiming { factor })
  expect large.always_busy == retimed(small.always_busy, Retiming { factor })
}

test "a run is the same if it ends at the clock's last tick" (seed: u32, length: u8) {
  var rng = random.new(seed)
  tasks = each(Mix.all).marked(random_tasks(edit rng), edit rng)
  end = 12 + Int(length)  // This is after every offset.
  delay = max_ticks - end
  early = compare(tasks, end)
  late = compare(tasks.map(task => Task { ..task, offset: task.offset + delay }), max_ticks)
  expect late.lookahead == retimed(early.lookahead, Retiming { delay })
  expect late.always_busy == retimed(early.always_busy, Retiming { delay })
}

fn retimed(run: Run, retiming: Retiming) -> Run {
  events: List<Event> = run.events.map(event => match event {
    :ran(start, job) => :ran(retiming.time(start), retiming.job(job))
    :paused(start, pause) => :paused(retiming.time(start), retiming.pause(pause))
  })

  Run {
    events,
    score: Score { ..run.score, paused_ticks: run.score.paused_ticks * retiming.factor },
  }
}

test "play hands over the events that compare keeps, and gives the same score" (seed: u32) {
  var rng = random.new(seed), events = List<Event>()
  tasks = each(Mix.all).marked(random_tasks(edit rng), edit rng)
  policy = each(Policy.all)
  score = play(tasks, policy, 300, event => events.push(event))
  both = compare(tasks, 300)
  expect Run { events, score }
    == if policy == :lookahead { both.lookahead } else { both.always_busy }
}

// This looks only at the events, as a user who doubted the scheduler would.
test "jobs run in turn, once each, and every pause ends in time" (seed: u32) {
  var rng = random.new(seed)
  tasks = each(Mix.all).marked(random_tasks(edit rng), edit rng)
  var free_at = 0, started = List.filled(tasks.size, 0)
  _ = play(tasks, each(Policy.all), 500, event => match event {
    :ran(start, job) => {
      expect start >= free_at and start >= job.release
      expect job == nth_job(tasks, job.task, started[job.task])
      started[job.task] += 1
      free_at = start + job.cost
    }
    :paused(start, pause) => {
      expect free_at <= start < pause.until <= pause.protects.release
      expect pause.protects == nth_job(tasks, pause.protects.task, started[pause.protects.task])
      expect pause.held.release <= start
      expect urgency(pause.protects, tasks) < urgency(pause.held, tasks)
      free_at = pause.until
    }
  })
}

fn plain_run(tasks: [Task], policy: Policy, end: Int) -> Run {
  var plain = Plain(tasks), events = List<Event>(), free_at = 0, paused_ticks = 0, is_paused = false
  for now in 0..end {
    if now >= free_at {
      plain.finish()
      decision = plain.decide(now, looks_ahead: policy == :lookahead)
      is_paused = decision is :pause(_)
      if decision is :run(job) {
        events.push(:ran(now, job))
        free_at = now + job.cost
      } else if decision is :pause(pause) {
        events.push(:paused(now, pause))
        free_at = pause.until
      }
    }

    if is_paused { paused_ticks += 1 }
  }

  tallies = List.filled_by(tasks.size, index => plain_tally(tasks, index, events, end))
  pauses = events.count(event => event is :paused(_, _))
  Run { events, score: Score { tallies, pauses, paused_ticks } }
}

fn plain_tally(tasks: [Task], index: Size, events: [Event], end: Int) -> Tally {
  var due = 0, missed = 0
  loop {
    job = nth_job(tasks, index, due)
    if job.deadline > end { return Tally { due, missed } }
    due += 1
    was_on_time = events.any(
      event => event is :ran(start, ran) and ran == job and start + job.cost <= job.deadline
    )
    if not was_on_time { missed += 1 }
  }
}

// With one job for each task, the lookahead sees everything that will happen.
test "no job that the lookahead saw is late after waiting for a less urgent one" (seed: u32) {
  var rng = random.new(seed)
  for _ in 0..50 {
    tasks = List.filled_by(2 + rng.below(4), _ => {
      cost = 1 + rng.below(14)
      deadline = cost + rng.below(25)
      Task { name: "", period: 1000, cost, deadline, offset: rng.below(25) }
    })

    var ran = List<(Int, Job)>()
    _ = play(tasks, :lookahead, 1000, event => if event is :ran(start, job) {
      end = start + job.cost
      blockers =
        ran.filter(((ended, other)) => other.deadline > job.deadline and ended > job.release)
      expect end <= job.deadline or blockers.is_empty()
      ran.push((end, job))
    })
  }
}

// No scheduler could meet these deadlines. The pauses save two checks, and make billing late.
test "a job that fits in no gap runs once its deadline is the nearest" {
  both = compare([Task { ..billing, cost: 30 }, check], 60)
  starts = both.lookahead.events.filter_map(
    event => if event is :ran(start, job) and job.task == 0 { some(start) } else { none }
  )

  expect starts == [26]
  expect misses(both.lookahead) == [1, 1]
  expect misses(both.always_busy) == [0, 3]
}
