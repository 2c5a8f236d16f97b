// When a controller asks. It may ask again in a pause or a sleep, as after an interrupt, but has to
// wait out each job's cost.
import idle { Decision, Job, Pause, Scheduler, Task }
import random
import ../simulation { Event, compare }
import ./samples { Mix, gapped_tasks, held_tasks, random_tasks }

const tasks: List<Task> = [
  Task { name: "check", period: 20, cost: 2, deadline: 5, offset: 9, critical: true },
  Task { name: "billing", period: 100, cost: 11 },
  Task { name: "meter", period: 100, cost: 8, deadline: 14, offset: 4 },
  Task { name: "log", period: 200, cost: 3 },
]

const meter_pause = Decision.pause(Pause {
  held: Job { task: 1, release: 0, deadline: 100, cost: 11 },
  latest_safe_start: -1,
  protects: Job { task: 2, release: 4, deadline: 18, cost: 8 },
  until: 4,
})

// This is what a new scheduler starts, if it's first asked at 2 or 3.
const log = Decision.run(Job { task: 3, release: 0, deadline: 200, cost: 3 })

test "asking again during a pause gives the same pause" {
  var scheduler = Scheduler(tasks)
  for now in [0, 1, 2, 3, 2, 0, 3] { expect scheduler.decide(now) == meter_pause }
}

test "a controller that asks on every tick while it waits misses nothing" {
  var scheduler = Scheduler(tasks), now = 0, lines = List<Text>()
  while now < 10_000 {
    if scheduler.decide(now) is :run(job) {
      lines.push("{now}..{now + job.cost} {tasks[job.task].name}")
      now += job.cost
      scheduler.finish()
      expect now <= job.deadline
    } else {
      now += 1
    }
  }

  expect lines[..4] == ["4..12 meter", "12..14 check", "14..25 billing", "25..28 log"]
  expect lines.size == 500 + 100 + 100 + 50
}

test "a restart cancels a pause" {
  var scheduler = Scheduler(tasks), fresh = Scheduler(tasks)
  expect scheduler.decide(0) == meter_pause
  scheduler.restart(0)
  expect scheduler.decide(2) == log
  expect fresh.decide(2) == log
}

test "asking for a time before a pause, or from its end on, cancels it" {
  // With the timetable moved on by 1, the pause is 1..5, and the log would start at 3.
  var scheduler = Scheduler(tasks)
  scheduler.restart(1)
  expect scheduler.decide(1) is :pause(Pause { until: 5, .. })
  if each(true, false) {
    expect scheduler.decide(0) == :sleep(1)
  } else {
    expect scheduler.decide(5) is :run(Job { task: 2, .. })
    scheduler.finish()
  }

  expect scheduler.decide(3) is :run(Job { task: 3, .. })
}

test "however often a controller asks while it waits, it gets the simulated run" (seed: u32) {
  var rng = random.new(seed)
  for _ in 0..10 {
    mixed = Mix.mixed.marked(random_tasks(edit rng), edit rng)
    for sample in [mixed, gapped_tasks(edit rng), held_tasks(edit rng)] {
      expect impatient_run(sample, 200, edit rng) == compare(sample, 200).lookahead.events
    }
  }
}

// Waits out each job's cost. In each pause or sleep, it asks again for any of its times.
fn impatient_run(sample: [Task], end: Int, edit rng: random.Rng) -> List<Event> {
  var scheduler = Scheduler(sample), now = 0, events = List<Event>()
  while now < end {
    decision = scheduler.decide(now)
    until = match decision {
      :run(job) => {
        events.push(:ran(now, job))
        scheduler.finish()
        now += job.cost
        continue
      }
      :pause(pause) => {
        events.push(:paused(now, pause))
        pause.until
      }
      :sleep(time) => time
      :busy(_) => panic("each job is finished before the next decision")
    }

    for _ in 0..rng.below(6) {
      expect scheduler.decide(rng.between(now, until - 1)) == decision
    }

    now = until
  }

  events
}

test "a controller whose jobs end early gets the simulated run if it waits out their costs" {
  sample = [
    Task { name: "a", period: 100, cost: 10, deadline: 84, offset: 8, critical: true },
    Task { name: "b", period: 100, cost: 9, offset: 6, critical: true },
    Task { name: "c", period: 10, cost: 4, offset: 2, critical: true },
    Task { name: "d", period: 40, cost: 11, deadline: 19, offset: 5, critical: true },
  ]

  simulated = compare(sample, 10_000).lookahead.events.filter(event => event is :ran(_, _))
  patient = run_a_tick_short(sample, waits_out_cost: true)
  expect patient == simulated
  expect late_tasks(patient) == []

  // This is the limit that README.md gives.
  expect late_tasks(run_a_tick_short(sample, waits_out_cost: false)) == List.filled(50, 3)
}

// Returns the jobs that start in 10,000 ticks, if each takes a tick less than its cost.
fn run_a_tick_short(sample: [Task], waits_out_cost: Bool) -> List<Event> {
  var scheduler = Scheduler(sample), now = 0, events = List<Event>()
  while now < 10_000 {
    match scheduler.decide(now) {
      :run(job) => {
        events.push(:ran(now, job))
        now += job.cost - 1
        scheduler.finish()
        if waits_out_cost { now += 1 }
      }
      :pause(pause) => now = pause.until
      :sleep(until) => now = until
      :busy(_) => panic("each job is finished before the next decision")
    }
  }

  events
}

// The task of each job that is late even though it's a tick short.
fn late_tasks(events: [Event]) -> List<Int> {
  events.filter_map(event => {
    :ran(start, job) = event else return none
    if start + job.cost - 1 > job.deadline { Int(job.task) } else { none }
  })
}
