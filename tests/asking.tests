// When a controller asks. It may ask again in a pause or a sleep, as after an interrupt, but has to
// wait out each job's cost.
import idle { Decision, Job, Pause, Scheduler, Task }
import random
import ../simulation { compare }
import ./controller { Step, control, follow, steps_of, timeline }
import ./samples { Mix, gapped_tasks, held_tasks, random_tasks }

const tasks: List<Task> = [
  Task { name: "check", period: 20, cost: 2, deadline: 5, offset: 9, critical: true },
  Task { name: "billing", period: 100, cost: 11 },
  Task { name: "meter", period: 100, cost: 8, deadline: 14, offset: 4 },
  Task { name: "log", period: 200, cost: 3 },
]

const meter_pause = Decision.pause(Pause {
  held: Job { task: 1, release: 0, deadline: 100, cost: 11 },
  latest_safe_start: -1,
  protects: Job { task: 2, release: 4, deadline: 18, cost: 8 },
  until: 4,
})

// This is what a new scheduler starts, if it's first asked at 2 or 3.
const log = Decision.run(Job { task: 3, release: 0, deadline: 200, cost: 3 })

test "asking again during a pause gives the same pause" {
  var scheduler = Scheduler(tasks)
  for now in [0, 1, 2, 3, 2, 0, 3] { expect scheduler.decide(now) == meter_pause }
}

test "a controller that asks on every tick while it waits misses nothing" {
  var scheduler = Scheduler(tasks)
  jobs = control(edit scheduler, 0, 10_000, (edit _, step) => next_tick(step)).filter(is_job)
  expect late_tasks(jobs, ticks_short: 0) == []
  expect timeline(jobs[..4], tasks)
    == ["4..12 meter", "12..14 check", "14..25 billing", "25..28 log"]
  expect jobs.size == 500 + 100 + 100 + 50
}

// Waits out a job's cost, but only one tick of a pause or a sleep.
fn next_tick(step: Step) -> Int {
  if is_job(step) { step.end() } else { step.start + 1 }
}

test "a restart cancels a pause" {
  var scheduler = Scheduler(tasks), fresh = Scheduler(tasks)
  expect scheduler.decide(0) == meter_pause
  scheduler.restart(0)
  expect scheduler.decide(2) == log
  expect fresh.decide(2) == log
}

test "asking for a time before a pause, or from its end on, cancels it" {
  // With the timetable moved on by 1, the pause is 1..5, and the log would start at 3.
  var scheduler = Scheduler(tasks)
  scheduler.restart(1)
  expect scheduler.decide(1) is :pause(Pause { until: 5, .. })
  if each(true, false) {
    expect scheduler.decide(0) == :sleep(1)
  } else {
    expect scheduler.decide(5) is :run(Job { task: 2, .. })
    scheduler.finish()
  }

  expect scheduler.decide(3) is :run(Job { task: 3, .. })
}

test "however often a controller asks while it waits, it gets the simulated run" (seed: u32) {
  var rng = random.new(seed)
  for _ in 0..10 {
    mixed = Mix.mixed.marked(random_tasks(edit rng), edit rng)
    for sample in [mixed, gapped_tasks(edit rng), held_tasks(edit rng)] {
      var scheduler = Scheduler(sample)
      steps = control(
        edit scheduler,
        0,
        200,
        (edit waiting, step) => ask_again(edit waiting, step, edit rng),
      )
      expect steps.filter(step => step.decision is not :sleep(_))
        == steps_of(compare(sample, 200).lookahead)
    }
  }
}

// Waits out a job's cost. In a pause or a sleep, it asks again for any of that step's times.
fn ask_again(edit scheduler: Scheduler, step: Step, edit rng: random.Rng) -> Int {
  if is_job(step) { return step.end() }
  for _ in 0..rng.below(6) {
    expect scheduler.decide(rng.between(step.start, step.end() - 1)) == step.decision
  }

  step.end()
}

test "a controller whose jobs end early gets the simulated run if it waits out their costs" {
  sample = [
    Task { name: "a", period: 100, cost: 10, deadline: 84, offset: 8, critical: true },
    Task { name: "b", period: 100, cost: 9, offset: 6, critical: true },
    Task { name: "c", period: 10, cost: 4, offset: 2, critical: true },
    Task { name: "d", period: 40, cost: 11, deadline: 19, offset: 5, critical: true },
  ]

  // Each job takes a tick less than its cost. Only the hasty controller goes on as soon as it ends.
  var patient = Scheduler(sample), hasty = Scheduler(sample)
  patient_jobs = follow(edit patient, 0, 10_000).filter(is_job)
  expect patient_jobs == steps_of(compare(sample, 10_000).lookahead).filter(is_job)
  expect late_tasks(patient_jobs, ticks_short: 1) == []

  // This is the limit that README.md gives.
  hasty_steps = control(edit hasty, 0, 10_000, (edit _, step) => step.end() - Int(is_job(step)))
  expect late_tasks(hasty_steps, ticks_short: 1) == List.filled(50, 3)
}

fn is_job(step: Step) -> Bool { step.decision is :run(_) }

// The task of each job that is late, if every job takes this much less than its cost.
fn late_tasks(steps: [Step], ticks_short: Int) -> List<Int> {
  steps.filter_map(step => {
    :run(job) = step.decision else return none
    if step.end() - ticks_short > job.deadline { Int(job.task) } else { none }
  })
}
