// A controller's loop on a made-up clock, and the timeline that the tests read it by.
import idle { Decision, Scheduler, Task, Time }
import ../simulation { Run }

// A decision, and the time that it was asked for.
pub data Step { start: Time, decision: Decision }

// When the job's whole cost is up, or the pause or the sleep is over.
pub fn Step.end(self) -> Int {
  match @decision {
    :run(job) => @start + job.cost
    :pause(pause) => pause.until
    :sleep(until) => until
    :busy(_) => panic("each job is finished before the next decision")
  }
}

// Does what each decision says, from `start` until `end`. `wait` spends each step, and returns the
// time at which the controller goes on.
pub fn control(
  edit scheduler: Scheduler,
  start: Time,
  end: Time,
  wait: fn(edit Scheduler, Step) -> Int,
) -> List<Step> {
  var now: Int = start, steps = List<Step>()
  while now < end {
    step = Step { start: now, decision: scheduler.decide(now) }
    if step.decision is :run(_) { scheduler.finish() }
    now = wait(edit scheduler, step)
    steps.push(step)
  }

  steps
}

// A controller that waits out every step, as README.md asks.
pub fn follow(edit scheduler: Scheduler, start: Time, end: Time) -> List<Step> {
  control(edit scheduler, start, end, (edit _, step) => step.end())
}

// A simulated run's steps. It keeps no sleeps.
pub fn steps_of(run: Run) -> List<Step> {
  run.events.map(event => match event {
    :ran(start, job) => Step { start, decision: :run(job) }
    :paused(start, pause) => Step { start, decision: :pause(pause) }
  })
}

// One line for each step. A pause's line ends with its latest safe start.
pub fn timeline(steps: [Step], tasks: [Task]) -> List<Text> {
  steps.map(step => "{step.start}..{step.end()} {describe(step.decision, tasks)}")
}

fn describe(decision: Decision, tasks: [Task]) -> Text {
  match decision {
    :run(job) => tasks[job.task].name
    :pause(pause) => "hold {tasks[pause.held.task].name} for {tasks[pause.protects.task].name}"
      + " ({pause.latest_safe_start})"
    :sleep(_) => "sleep"
    :busy(_) => "busy"
  }
}
