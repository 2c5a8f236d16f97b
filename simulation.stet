// Runs a set of tasks on a simulated clock, with and without the lookahead. Every job takes exactly
// its cost, and deciding takes no time.

pub module

part report

import ./idle { Job, NoTasks, Pause, Scheduler, Task, Time, max_ticks }
import ./run_rules

// Both schedulers rank jobs the same way. The always-busy one starts the most urgent ready job at
// once. The one with the lookahead may pause instead, or let a less urgent job go ahead.
pub type Policy = lookahead | always_busy

// What the processor began to do, and when. Between events it has no job that is ready.
pub type Event = ran(Time, Job) | paused(Time, Pause)

// One task's jobs whose deadlines fall within a run, and how many of those didn't finish on time.
// A job that was still waiting when the run ended has missed too.
pub data Tally { due: Int, missed: Int }

// The tallies are in the order of the tasks.
pub data Score { tallies: List<Tally>, pauses: Int, paused_ticks: Int }

pub data Run { events: List<Event>, score: Score }

pub type Comparison {
  pub readonly tasks: List<Task>,
  pub readonly end: Time,
  pub readonly lookahead: Run,
  pub readonly always_busy: Run,
}
  // Both runs are of these tasks, and show every job and every pause.
  claim run_rules.is_whole_run(@lookahead.events, @tasks, :lookahead, @end)
  claim run_rules.is_whole_run(@always_busy.events, @tasks, :always_busy, @end)
  // Both are judged on the same jobs, and every job that is due has either run on time or missed.
  claim run_rules.is_score_of(@lookahead.score, @lookahead.events, @tasks, @end)
  claim run_rules.is_score_of(@always_busy.score, @always_busy.events, @tasks, @end)
  claim every index in 0..@tasks.size {
    @lookahead.score.tallies[index].due == @always_busy.score.tallies[index].due
  }

// Runs the tasks from 0 to `end` under both policies, and keeps every event.
pub fn compare(tasks: [Task], end: Time) -> Comparison fails NoTasks {
  claim never panics
  claim terminates
  claim fails == tasks.is_empty()
  claim if succeeds { result.tasks == tasks and result.end == end }

  lookahead = record(tasks, :lookahead, end)
  always_busy = record(tasks, :always_busy, end)
  Comparison { tasks, end, lookahead, always_busy }
}

// Runs the tasks from 0 to `end`, and passes each event to `visit`. It keeps none of them, so a
// long run takes no more memory than a short one.
pub fn play(tasks: [Task], policy: Policy, end: Time, visit: fn(Event)) -> Score fails NoTasks {
  claim fails == tasks.is_empty()
  claim if succeeds {
    any history: run_rules.History {
      run_rules.is_whole_run(history.events, tasks, policy, end)
        and run_rules.is_score_of(result, history.events, tasks, end)
    }
  }

  var simulation = Simulation(tasks, policy, end)
  while simulation.next() is some(event) {
    decreases simulation.ticks_left()

    visit(event)
  }

  simulation.score()
}

fn record(tasks: [Task], policy: Policy, end: Time) -> Run fails NoTasks {
  claim fails == tasks.is_empty()
  claim if succeeds { run_rules.is_whole_run(result.events, tasks, policy, end) }
  claim if succeeds {
    run_rules.is_score_of(result.score, result.events, tasks, end)
  }

  var simulation = Simulation(tasks, policy, end), events = List<Event>()
  while simulation.next() is some(event) {
    decreases simulation.ticks_left()
    invariant events == simulation.events

    events.push(event)
  }

  Run { events, score: simulation.score() }
}

// A run that is under way.
type Simulation {
  tasks: [Task],
  policy: Policy,
  end: Time,
  scheduler: Scheduler,
  now: Int = 0,
  // How many of each task's jobs were due by the end, and have finished on time.
  on_time: List<Int>,
  pauses: Int = 0,
  paused_ticks: Int = 0,
  // Every event so far. Only proofs have this, so it takes no time or memory.
  events: ProofOnly<List<Event>> = proof_only([]),
}
  // No index or count goes out of range.
  claim @scheduler.running is none
  claim @scheduler.order.size == @on_time.size == @tasks.size
  claim 0 <= @now <= 2 * max_ticks
  claim 0 <= @pauses <= @paused_ticks <= min(@now, @end)
  claim every count in @on_time { 0 <= count <= @now }
  // The scheduler and the clock are where the events have left them.
  claim @scheduler.periods == @tasks.map(task => task.period)
  claim @scheduler.marks == @tasks.map(task => task.critical)
  claim run_rules.is_queue_after(@scheduler.queue(), @tasks, @events)
  claim run_rules.is_timeline(@events, @tasks, @policy, @end)
  claim @now >= run_rules.end_of_last(@events)
  claim run_rules.hides_no_pause(@scheduler.queue(), @events, @now)
  // Each pause is waited out.
  claim if @scheduler.paused is some(kept) { @policy == :lookahead and kept.pause.until <= @now }
  // The counts agree with the events.
  claim @pauses == run_rules.pauses_in(@events)
  claim @paused_ticks == run_rules.ticks_paused(@events, @end)
  claim every index, count in @on_time {
    count == run_rules.jobs_on_time(@events, index, @end)
      and count <= run_rules.jobs_started(@events, index)
      and run_rules.are_due(count, @tasks[index], @end)
  }

spec fn Simulation.ticks_left(self) -> Int { max(@end - @now, 0) }

fn Simulation.new(tasks: [Task], policy: Policy, end: Time) -> Simulation fails NoTasks {
  scheduler = Scheduler(tasks)
  Simulation { tasks, policy, end, scheduler, on_time: List.filled(tasks.size, 0) }
}

// Plays the next event to its end, or returns none if the run is over. Without `inline`, a long
// run takes about 5% longer.
inline fn Simulation.next(edit self) -> Event? {
  claim never panics
  claim terminates
  claim @tasks == old @tasks and @policy == old @policy and @end == old @end
  claim if result is none { @ticks_left() == 0 } else { @ticks_left() < (old self).ticks_left() }
  claim @events == if result is some(event) { old @events + [event] } else { old @events }

  while @now < @end {
    decreases @ticks_left()

    start: Time = @now
    spec before = @scheduler.order
    decision = match @policy {
      :lookahead => @scheduler.decide(start)
      :always_busy => @scheduler.decide_always_busy(start)
    }

    match decision {
      :run(job) => {
        proof run_rules.next_jobs_move_on(
          before,
          @scheduler.order,
          @tasks,
          @events,
          :ran(start, job),
        )
        @now += job.cost
        @scheduler.finish()
        if @now <= job.deadline <= @end { @on_time[job.task] += 1 }
        @events = proof_only(@events + [:ran(start, job)])
        return :ran(start, job)
      }
      :pause(pause) => {
        @pauses += 1
        @paused_ticks += min(pause.until, @end) - start
        @now = pause.until
        @events = proof_only(@events + [:paused(start, pause)])
        return :paused(start, pause)
      }
      :sleep(until) => @now = until
      :busy(_) => panic("each job is finished before the next decision")
    }
  }

  none
}

fn Simulation.score(self) -> Score {
  claim run_rules.is_score_of(result, @events, @tasks, @end)

  tallies = List.filled_by(@tasks.size, index => {
    due = jobs_due(@tasks[index], @end)
    Tally { due, missed: due - @on_time[index] }
  })

  Score { tallies, pauses: @pauses, paused_ticks: @paused_ticks }
}

// This is worked out from the task, so that a scheduler can't hide a miss by never starting the
// job.
fn jobs_due(task: Task, end: Time) -> Int {
  claim run_rules.is_number_due(result, task, end)

  first = task.first_deadline()
  if first > end { 0 } else { (end - first) / task.period + 1 }
}
