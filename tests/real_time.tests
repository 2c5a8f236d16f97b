// A real job starts and ends between ticks, but the clock that `decide` is given counts whole ones.
// These tests keep real time in tenths of a tick.
import idle { Job, Scheduler, Task }
import random

const tenths = 10

// A task that is released once. It `takes` that many tenths, and its other times are in ticks.
data Work { takes: Int, release: Int, due: Int, critical: Bool = false }

data Finished { job: Job, began: Int, at: Int }

fn Finished.is_late(self) -> Bool { @at > @job.deadline * tenths }

// What README.md says to give as a task's cost.
fn advised_cost(takes: Int) -> Int { takes.ceil_div(tenths) + 1 }

fn run_in_real_time(works: [Work]) -> List<Finished> {
  var scheduler = Scheduler(works.map(work => Task {
    name: "",
    period: 1000,
    cost: advised_cost(work.takes),
    deadline: work.due - work.release,
    offset: work.release,
    critical: work.critical,
  }))

  var real_time = 0, finished = List<Finished>()
  while finished.size < works.size {
    match scheduler.decide(real_time / tenths) {
      :run(job) => {
        began = real_time
        real_time += works[job.task].takes
        scheduler.finish()
        finished.push(Finished { job, began, at: real_time })
      }
      :pause(pause) => real_time = pause.until * tenths
      :sleep(until) => real_time = until * tenths
      :busy(_) => panic("each job is finished before the next decision")
    }
  }

  finished
}

// The meter ends at 2.9, when the clock still reads 2. Billing would be safe at 2, but isn't now.
test "a job that is ready late in a tick doesn't make the check late" {
  meter = Work { takes: 29, release: 0, due: 4 }
  billing = Work { takes: 49, release: 0, due: 40 }
  check = Work { takes: 19, release: 4, due: 9 }
  finished = run_in_real_time([meter, billing, check])
  expect not finished.any(one => one.is_late())
  expect finished.map(one => one.job.task) == [0, 2, 1]
}

fn random_works(edit rng: random.Rng) -> List<Work> {
  List.filled_by(rng.between(2, 5), _ => {
    takes = rng.between(1, 14 * tenths)
    release = rng.below(25)
    Work { takes, release, due: release + takes / tenths + rng.between(1, 25) }
  })
}

// With one job for each task, the lookahead sees everything that will happen.
test "in real time, no job is late after waiting for a less urgent one" (seed: u32) {
  var rng = random.new(seed)
  for _ in 0..50 {
    finished = run_in_real_time(random_works(edit rng))
    for index, one in finished {
      blockers = finished[..index].filter(
        other => other.job.deadline > one.job.deadline and other.at > one.job.release * tenths
      )
      expect not one.is_late() or blockers.is_empty()
    }
  }
}

// An ordinary job that begins after a critical one's release is only filling that one's wait.
test "in real time, no critical job is late because of an ordinary one" (seed: u32) {
  var rng = random.new(seed)
  for _ in 0..50 {
    works = random_works(edit rng).map(work => Work { ..work, critical: rng.below(2) == 0 })
    finished = run_in_real_time(works)
    critical = finished.filter(one => works[one.job.task].critical)
    if critical.is_empty() { continue }
    for one in critical {
      blockers = finished.filter(
        other => not works[other.job.task].critical
          and other.began < one.job.release * tenths < other.at
      )
      expect not one.is_late() or blockers.is_empty()
    }

    alone = run_in_real_time(works.filter(work => work.critical))
    expect critical.map(one => one.is_late()) == alone.map(one => one.is_late())
  }
}
