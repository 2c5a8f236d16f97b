# idle

This package schedules periodic jobs with known costs on a controller that has one stack, so each
job runs to its end. There, a long billing job can block a safety check that's released moments
later. The scheduler looks ahead, and leaves the processor idle on purpose when starting a job now
would make a more urgent one late. It can also simulate your tasks, to show whether that helps.

Stet has no target yet for a microcontroller or a 32-bit processor, so you need a 64-bit one.

Add the package to a Stet program with `stet add PATH_TO_THIS_FOLDER charger/idle`. The scope,
`charger`, is yours to choose.

## Run a controller
A task releases a job at its `offset`, which is 0 by default, and then once in each `period`. Its
`deadline` counts from each release, and is one period by default. The scheduler reads no clock and
calls no job, so your loop gives it the time and does what it decides.
```stet
import charger/idle { Scheduler, Task }

fn main() {
  tasks = [
    Task { name: "billing", period: 40, cost: 8 },
    Task { name: "check", period: 20, cost: 2, deadline: 5, offset: 4 },
  ]

  var scheduler = Scheduler(tasks)
  boot = Clock.monotonic()
  loop {
    now = (Clock.monotonic() - boot).ms() / 10  // A tick is 10 ms here.
    if now >= 40 { break }
    until = match scheduler.decide(now) {
      :run(job) => {
        Console.print("{now}: run {tasks[job.task].name}")  // Do the job's work here.
        scheduler.finish()
        now + job.cost
      }
      :pause(pause) => {
        Console.print("{now}: pause for {tasks[pause.protects.task].name}")
        pause.until
      }
      :sleep(release) => release
      :busy(_) => panic("this loop finishes each job before it asks again")
    }

    _ = Timer.sleep(boot + 10ms * until - Clock.monotonic())
  }
}
```
```text
0: pause for check
4: run check
6: run billing
24: run check
```
A pause holds a job that is ready, and a sleep means that none is. Your own loop has to keep four
rules.
- **Wait out each job's whole cost,** even if the job ends early. A controller that does so, and is
  never late to ask, starts the same jobs at the same times as the simulation. One that asks sooner
  can miss a deadline that the simulation met, even a critical one. It's safe to ask early in a pause
  or a sleep, as after an interrupt.
- **Add one tick to each cost,** since a clock reads up to a tick behind. Take the job's longest time
  with your loop's overhead, and round it up first. With ticks of 1 ms, a job of 4.9 ms costs 6.
- **Extend a timer that wraps.** Ticks may be of any length, and times go from 0 to 2^60.
- **Call `scheduler.restart(now)` after a standby, when you set the clock, and when you make a
  scheduler with the clock already past 0.** Otherwise it works through every release that it missed,
  or waits for a clock that went back to catch up.

A restart releases each task's next job at the time that you give plus its offset. It forgets the
jobs that hadn't started, even critical ones, and counts them nowhere, so keep track of any work that
has to be made up. It doesn't stop a running job, which can then make a new one late, even a critical
one. So restart between jobs, or give a time by which the running job will be over.

## Simulate your tasks
`compare` runs your tasks with the lookahead, and again on a scheduler that is always busy.
```stet
import charger/idle { Task }
import charger/idle/simulation

fn main() {
  tasks = [
    Task { name: "billing", period: 40, cost: 8 },
    Task { name: "check", period: 20, cost: 2, deadline: 5, offset: 4 },
  ]

  Console.print(simulation.compare(tasks, 80).report())
}
```
```text
With lookahead (2 pauses, for 8 of 80 ticks):
  0..4  pause  billing waits to protect check (released 4, due 9)
40..44  pause  billing waits to protect check (released 44, due 49)

Always busy:
 8..10  late  check was due at 9
48..50  late  check was due at 49

Missed deadlines:
task     jobs due  lookahead  always busy
billing         2          0            0
check           4          0            2
```
**A short simulation can hide lasting misses,** so make yours much longer than this. One set of tasks
misses nothing in 200 ticks, which is twice its cycle, and over half of its jobs in 10,000. For a run
that is too long to keep, `simulation.play` hands you each event in turn. Simulated runs never restart.

The report warns of each task that is *too long*, which means that it can't run between two jobs of
another task without making the second late. Split such a job, or give the other task a longer period
or deadline. `idle.too_long(tasks)` gives the same warnings with no simulation. Having none doesn't
promise that deadlines are met, since it looks at two tasks at a time, and ignores their offsets and
which are critical.

## Put a task first
Give a task `critical: true` if you'd rather lose other work than have it late. The other tasks are
*ordinary*. A critical job that's on time when the critical tasks are simulated alone is also on time
with any ordinary tasks beside them, however overloaded. Critical tasks can still make each other
late, so simulate them alone too.

In return, **an ordinary task can starve with no warning,** if its job never fits between the
critical ones. Only simulating shows that, so look for "never started" in the report.

## How it decides
A critical job is more urgent than any ordinary one. Of two jobs of one kind, the one with the earlier
deadline is more urgent. The scheduler keeps each task's next job in that order, and usually starts
the first one that is ready. Three rules can change that, and NOTES.md gives them exactly.
1. The *lookahead* plays out the more urgent jobs of the same kind that aren't released yet. If
   starting now would make one of them late, the scheduler holds the job and pauses.
2. An ordinary job has to end by the *cut-off*, which is as long as the next critical job can be kept
   waiting. If it wouldn't, a shorter job may go ahead of it, or else the scheduler pauses.
3. While a critical job is held, an ordinary one may fill the wait, if it's over by the next critical
   release.

A decision takes about 8 ns with 4 tasks, 70 ns with 64 and 1 µs with 1,024, on an x86-64 server.

## Limits
Pausing doesn't guarantee that every deadline is met.
- The lookahead sees one job of each task, and not the ones after it. For an ordinary job, it doesn't
  count the critical jobs that will run in between.
- It may show a job late that would really run earlier, in a gap. That pause is needless, and in rare
  cases it causes a miss where the always-busy scheduler has none.
- The cut-off can make an ordinary job late that the always-busy scheduler runs on time. It holds the
  job even where no critical one would have been late. This isn't rare: of random sets with both
  kinds of task and no miss when always busy, about 1 in 30 had one with the lookahead.
- A job that fits in no gap between those of its own kind waits until its own deadline is the nearest,
  and then runs. For such tasks, the pauses can cause more misses than they prevent.
- A starving job stays the most urgent ordinary one for good. The others then have to be over by the
  next critical release, so one that needs the time up to the cut-off starves too.
- A late job still runs. After a stall, a task runs once for each release that it missed.

## What's proved
These hold for every set of tasks, every time and every length of run.

**The scheduler**
- A started job is never interrupted, even by a restart.
- Every pause names a more urgent upcoming job that it protects, and ends by that job's release.
- A job never starts if the lookahead shows that it would make a more urgent one late.
- Each start, pause and sleep is the one that the rules call for, and a pause's latest safe start is
  exact. A job that goes ahead of a more urgent ready one is over by the next critical release.
- Between restarts, no job is early, repeated or skipped. After one, no forgotten job starts or is
  named by a pause.
- Asking again within a pause or a sleep gives the same answer, and changes nothing.
- `decide`, `finish` and `restart` never allocate. That's checked in this package's own build, but not
  again in your program, or for JavaScript.

**The simulation**
- Each run follows its scheduler's rules, and its events leave out no job and no pause. Both runs are
  judged on the same jobs, and their scores match their events.
- With the lookahead, ordinary tasks don't change which of the critical jobs that are due by the
  run's end are on time.
- `too_long` lists just the tasks that are too long. Its warning is never a false alarm in a simulated
  run, though a real job that takes less than its cost may still fit.

Given values that are in range, `Scheduler(tasks)`, `decide`, `restart`, `too_long`, `compare`, `play`
and `report` always end and never panic. Making a scheduler or a run fails just when there are no tasks.

The proofs don't say that deadlines are met, that a pause helps, or that an ordinary job ever starts.
They suppose that no job takes more than its cost, that your loop does what `decide` says, that memory
doesn't run out, and that Stet's own libraries keep their claims. They don't cover the callback that
you give `play`, and a run that is proved to end may still take very long.

## What's only tested
- A controller that waits out each job's cost, and is never late to ask, gets the simulated run.
- After a restart, each decision is a new scheduler's, with its times moved later.
- The report's text matches the events, the scores and the warnings, and shows each miss exactly once.
- `play` hands over the events that `compare` keeps.
- Marking every task critical changes no event and no score, and no mark changes a warning.
- With one job for each task and none critical, no job is late after waiting for a less urgent one.
  That holds even between ticks, if each cost has its extra tick. With critical jobs among such ones,
  the same critical ones are late as without the ordinary ones.
- Decisions and runs match a plain scheduler's, on generated tasks. For decisions, that includes 300
  tasks, times up to 2^60, a clock that goes back and restarts at any moment.
- `too_long` answers for 100,000 tasks within a second, and a million tasks restart as quickly.
- A program that says `must not panic` and `must terminate` can make every call, and be released.
- The demos and this page's examples run as shown, and the benchmark finds the expected pauses.

Two mistakes are checked at run time, and panic: a value that is out of range, and calling `finish`
when no job is running.

## Where things are
| Files | What they hold |
|-|-|
| idle.stet, simulation.stet, report.stet | The calls that you import, and their claims |
| choice.stet, walk.stet, lookahead.stet | How a decision is made |
| rules.stet, \*_rules.stet | The terms that the claims are written in |
| proved.stet | The claims about several calls or runs |
| lemmas.stet, isolation.stet | What only the proofs need |
| demo/, bench/ | A car charger's controller and its simulation, and the benchmark |
| idle.tests, tests/ | The tests that `stet test` runs on a simulated clock, and their helpers |
| test/ | The scripts that `stet test --scripts` adds, which need the real clock or the compiler |

Stet looks for scripts only in test/, and expects a library's tests in tests/, so there are both.
