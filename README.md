# idle

A run-to-completion scheduler that sometimes leaves the processor idle on purpose, because starting
a long job now would make a coming urgent one late. It's for a small controller that runs periodic
jobs with known costs on one stack.

Add it to a Stet program with `stet add PATH_TO_THIS_FOLDER charger/idle`. The scope, `charger`, is
yours to choose. Your program may say `must not panic` and `must terminate`, and its release then
proves those lines from the package's claims.

## Simulate your tasks
```stet
import charger/idle { Task }
import charger/idle/simulation

fn main() {
  tasks = [
    Task { name: "billing", period: 40, cost: 8 },
    Task { name: "check", period: 20, cost: 2, deadline: 5, offset: 4 },
  ]

  Console.print(simulation.compare(tasks, 80).report())
}
```
```text
With lookahead (2 pauses, for 8 of 80 ticks):
  0..4  pause  billing waits to protect check (released 4, due 9)
40..44  pause  billing waits to protect check (released 44, due 49)

Always busy:
 8..10  late  check was due at 9
48..50  late  check was due at 49

Missed deadlines:
task     jobs due  lookahead  always busy
billing         2          0            0
check           4          0            2
```
A task is released at its `offset` (0 by default) and then once in each `period`. Its `deadline`
counts from each release, and is one period by default. A comparison also holds both runs' events
and scores as data. For a run too long to keep, `simulation.play` hands you each event in turn.

Each miss in the table is also in its run's section. It's either a late job, or one that was due by
the run's end and never started. Those come last, with one line for each task:
```text
never started: check, 3 jobs, first due at 6
```

## Put a task first
Mark a task *critical* if you'd rather lose other work than have it late. The others are *ordinary*.
```stet
Task { name: "check", period: 20, cost: 2, deadline: 6, critical: true }
```
**What it promises.** With the lookahead, a critical job that's on time when the critical tasks are
simulated alone is also on time with any ordinary tasks beside them, however overloaded. Critical
tasks can still make each other late, so simulate them alone too. The report's table has
"(critical)" after their names. The promise is proved for simulated runs, where each job takes its
whole cost. **To get the same run, your controller has to wait out each job's cost** (see "Run them").

**What it costs.** A critical job goes before any ordinary one, however far off its own deadline is,
unless it has to wait anyway. An ordinary job that never fits between the critical ones never starts,
and nor do its task's later jobs. So **an ordinary task can starve, even with no warning, and only
simulating shows it.** Look for "never started" in the report. The warnings below take no account of
the mark.

## Find the tasks that fit in no gap
The *room* that a task leaves is the longest job that can run between two of its jobs in a row, with
the second still on time. That's its period plus its deadline, less twice its cost, or 0 if that's
negative. A task is *too long* if its cost is more than the room that some other task leaves. Such
tasks aren't refused, but the report ends with a warning:
```text
Too long for any gap:
billing costs 22, but at most 21 fits between two jobs of check
```
Then **split the job** into tasks that each cost no more than the room, with a gap for each, or
**loosen the other task**, by giving it a longer period or deadline.

A controller can ask at start-up, with no simulated run, by calling `idle.too_long(tasks)`. The answer
has each such `task` once, in order, with the `other` task that leaves the least room, and that `room`.
Both tasks are positions in your list. **An empty answer doesn't promise that deadlines are met.** It
looks only at two tasks at a time, and ignores offsets, so simulate your tasks too.

## Run them
The scheduler reads no clock and calls no job. Make one with `Scheduler(tasks)`, and in your main
loop call `scheduler.decide(now)`.

| It returns | You |
|-|-|
| `:run(job)` | Run the task at position `job.task` to its end, call `scheduler.finish()`, and wait until `now + job.cost`. |
| `:pause(pause)` | Wait until `pause.until`. `pause.held` is ready, but would endanger `pause.protects`. |
| `:sleep(until)` | Wait until then. No job is ready. |
| `:busy(job)` | Start nothing, since `finish` hasn't been called for this job. |

**Wait out each job's whole cost before you ask again,** even if the job ends early or an interrupt
wakes you. A controller that does so, and is never late to ask, gets the simulated run: it starts the
same jobs at the same times. **One that asks sooner may not,** and can miss a deadline that the
simulation met, even a critical one.

It's safe to ask early in a pause or a sleep, as after an interrupt. Asking again for any time from a
pause's start until just before its end gives that same pause. A restart cancels the pause. So does
asking for any other time, which is decided afresh.

Times are in ticks of any length, from 0 to 2^60, so extend a timer that wraps.

A cost counts from the reading that you gave `decide`, and a clock reads up to a tick behind. So take
the job's longest time with your loop's own overhead, round it up, and **add one tick**. With ticks
of 1 ms, a job that takes 4.9 ms costs 6.

demo/controller.stet is a car charger's main loop to start from, and demo/compare.stet simulates the
same charger. Build one with `stet build demo/controller.stet -o tmp/controller`.

## Restart the timetable
The scheduler skips no release, so after a long standby it would work through every job that it slept
past. **Restart it when you wake from standby, or when you set the clock,** before you ask again:
```stet
scheduler.restart(now)
```
Each task's next job is then released at that time plus its `offset`, and once in each `period` from
there. The scheduler decides as a new one would, with every time moved later by the time that you gave.
That may be any time from 0 to 2^60, before or after the last decision's, and only the last restart
counts. Any pause or sleep that you were told of before no longer holds. A restart allocates nothing.

Jobs that hadn't started are forgotten, even if they're critical, late or starving. **Forgotten jobs are
counted nowhere,** so if some work has to be made up, keep track of it yourself. Simulated runs never
restart.

**Restart between jobs.** A job that is running isn't forgotten or interrupted, so `decide` returns
`:busy` until you call `finish`. That job started before the new timetable was known, and can make a
new job late, even a critical one. If you have to restart during a job, give a time by which it will
be over.

## How it decides
A critical job is more urgent than any ordinary one. Of two jobs of one kind, the more urgent is the
one with the earlier deadline. The scheduler keeps each task's next job in that order, and walks it
once, as far as the *candidate*, which is usually the first job that is ready. The *lookahead* holds
the upcoming jobs of the candidate's kind that are more urgent. It plays them out in order, each
waiting for its release, and so finds the candidate's latest safe start. If that has passed, the
scheduler pauses until the first release of any more urgent upcoming job.

While the lookahead holds a critical job, an ordinary one may fill the wait. The *filler* is the most
urgent ready ordinary job that would be over by the first release of any upcoming critical job. It
starts if its own lookahead allows it, and no other is tried. Otherwise the pause holds the critical
job, and ends sooner if an upcoming ordinary job is released first.

If no critical job is ready, the *next critical job* is the one released first. Its *cut-off* is the
latest start at which it would end by its deadline, by every other critical task's next release and by
its own task's following one, but is never before its own release. If the most urgent ready job would
end after the cut-off, the candidate is the most urgent ready one that would be over by the next
critical job's release. If there's none, the scheduler pauses until any upcoming job is released, even
where the critical job wouldn't itself have been late.

A decision takes about 8 ns with 4 tasks, 70 ns with 64 and 1 µs with 1,024, on an x86-64 server
(bench/main.stet).

Pausing doesn't guarantee that every deadline is met, so simulate your own tasks.
- The lookahead sees one job of each task, and not the ones after it.
- It plays jobs in order of urgency, so it may show one late that would really run earlier, in a gap.
  The pause is then needless. Rarely, it causes a miss where the always-busy scheduler has none.
- A job that fits in no gap between those of its own kind waits until its own deadline is the
  nearest, and then runs. For such tasks the pauses can cause more misses than they prevent.
  `too_long` names those that are too long for another task's room.
- A starving job ends up the most urgent ordinary one for good. Every other ordinary job then has to
  be over by the next critical release, so one that needs the time up to the cut-off starves too.
- The lookahead for an ordinary job doesn't count the critical jobs that will run in between.
- A late job still runs. After a stall, a task runs once for each release that it missed, unless you
  restart.

## What's proved
**The scheduler.** These hold for every set of tasks and every call of `decide`, even if the clock
goes back. They speak only of each task's *next job*, the first that hasn't started. That job is
*upcoming* until its release, and then *ready*. The claims' terms are in rules.stet and restart_rules.stet.
- Once a job has started, no other starts until `finish`, even after a restart. Until then, no call but
  `restart` changes the scheduler.
- Every pause names an upcoming job that is more urgent than the held one, and ends by its release.
  Had the held job started, it would have been running at some more urgent job's release.
- Asking again for any time within a pause or a sleep, however often, gives that same answer, and
  changes nothing. That claim is in proved.stet. Asking for any other time cancels a pause.
- A job starts only if that's *safe* for each job in its lookahead. That means that the lookahead
  still shows that job on time, or else that neither it nor any job ahead of it has to wait.
- A job never keeps a more urgent upcoming one, of either kind, waiting until it's too late for that
  one to end on time. Other jobs may then go first, and still make it late.
- The job that starts is the candidate or, while the lookahead holds a critical one, the filler, as
  described above. So no other ordinary job starts while a critical one is ready, or ends after the
  cut-off. A job that goes ahead of a more urgent ready one is over by the first release of any
  upcoming critical job.
- Between restarts, each task's jobs start in turn, and none is early, repeated or skipped.
- There are only two kinds of pause. Each is judged at its start.
  - *Starting the candidate isn't safe.* The pause names the job that needs the processor soonest, and
    that the lookahead shows late if the candidate starts. It ends at the first release of a more
    urgent upcoming job. If it holds a critical job, it ends at any sooner release of an upcoming
    ordinary one, and there's no filler that is safe to start.
  - *Ordinary jobs are ready, but there's no candidate.* The pause holds the most urgent of them,
    names the next critical job, and ends at the first release of any upcoming job.
- A pause's `latest_safe_start` is exact. It's the last start for the held job that would have been
  safe, or in the second kind of pause, would have ended by the cut-off. It may be before that job's
  release.
- There's a sleep only if no job is ready, and it ends at the next release.
- Whatever came before, a restart leaves the same next jobs as a new scheduler has, in the same order,
  with their times moved later by the time given. It cancels any pause, and changes nothing else. After
  any calls at all, each job that starts or is named by a pause is of the last restart's timetable.
  That claim is in proved.stet.
- Given values that are in range, `Scheduler(tasks)`, `decide` and `restart` always end, and never
  panic. The first fails with `NoTasks` just when there are no tasks.
- `decide`, `finish` and `restart` never allocate. The compiler checks that in this package's own
  build. It doesn't check it again in your program, or for JavaScript.

**The simulation.** These hold for every set of tasks and every length of run. Their terms are in
run_rules.stet.
- A comparison's events never overlap, and leave out no job and no pause. Whenever a job is ready
  before the run's end, an event shows either a job running or a pause.
- In the run with the lookahead, each start and each pause follows the rules above. The always-busy
  run never pauses, and starts the most urgent ready job as soon as the processor is free.
- With the lookahead, a critical job that is due by the run's end is on time if, and only if, it's on
  time in a run of the critical tasks alone. That's so for any number of tasks of each kind, however
  overloaded. The claim is in proved.stet, and its proof is in isolation.stet.
- Both runs are judged on the same jobs, which are those due by the end. A task's misses are exactly
  those of its jobs that no event shows finishing on time. The number of pauses and the ticks spent
  in them match the events. `play` returns the score of such a run too.
- The report works out each task's jobs that never started, and when the first was due. Those and
  the task's late jobs add up to exactly its misses.
- `compare`, `play` and `report` always end, and never panic. `compare` and `play` fail just when
  there are no tasks.

**The warnings.** These hold for every list of tasks.
- `too_long` lists just the tasks that are too long, once each and in order. Each comes with the first
  of the other tasks that leave the least room, and that room. It always ends, and never panics.
- A warning is never a false alarm. In any simulated run, under either scheduler, if the task runs
  between two jobs in a row of the task named with it, the second is late. A real job that takes less
  than its cost may still fit.

**Where the proofs stop.** They don't say that deadlines are met, that a pause helps the job that it
names, that pausing misses fewer deadlines, or that an ordinary job ever starts. They suppose that
no job takes more than its cost, that your loop does what `decide` says, that memory doesn't run out,
and that Stet's own libraries keep their claims. They don't cover the callback that you give `play`,
and a run that is proved to end may still take very long.

**Only tested:**
- That a controller which waits out each job's cost, and is never late to ask, gets the simulated run,
  however often it asks in a pause or a sleep.
- The report's text, line by line against the events, the scores and `too_long`. That includes that
  each miss in the table is shown exactly once in its section.
- That `too_long` answers for 100,000 tasks within a second.
- That each decision after a restart is a new scheduler's, with its times moved. The proofs cover the
  jobs that a restart leaves and the rules for each decision, but don't compare two schedulers.
- That a restart of a million tasks takes under a second.
- That `play` hands its callback the events that `compare` keeps.
- That marking every task critical changes no event and no score, and that no mark changes a
  warning.
- That with one job for each task and no critical ones, no job is late after waiting for a less
  urgent one. That includes jobs that start and end between ticks, if their costs have the extra
  tick. With such jobs, the same critical ones are late as without the ordinary ones.
- That a program which says `must not panic` and `must terminate` can make every call, and be released.
- The demos.

Decisions and runs are also compared with a plain scheduler's, on generated tasks of both kinds. For
decisions, that includes sets of up to 300 tasks, times up to 2^60, a clock that goes back and
restarts at any moment.

**Checked at run time,** and tested: a time, period, cost or deadline that is out of range panics,
and so does `finish` when no job is running.
