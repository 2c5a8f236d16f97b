# Notes

## Rules that must always hold
1. A started job is never interrupted by another job, even after a restart.
2. Every deliberate pause names the upcoming job it protects, and ends by that job's release. There's
   a pause only if the held job would delay more urgent work, and either the lookahead shows the
   protected job late, or the held job is ordinary and would end after the cut-off.
3. A job never starts if the lookahead shows it would make a more urgent one late.
4. No job starts before its release, runs twice or is skipped. A job that a restart forgets isn't
   skipped, and a restart's jobs are new ones, even where their times repeat old ones.
5. A job that goes ahead of a more urgent ready one is over by the first release of any upcoming
   critical job.
6. With the lookahead, a critical job that's on time when the critical tasks are simulated alone is
   also on time with any ordinary tasks beside them, however overloaded.
7. If every task is critical, each decision, event and score is the same as if none were.
8. Asking again within a pause gives that same pause, unless a restart or a decision for some other
   time has cancelled it. So a controller that waits out each job's cost, and is never late to ask,
   starts the same jobs at the same times as the simulated run, however often it asks while it waits.
9. After a restart, once no job is running, the scheduler decides as a new one would, with every time
   moved later by the last restart's time. So no forgotten job starts, or is named by a pause.
10. A decision or a restart allocates nothing.
11. A simulated run shows every pause, and judges both schedulers on the same jobs. Every miss that the
    report's table counts shows in that run's section exactly once, as a late job or among those that
    never started.
12. A warning is never a false alarm: whenever a task that is too long runs between two jobs in a row
    of the task named with it, the second is late, under either scheduler.

## Other rules
### Tasks and times
- A task's deadline may exceed its period. Its cost may exceed its deadline, and that alone gets no
  warning, though none of its jobs can then be on time.
- A job that finishes exactly at its deadline is on time.
- A clock that goes back isn't refused. Outside a pause, each decision is made for the time that it's
  given, and a job that has started never comes round again. Only a restart sets the timetable back.
- A sleep or a pause may end after the clock's last tick, 2^60. `decide` can't be asked at that time.

### Which job starts
- Of two jobs of one kind with the same deadline, the one released first goes first, and then the one
  whose task is listed first. Neither is held for the other.
- If the lookahead shows an upcoming job late even with the processor left idle, no less urgent job may
  delay it, or the jobs ahead of it, at all.
- If the lookahead holds an ordinary candidate, no other job is tried, even one that would fit.
- While a critical job is held, no other critical job is tried, and the cut-off plays no part.
- Of two critical jobs that are released together, the more urgent is the next critical job.

### Pauses
- If several upcoming jobs are at risk, the pause names the one that needs the processor soonest, and
  the more urgent one in a tie. It may name a job that is late anyway.
- If the lookahead holds an ordinary candidate, the latest safe start is the lookahead's alone.
- A pause starts at the time that it was first given for. Asking again doesn't move that start.

### Simulated runs and the report
- A run judges the jobs whose deadlines are at or before its end. One that hasn't started by then has
  missed.
- A pause that outlasts a run is listed whole, but only its ticks before the end are counted.
- The "never started" lines and the warnings are in the order of the tasks, and aren't padded. The
  warnings appear however short the run, and "no job ran late" only in a section with no other line.
- A control character in a task's name is shown as U+FFFD, so a name can't add a line.
