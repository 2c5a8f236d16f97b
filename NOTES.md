# Notes

## Rules that must always hold
1. A started job is never interrupted by another job, even after a restart.
2. Every deliberate pause names the upcoming job it protects, and ends by that job's release.
3. A job never starts if the lookahead shows it would make a more urgent one late.
4. There's a pause only if the held job would delay more urgent work. Also, either the lookahead
   shows the protected job late, or the held job is ordinary and would end after the cut-off.
5. No job starts before its release, runs twice or is skipped. A job that a restart forgets isn't
   skipped, and a restart's jobs are new ones, even where their times repeat old ones.
6. A simulated run shows every pause, and judges both schedulers on the same jobs.
7. Every miss that the report's table counts shows in that run's section exactly once, as a late job
   or among those that never started.
8. A warning is never a false alarm: whenever a task that is too long runs between two jobs in a row
   of the task named with it, the second is late, under either scheduler.
9. With the lookahead, a critical job that's on time when the critical tasks are simulated alone is
   also on time with any ordinary tasks beside them, however overloaded.
10. A job that goes ahead of a more urgent ready one is over by the first release of any upcoming
    critical job.
11. If every task is critical, each decision, event and score is the same as if none were.
12. After a restart, no forgotten job starts, or is named by a pause.
13. After a restart, once no job is running, the scheduler decides as a new one would, with every time
    moved later by the last restart's time.
14. A decision or a restart allocates nothing.
15. Asking again for any time within a pause gives that same pause, unless a restart or a decision for
    some other time has cancelled it.
16. A controller that waits out each job's cost, and is never late to ask, starts the same jobs at the
    same times as the simulated run, however often it asks in a pause or a sleep.

## Other rules
- Of two critical jobs that are released together, the more urgent is the next critical job.
- If the lookahead holds an ordinary candidate, no other job is tried, even one that would fit. The
  pause's latest safe start is then the lookahead's alone.
- While a critical job is held, no other critical job is tried, and the cut-off plays no part.
- No line of the report but the table's shows that a task is critical.
- When one pass can't tell whether a job is at risk, the scheduler pauses. So a pause may name a job
  that was never at risk, or one that is late anyway.
- The lookahead goes only as far as each task's next release. So a job can start and make a fast
  task's second upcoming job late.
- A task's room follows README.md's formula even if its cost exceeds its deadline, though none of its
  jobs can then be on time. That alone gets no warning.
- The report's warnings are in the order of the tasks, aren't padded, and appear however short the run.
- Of two jobs of one kind with the same deadline, the one released first goes first, and then the one
  whose task is listed first. Neither is held for the other.
- A job that finishes exactly at its deadline is on time.
- If several upcoming jobs are at risk, the pause names the one that needs the processor soonest, and
  the more urgent one in a tie.
- If the lookahead shows an upcoming job late even with the processor left idle, no less urgent job may
  delay it, or the jobs ahead of it, at all. It may yet fit in a gap, though the pause may not help.
- A task's cost may exceed its deadline, and its deadline may exceed its period.
- A clock that goes back isn't refused. Outside a pause, each decision is made for the time that it's
  given, and a job that has started never comes round again. Only a restart sets the timetable back.
- A pause starts at the time that it was first given for. Asking again doesn't move that start.
- A restart for a time in the past isn't refused, and each job released since that time still runs.
- A pause that outlasts a simulated run is listed whole, but only its ticks before the end are counted.
- A simulated run judges the jobs whose deadlines are at or before its end. One that hasn't started
  by then has missed.
- The report's "never started" lines are in the order of the tasks, and aren't padded. "no job ran
  late" appears only in a section with no other line.
- The report shows a control character in a task's name as U+FFFD, so a name can't add a line.
- A sleep or a pause may end after the clock's last tick, 2^60. `decide` can't be asked at that time.
