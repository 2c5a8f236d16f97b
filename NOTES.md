# Notes

## Rules that must always hold
1. A started job is never interrupted by another job.
2. Every deliberate pause names the upcoming job it protects, and ends by that job's release.
3. A job never starts if the lookahead shows it would make a more urgent one late.
4. There's a pause only if the held job would delay more urgent work. Also, either the lookahead
   shows the protected job late, or the held job is ordinary and would end after the cut-off.
5. No job starts before its release, runs twice or is skipped.
6. A simulated run shows every pause, and judges both schedulers on the same jobs.
7. Every miss that the report's table counts shows in that run's section exactly once, as a late job
   or among those that never started.
8. A warning is never a false alarm: whenever a task that is too long runs between two jobs in a row
   of the task named with it, the second is late, under either scheduler.
9. With the lookahead, a critical job that's on time when the critical tasks are simulated alone is
   also on time with any ordinary tasks beside them, however overloaded.
10. A job that goes ahead of a more urgent ready one is over by the next critical job's release.
11. If every task is critical, each decision, event and score is the same as if none were.

## Other rules
- A critical job is more urgent than any ordinary one. Within each kind, "more urgent" means the
  earlier deadline. The lookahead for a job holds only upcoming jobs of its own kind.
- While a critical job is ready, the critical tasks are scheduled as if they were alone, and no
  ordinary job starts, even during a pause.
- Otherwise the next critical job is the one released first, or the more urgent in a tie. Its cut-off
  is the latest start at which it would end by its deadline, by every other critical task's next
  release and by its own task's following release. The cut-off is never before its release.
- The candidate is the most urgent ready job, if that would end by the cut-off. If not, it's the most
  urgent ready job that would end by the next critical job's release.
- If the lookahead holds the candidate, no other job is tried. The pause ends by the next critical
  job's release, and its latest safe start is the lookahead's alone.
- If jobs are ready but there's no candidate, the pause holds the most urgent of them and protects the
  next critical job, even if that wouldn't be late. Its latest safe start is the cut-off less the held
  job's cost. It ends when the first upcoming job of either kind is released.
- A job that fits in no gap is held like any other, and its tasks aren't refused. Among tasks of its
  own kind, it runs once its deadline is the nearest, so both it and they can be late. An ordinary job
  that never fits between the critical ones never starts, and stays its task's next job.
- The always-busy scheduler starts the most urgent ready job, so critical ones go first.
- The report's table has " (critical)" after a critical task's name. No other line shows the mark.
- Rooms, and which tasks are too long, take no account of the mark.
- When one pass can't tell whether a job is at risk, the scheduler pauses. So a pause may name a job
  that was never at risk, or one that is late anyway.
- The lookahead goes only as far as each task's next release. So a job can start and make a fast
  task's second upcoming job late.
- A task's room follows README.md's formula even if its cost exceeds its deadline, though none of its
  jobs can then be on time. That alone gets no warning.
- The report's warnings are in the order of the tasks, aren't padded, and appear however short the run.
- Of two jobs of one kind with the same deadline, the one released first goes first, and then the one
  whose task is listed first. Neither is held for the other.
- A job that finishes exactly at its deadline is on time.
- A pause that the lookahead calls for isn't filled with a less urgent job, even one that would fit.
- If several upcoming jobs are at risk, the pause names the one that needs the processor soonest, and
  the more urgent one in a tie.
- If the lookahead shows an upcoming job late even with the processor left idle, no less urgent job may
  delay it, or the jobs ahead of it, at all. It may yet fit in a gap, though the pause may not help.
- A task's cost may exceed its deadline, and its deadline may exceed its period.
- A clock that goes back isn't refused. Each decision is made for the time that it's given, and a job
  that has started never comes round again.
- A pause that outlasts a simulated run is listed whole, but only its ticks before the end are counted.
- A simulated run judges the jobs whose deadlines are at or before its end. One that hasn't started
  by then has missed.
- The report's "never started" lines are in the order of the tasks, and aren't padded. "no job ran
  late" appears only in a section with no other line.
- The report shows a control character in a task's name as U+FFFD, so a name can't add a line.
- A sleep or a pause may end after the clock's last tick, 2^60. `decide` can't be asked at that time.
