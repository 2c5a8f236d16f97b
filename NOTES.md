# Notes

## Rules that must always hold
1. A started job is never interrupted by another job, even after a restart.
2. Every deliberate pause names the upcoming job it protects, and ends by that job's release. There's
   a pause only if the held job would delay more urgent work, and either the lookahead shows the
   protected job late, or the held job is ordinary and would end after the cut-off.
3. A job never starts if the lookahead shows it would make a more urgent one late.
4. No job starts before its release, runs twice or is skipped. A job that a restart forgets isn't
   skipped, and a restart's jobs are new ones, even where their times repeat old ones.
5. A job that goes ahead of a more urgent ready one is over by the first release of any upcoming
   critical job.
6. With the lookahead, a critical job that's on time when the critical tasks are simulated alone is
   also on time with any ordinary tasks beside them, however overloaded.
7. If every task is critical, each decision, event and score is the same as if none were.
8. Asking again within a pause gives that same pause, unless a restart or a decision for some other
   time has cancelled it. So a controller that waits out each job's cost, and is never late to ask,
   starts the same jobs at the same times as the simulated run, however often it asks while it waits.
9. After a restart, once no job is running, the scheduler decides as a new one would, with every time
   moved later by the last restart's time. So no forgotten job starts, or is named by a pause.
10. A decision or a restart allocates nothing.
11. A simulated run shows every pause, and judges both schedulers on the same jobs. Every miss that the
    report's table counts shows in that run's section exactly once, as a late job or among those that
    never started.
12. A warning is never a false alarm: whenever a task that is too long runs between two jobs in a row
    of the task named with it, the second is late, under either scheduler.

## Other rules
### Tasks and times
- A task's deadline may exceed its period. Its cost may exceed its deadline, and that alone gets no
  warning, though none of its jobs can then be on time.
- A job that finishes exactly at its deadline is on time.
- A clock that goes back isn't refused. Outside a pause, each decision is made for the time that it's
  given, and a job that has started never comes round again. Only a restart sets the timetable back.
- A sleep or a pause may end after the clock's last tick, 2^60. `decide` can't be asked at that time.
- A restart may be for any time, before or after the last decision's, and only the last one counts.

### Which job starts
A task's next job is *upcoming* until its release, and then *ready*. The *candidate* is the job that
starts if its lookahead allows it.
- Of two jobs of one kind with the same deadline, the one released first goes first, and then the one
  whose task is listed first. Neither is held for the other.
- The lookahead plays its jobs in order of urgency, each waiting for its release. A start is safe if
  each of them is still on time, or else neither it nor any job ahead of it has to wait.
- A job never keeps a more urgent upcoming one, of either kind, waiting until it's too late for that
  one to end on time. Other jobs may then go first, and still make it late.
- If a critical job is ready, the most urgent such job is the candidate. While it's held, no other
  critical job is tried, and the cut-off plays no part. The *filler* is the most urgent ready ordinary
  job that would be over by the first release of any upcoming critical job. It starts if its own
  lookahead allows it, and no other is tried.
- Otherwise, the *next critical job* is the one released first, and the more urgent in a tie. Its
  cut-off is the latest start at which it would end by its deadline, by every other critical task's
  next release and by its own task's following one, but is never before its own release.
- The most urgent ready ordinary job is then the candidate, if it would end by the cut-off. If not,
  the candidate is the most urgent ready one that would be over by the next critical job's release.
  If the lookahead holds an ordinary candidate, no other job is tried, even one that would fit.

### Pauses and sleeps
- If the lookahead holds the candidate, the pause names the job that needs the processor soonest, and
  the more urgent one in a tie. That job may be late anyway. The pause ends at the first release of a
  more urgent upcoming job, or if the candidate is critical, at any sooner ordinary release.
- If ordinary jobs are ready but there's no candidate, the pause holds the most urgent of them, names
  the next critical job, and ends at the first release of any upcoming job.
- A pause's latest safe start is the lookahead's alone in the first case, and the cut-off's in the
  second. It may be before the held job's release.
- A pause starts at the time that it was first given for. Asking again doesn't move that start.
- A sleep ends at the next release.

### Warnings
- The *room* that a task leaves is its period plus its deadline, less twice its cost, or 0 if that's
  negative. A task is too long if its cost is more than another task's room. It isn't refused.
- `too_long` lists each such task once, in order, with the first of the others that leave the least
  room.

### Simulated runs and the report
- A run judges the jobs whose deadlines are at or before its end. One that hasn't started by then has
  missed.
- A pause that outlasts a run is listed whole, but only its ticks before the end are counted.
- A section ends with one "never started" line for each task that has such jobs, and the report ends
  with the warnings, however short the run. Both are in the order of the tasks, and aren't padded.
  "no job ran late" appears only in a section with no other line.
- The report's table has "(critical)" after a critical task's name.
- A control character in a task's name is shown as U+FFFD, so a name can't add a line.
