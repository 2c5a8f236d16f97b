# Notes

## Open questions
- **Does "more urgent" mean an earlier deadline, or a fixed rank?** SPEC.md doesn't say. Here it's
  the earlier deadline. So a long job that fits in no gap isn't held back forever: once its own
  deadline is the nearest it runs, even if a safety check with a later deadline is then late. With
  fixed ranks, the check would be on time and the long job would never run.
- **Should a job that fits in no gap be held at all?** It is, by rule 3, and then both it and
  the check can be late. Billing of 22 ticks in every 100, beside a check of 2 that is due within 5
  in every 20, misses 19 deadlines where the always-busy scheduler misses 10. `Scheduler(tasks)`
  could refuse a pair of tasks that can never both be on time, but then it couldn't be simulated.
- **When one pass can't tell whether a job is at risk, should the scheduler pause?** It does, which
  favors the more urgent job. So a pause may name a job that was never at risk, or one that is late
  anyway, and may make the held job late where the always-busy scheduler misses nothing. Adding up
  costs alone would avoid that last harm, but would let a long job take a gap that an urgent one needs.
- **Is each task's next release far enough to look?** That's what SPEC.md asks for. But a job can
  start and make a fast task's second upcoming job late, where a pause would have saved it. Looking
  further would take more than one pass over the tasks.

tests/limits.tests has an example for each of the last three.

## Rules that must always hold
1. A started job is never interrupted by another job.
2. Every deliberate pause names the upcoming job it protects, and ends by that job's release.
3. A job never starts if the lookahead shows it would make a more urgent one late.
4. There's a pause only if the held job would delay more urgent work, and the lookahead shows the
   protected job late.
5. No job starts before its release, runs twice or is skipped.
6. A simulated run shows every pause, and judges both schedulers on the same jobs.
7. Every miss that the report's table counts shows in that run's section exactly once, as a late job
   or among those that never started.

## Other rules
- Of two ready jobs with the same deadline, the one released first runs first, and then the one whose
  task is listed first. There's no pause for a job with the same deadline as the ready one.
- A job that finishes exactly at its deadline is on time.
- A pause isn't filled with a less urgent job, even one that would fit.
- If several upcoming jobs are at risk, the pause names the one that needs the processor soonest, and
  the more urgent one in a tie.
- If the lookahead shows an upcoming job late even with the processor left idle, no less urgent job may
  delay it, or the jobs ahead of it, at all. It may yet fit in a gap, though the pause may not help.
- A task's cost may exceed its deadline, and its deadline may exceed its period.
- A clock that goes back isn't refused. Each decision is made for the time that it's given, and a job
  that has started never comes round again.
- A pause that outlasts a simulated run is listed whole, but only its ticks before the end are counted.
- A simulated run judges the jobs whose deadlines are at or before its end. One that hasn't started
  by then has missed.
- The report's "never started" lines are in the order of the tasks, and aren't padded. "no job ran
  late" appears only in a section with no other line.
- A sleep or a pause may end after the clock's last tick, 2^60. `decide` can't be asked at that time.
