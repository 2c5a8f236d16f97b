# Notes

## Open questions
- **Does "more urgent" mean an earlier deadline, or a fixed rank?** SPEC.md doesn't say. Here it's
  the earlier deadline. So a long job that fits in no gap isn't held back forever: once its own
  deadline is the nearest it runs, even if a safety check with a later deadline is then late. With
  fixed ranks, the check would be on time and the long job would never run.

## Rules that must always hold
1. A started job is never interrupted by another job.
2. Every deliberate pause names the upcoming job it protects, and ends by that job's release.
3. A job never starts if the lookahead shows it would make a more urgent one late.
4. The processor is never left idle for nothing: a ready job waits only if starting it would make a
   more urgent one late.
5. No job starts before its release, runs twice or is skipped.
6. A simulated run shows every pause, and judges both schedulers on the same jobs.
