# Reviews

## 2027-01-09, at f631657
One bug. A task is given as (period, cost, deadline, offset), and a star marks it critical. A dash is
the default deadline.

### Bug: asking early during a pause can make the protected job late
**Input.** check* (20, 2, 5, 9), billing (100, 11, -, 0), meter (100, 8, 14, 4) and log (200, 3, -, 0).
Every job takes exactly its cost. `decide(0)` gives a pause until 4, which holds billing to protect
the meter (released 4, due 18). An interrupt wakes the controller, which calls `decide(2)`.

**The right answer.** The meter is still on time. README.md says "It's safe to ask early, as after an
interrupt", and a controller that waits until 4 runs the meter 4..12. Simulating these tasks for
10,000 ticks shows no miss with the lookahead, and no warning.

**What it did.** `decide(2)` starts the log, 2..5, in the middle of the meter's pause. A pause 5..9
then holds the meter, the check runs 9..11, and the meter runs 11..19, which is late. A controller that
asks on every tick while it waits has 50 of the meter's 100 jobs late in 10,000 ticks. One that waits
out each pause has none.

It's rare. Asking on every tick spoiled 5 of 1,062,371 random sets with critical tasks that had no
miss otherwise. It changed no count of misses for a critical task, or in a set of one kind of task.

### For the owner to decide
README.md or NOTES.md names each of these gaps, and each can hurt a user.
1. **Should a clean simulation hold when jobs end early?** It doesn't, even for critical jobs, and
   README.md's extra tick makes every real job end early. (100, 10, 84, 8)\*, (100, 9, -, 6)\*,
   (10, 4, -, 2)\* and (40, 11, 19, 5)\* simulate with no miss. With each job one tick shorter, 50 of
   the last task's 250 jobs are late. Ending a tick early spoiled about 1 in 600 clean random sets
   with critical tasks among others, nearly always for an ordinary task, and 1 in 40,000 of one kind.
2. **Should a restart during a job be refused?** With check* (20, 2, 6, 0) and billing (100, 15, -, 0),
   restart at 5, while billing runs 2..17. The check that's due at 11 starts at 17.
3. **Should there be a warning of starving?** Beside check* (10, 2, 50, 0), log (100, 17, -, 0) misses
   every deadline, and `too_long` finds nothing. Always-busy misses none. It also spreads: beside check*
   (20, 2, 6, 0), log (200, 19, -, 0) misses none until billing (100, 23, -, 0) is added, and then all.
4. **May a needless pause make a critical job late?** With (40, 10, 27, 0)\*, (40, 10, 24, 2)\* and
   (40, 2, 2, 20)\*, every job of the first is late. Always-busy misses none.
5. **Should an ordinary job's lookahead count critical work?** With check* (50, 3, -, 1), billing
   (100, 4, -, 0) and beep (100, 1, 3, 2), billing starts at 0 and every beep is late.
6. **Should README.md say more of when to restart?** A scheduler that's made when the clock already
   reads 60,000 works through every release since 0, and README.md doesn't say to restart then. Short
   wakes can also lose a task for good: the demo's billing first starts 22 ticks after a restart.
7. **Should a cost above the task's own deadline get a warning?** (100, 6, 5, 0)* is always late, and
   `too_long` finds nothing.

Two more gaps are as the owner has already settled them: the lookahead sees one job of each task, and
holding a job that fits in no gap can nearly double the misses.

### Tried, with no fault found
All calls were from a separate program that imports the package.
- A million decisions against a model written for this review, with ties, times up to 2^60, a clock
  that goes back, and restarts at any moment. In that model, no mix of early ends and early asks makes
  a job of the demo charger late.
- Six million random sets, each run three ways: as simulated, asking on every tick, and with each job
  a tick short. Even then, ordinary tasks never changed how many jobs a critical task missed.
- Values out of range, no tasks, and `finish` with no job. `decide`, `finish` and `restart` allocate
  nothing in an importer's test, even on a copied or a constant scheduler.
- Reports with empty, repeated, wide and control-character names, README.md's example, both demos and
  the benchmark.
- A day of the charger is compared and reported in about 2 s. Tasks that share one period take time
  by the square of their number: one period of 10,000 takes 0.14 s, and of 100,000 takes 13 s.
