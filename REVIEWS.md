# Reviews
Each review describes the code as it was then. The three bugs and gap 8 have since been fixed, and
README.md now gives a rule for gap 1. The owner has kept the other gaps as limits.

## 2027-01-09, at f631657
One bug. A task is given as (period, cost, deadline, offset), and a star marks it critical. A dash is
the default deadline.

### Bug: asking early during a pause can make the protected job late
**Input.** check* (20, 2, 5, 9), billing (100, 11, -, 0), meter (100, 8, 14, 4) and log (200, 3, -, 0).
Every job takes exactly its cost. `decide(0)` gives a pause until 4, which holds billing to protect
the meter (released 4, due 18). An interrupt wakes the controller, which calls `decide(2)`.

**The right answer.** The meter is still on time. README.md says "It's safe to ask early, as after an
interrupt", and a controller that waits until 4 runs the meter 4..12. Simulating these tasks for
10,000 ticks shows no miss with the lookahead, and no warning.

**What it did.** `decide(2)` starts the log, 2..5, in the middle of the meter's pause. A pause 5..9
then holds the meter, the check runs 9..11, and the meter runs 11..19, which is late. A controller that
asks on every tick while it waits has 50 of the meter's 100 jobs late in 10,000 ticks. One that waits
out each pause has none.

It's rare. Asking on every tick spoiled 5 of 1,062,371 random sets with critical tasks that had no
miss otherwise. It changed no count of misses for a critical task, or in a set of one kind of task.

### For the owner to decide
README.md or NOTES.md names each of these gaps, and each can hurt a user.
1. **Should a clean simulation hold when jobs end early?** It doesn't, even for critical jobs, and
   README.md's extra tick makes every real job end early. (100, 10, 84, 8)\*, (100, 9, -, 6)\*,
   (10, 4, -, 2)\* and (40, 11, 19, 5)\* simulate with no miss. With each job one tick shorter, 50 of
   the last task's 250 jobs are late. Ending a tick early spoiled about 1 in 600 clean random sets
   with critical tasks among others, nearly always for an ordinary task, and 1 in 40,000 of one kind.
2. **Should a restart during a job be refused?** With check* (20, 2, 6, 0) and billing (100, 15, -, 0),
   restart at 5, while billing runs 2..17. The check that's due at 11 starts at 17.
3. **Should there be a warning of starving?** Beside check* (10, 2, 50, 0), log (100, 17, -, 0) misses
   every deadline, and `too_long` finds nothing. Always-busy misses none. It also spreads: beside check*
   (20, 2, 6, 0), log (200, 19, -, 0) misses none until billing (100, 23, -, 0) is added, and then all.
4. **May a needless pause make a critical job late?** With (40, 10, 27, 0)\*, (40, 10, 24, 2)\* and
   (40, 2, 2, 20)\*, every job of the first is late. Always-busy misses none.
5. **Should an ordinary job's lookahead count critical work?** With check* (50, 3, -, 1), billing
   (100, 4, -, 0) and beep (100, 1, 3, 2), billing starts at 0 and every beep is late.
6. **Should README.md say more of when to restart?** A scheduler that's made when the clock already
   reads 60,000 works through every release since 0, and README.md doesn't say to restart then. Short
   wakes can also lose a task for good: the demo's billing first starts 22 ticks after a restart.
7. **Should a cost above the task's own deadline get a warning?** (100, 6, 5, 0)* is always late, and
   `too_long` finds nothing.

Two more gaps are as the owner has already settled them: the lookahead sees one job of each task, and
holding a job that fits in no gap can nearly double the misses.

### Tried, with no fault found
All calls were from a separate program that imports the package.
- A million decisions against a model written for this review, with ties, times up to 2^60, a clock
  that goes back, and restarts at any moment. In that model, no mix of early ends and early asks makes
  a job of the demo charger late.
- Six million random sets, each run three ways: as simulated, asking on every tick, and with each job
  a tick short. Even then, ordinary tasks never changed how many jobs a critical task missed.
- Values out of range, no tasks, and `finish` with no job. `decide`, `finish` and `restart` allocate
  nothing in an importer's test, even on a copied or a constant scheduler.
- Reports with empty, repeated, wide and control-character names, README.md's example, both demos and
  the benchmark.
- A day of the charger is compared and reported in about 2 s. Tasks that share one period take time
  by the square of their number: one period of 10,000 takes 0.14 s, and of 100,000 takes 13 s.

## 2027-01-09, second review, at b1a88e3
Two bugs, each of which stops an importer's release. No new wrong answer at run time. The code is
unchanged since the first review, so its bug is still open. Tasks are written as above.

### Bug 1: a controller that says `must not panic` can't be released
**Input.** `stet release` of a new program that has added the package as README.md says:
```stet
must not panic

import charger/idle { Scheduler, Task }

fn main() {
  var scheduler = Scheduler([Task { name: "billing", period: 40, cost: 8 }])
  _ = scheduler.decide(0)
}
```
**The right answer.** It's released. SPEC.md asks for low-level code that other programs import,
README.md says that `decide` is proved never to panic, and this line is how a program rules out crashes.
The same program is released with the package at db761b3, just before critical tasks were added.

**What it did.** The release fails: "`decide` may panic ... It reaches an unproved guard at
deps/charger.idle/idle.stet:216, and 2 other places that may panic". Neither `--thorough` nor
`stet prove deps` helps. The weaker `must only panic explicitly` passes, and so does
`claim never panics` on a function that calls `decide`. `must not panic` also refuses `compare`.
No panic was seen.

### Bug 2: a program that relies on the simulation's claims can't be released
**Input.** `stet release` of another such program:
```stet
must terminate

import charger/idle { Task }
import charger/idle/simulation

fn main() {
  Console.print(simulation.compare([Task { name: "billing", period: 40, cost: 8 }], 80).report())
}
```
**The right answer.** It's released, since README.md says that `compare` and `report` are proved
always to end.

**What it did.** The release fails: "the claim at deps/charger.idle/idle.stet:102 isn't proved". It
also says of the loops at simulation.stet:82 and 144, "Can't prove that this loop ends ... Its author
needs to fix it". `--thorough` doesn't help, and nor does `stet prove deps`, which itself passes. With
no `must` line, a function of the importer's that claims just that `compare(tasks, 80).end` is 80 fails
on the same claim. The program above also fails at db761b3, on other claims.

### For the owner to decide
These are more gaps that README.md or NOTES.md names or leaves open. Runs are of 10,000 ticks.

8. **Should ordinary jobs run while a critical one is held?** They don't, so one critical job that fits
   in no gap can stop all ordinary work. With check* (20, 2, 6, 0), poll* (20, 1, 5, 12), billing*
   (1000, 15, -, 0) and current (25, 3, -, 2), the load is 29%, and `too_long` finds nothing. The
   scheduler pauses for 8,358 ticks. All 399 jobs of current miss, as do all 10 of billing and 9
   checks. Always-busy misses only 10 polls. Without billing's mark, current and check miss none.
9. **Should README.md say how long to simulate?** A short run can hide lasting misses. (50, 16, -, 12),
   (50, 12, -, 31), (20, 2, 3, 12) and (50, 9, -, 0) repeat every 100 ticks. For 200 ticks, twice that
   cycle as in both of README.md's examples, the lookahead shows no miss and there's no warning. Its
   first miss is at 262, and it then misses 585 of 1,098 jobs, where always-busy misses 300.
10. **Should the cut-off hold a job when no critical one is at risk?** With (20, 2, 13, 17)\*,
    (50, 1, -, 29)\* and (50, 5, 8, 23), half of the last task's jobs are late. None is with always-busy,
    or without the marks. Of 69,544 random sets of both kinds that always-busy ran clean, the lookahead
    spoiled 2,401, or 3.5%, none with a warning. Of 156,589 sets of one kind, it spoiled 11. README.md's
    "rarely" is about only the lookahead's own pauses, and a reader may take it for all of them.
11. **Should a clock that goes back be refused?** With no restart, it silently stops every task. Run
    the demo charger up to 2^32 ms, and let a 32-bit timer wrap. `decide(2)` gives a sleep of 49 days,
    with no safety check. README.md does say to extend such a timer.
12. **Should README.md say which controllers can run this?** It says "a small controller", but
    `stet doc LOW-LEVEL` says that Stet has no target yet for a microcontroller or any 32-bit processor.

### Tried, with no fault found
All calls were from separate programs that import the package, most through a Python build of one.
- 200,000 whole reports, word for word against a model written from README.md and NOTES.md. They had
  both kinds of task, duplicates, overloads, periods of 1, and runs of 0 and 1 ticks.
- On the same sets, the misses don't change when every time is multiplied by up to 2^52 or moved to
  near 2^60, or when a task is added that begins after the end. A longer run begins with the same events.
- In 50,340 sets whose jobs each end early by a random amount, ordinary tasks never changed which
  critical jobs were on time.
- The demo charger misses nothing if it wakes up to 4 ticks late, or billing overruns by up to 6. Its
  controller was run 200 times on the real clock.
- A run to 2^60, 4,000 starving or held tasks, and names with line separators, direction marks or
  100,000 characters. Each took under a second. Reporting a day of the demo charger takes 2.3 GB of
  memory, though, and an overloaded day 5.8 GB.
- `stet release` of the package itself passes. Importers build for C, JavaScript and Wasm, but those
  builds weren't run.
