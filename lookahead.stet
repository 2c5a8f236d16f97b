// Plays upcoming jobs out in order of urgency, each waiting for its release, to find the time by
// which they need the processor. It keeps only running totals.
import ./idle { Job, Time, last_deadline, no_limit }
import ./lemmas
import ./rules

const past_every_deadline = last_deadline + 1

internal type Lookahead {
  // The jobs' total cost, and when they'd end.
  work: Int = 0,
  end: Int,
  // Their first release.
  internal readonly next_release: Int = no_limit,
  // The time by which they need the processor, and the position of the one that sets that time.
  internal readonly needed_by: Int = no_limit,
  internal readonly tightest_at: Size = 0,
  // Only proofs have these, so they take no time or memory.
  internal readonly now: ProofOnly<Time>,
  internal readonly jobs: ProofOnly<List<Job>> = proof_only([]),
}
  claim not rules.has_ready(@jobs, @now)
  claim @next_release == lemmas.first_release(@jobs)
  claim @work == min(lemmas.total_cost(@jobs), past_every_deadline)
  claim @end == min(rules.finish_time(@jobs, @now), past_every_deadline)
  claim lemmas.total_cost(@jobs) <= rules.finish_time(@jobs, @now)
  claim @needed_by == lemmas.soonest_need(@jobs, @now)

internal spec fn Lookahead.names_tightest_in(self, kind: [Job]) -> Bool {
  @jobs.is_empty()
    or (@tightest_at < kind.size and @jobs[lemmas.tightest_at(@jobs, @now)] == kind[@tightest_at])
}

internal fn Lookahead.new(now: Time) -> Lookahead { Lookahead { end: now, now: proof_only(now) } }

// Plays a job that is less urgent than those before it, and is at `at` among the jobs of its kind.
// Without `inline`, a decision takes about 15% longer.
internal inline fn Lookahead.add(edit self, job: Job, at: Size) {
  proved require @now < job.release
  claim @now == old @now and @jobs == old @jobs + [job]

  @jobs = proof_only(@jobs + [job])

  // Work that runs past every deadline gives the same answer, however much more there is.
  @work = min(@work + job.cost, past_every_deadline)
  @end = min(max(@end, job.release) + job.cost, past_every_deadline)
  @next_release = min(@next_release, job.release)

  // If this job is on time in order, it stays so as long as the work up to and including it
  // starts by `job.deadline - work`. If it isn't, it may still fit in a gap ahead of a more
  // urgent job, so none of that work may be delayed at all.
  start_by = if @end <= job.deadline { job.deadline - @work } else { @next_release }

  // This ties the running totals to the time that lemmas.stet is about.
  prove start_by == lemmas.needed_by(@jobs, @now)
  if start_by < @needed_by { (@needed_by, @tightest_at) = (start_by, at) }
}
