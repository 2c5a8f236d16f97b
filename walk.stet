// A walk along the jobs of one kind, in order of urgency. It stops at a ready job, and keeps what a
// decision needs to know about the upcoming ones that it has passed.
import ./idle { Job, Pause, Time, no_limit }
import ./lemmas
import ./lookahead { Lookahead }
import ./rules

internal type Walk {
  internal readonly jobs: [Job],
  internal readonly now: Time,
  // How far it has got.
  internal readonly at: Size = 0,
  // The upcoming jobs that it has passed.
  internal readonly lookahead: Lookahead,
  // Where the first of those to be released is, and the first release of the others. Only the
  // cut-off needs these.
  internal readonly next_at: Size = 0,
  internal readonly second_release: Int = no_limit,
}
  claim @at <= @jobs.size and rules.is_in_order(@jobs)
  claim @lookahead.now == @now and @lookahead.jobs == rules.upcoming(@jobs[..@at], @now)
  claim @lookahead.names_tightest_in(@jobs)
  claim rules.has_ready(@jobs[..@at], @now)
    or lemmas.are_first_two(@jobs[..@at], @next_at, @second_release)

internal fn Walk.new(jobs: [Job], now: Time) -> Walk {
  proved require rules.is_in_order(jobs)

  Walk { jobs, now, lookahead: Lookahead(now) }
}

// Goes on to the first ready job that would be over by `ends_by`, and stops there.
internal inline fn Walk.find_ready(edit self, ends_by: Int = no_limit) -> Job? {
  claim never panics
  claim terminates
  claim @jobs == old @jobs and @now == old @now and @at >= old @at
  claim every k in old @at..@at { @jobs[k].release > @now or @now + @jobs[k].cost > ends_by }
  claim result == @jobs.get(@at)
  claim if result is some(job) {
    job.release <= @now
      and @now + job.cost <= ends_by
      and @lookahead.jobs
        == rules.upcoming(@jobs, @now).filter(other => other.deadline < job.deadline)
  }

  while @at < @jobs.size {
    decreases @jobs.size - @at

    // The prover can find these two itself, but that takes it twice as long.
    invariant @jobs == old @jobs and @now == old @now and @at >= old @at
    invariant every k in old @at..@at { @jobs[k].release > @now or @now + @jobs[k].cost > ends_by }

    job = @jobs[@at]
    if job.release > @now {
      if job.release < @lookahead.next_release { @next_at = @at }
      @second_release = min(@second_release, max(job.release, @lookahead.next_release))
      @lookahead.add(job, @at)
    } else if @now + job.cost <= ends_by {
      proof lemmas.passed_are_more_urgent(@jobs, @at, @now)
      return job
    }

    @at += 1
  }

  none
}

// Whether the job that the walk has stopped at can start now, and harm none that it has passed.
internal fn Walk.allows(self, job: Job) -> Bool {
  claim result == rules.is_safe_start(@lookahead.jobs, job, @now)

  proof lemmas.safe_starts_are(@lookahead.jobs, @now, job)
  @now + job.cost <= @lookahead.needed_by
}

// The pause for a job that the lookahead doesn't allow. It ends when a job in the lookahead is
// released, or at `other_release` if that's sooner.
internal inline fn Walk.hold(self, held: Job, other_release: Int) -> Pause {
  proved require not rules.is_safe_start(@lookahead.jobs, held, @now)
  claim result.held == held and rules.is_called_for(result, @lookahead.jobs, @now)
  claim result.until == min(@lookahead.next_release, other_release)

  proof lemmas.safe_starts_are(@lookahead.jobs, @now, held)
  protects = @jobs[@lookahead.tightest_at]
  proof lemmas.tightest_is_harmed(@lookahead.jobs, @now, protects, @now + held.cost)
  Pause {
    held,
    latest_safe_start: @lookahead.needed_by - held.cost,
    protects,
    until: min(@lookahead.next_release, other_release),
  }
}

// The first release of any upcoming job. This looks at the jobs that the walk hasn't passed.
internal inline fn Walk.next_release(self) -> Int {
  claim result == lemmas.first_release(rules.upcoming(@jobs, @now))

  var next_release = @lookahead.next_release
  for at in @at..@jobs.size {
    invariant next_release == lemmas.first_release(rules.upcoming(@jobs[..at], @now))

    release = @jobs[at].release
    if release > @now { next_release = min(next_release, release) }
  }

  next_release
}
