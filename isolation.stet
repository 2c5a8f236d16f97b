// The proof that ordinary tasks can't make a critical job late. None of this is compiled.
//
// It sets a run of all the tasks beside a run of the critical ones alone. They start the same
// critical jobs in the same order. An ordinary job may put off the next of those, but only until
// its cut-off, and the runs are then back in step by the following critical release. A pause in the
// run alone may be several pauses and fillers in the other, but the last of those ends with it.
//
// A name that begins with `lone_` is of the run alone. The same name without it is of the other
// run.
import ./idle { Job, Pause, Task }
import ./rules { Queue }
import ./run_rules {
  end_of, end_of_last, is_on_time, is_queue_after, is_timeline, is_whole_run, jobs_started,
  start_of,
}
import ./simulation { Event }

// `lone_tasks` is the critical tasks, in order, and `places` says where each one is in `tasks`.
pub spec data Split { tasks: List<Task>, lone_tasks: List<Task>, places: List<Int> }

pub spec fn is_valid(split: Split) -> Bool {
  Split { tasks, lone_tasks, places } = split
  places.size == lone_tasks.size
    and (every i in 0..lone_tasks.size {
      tasks.get(places[i]) == lone_tasks[i] and lone_tasks[i].critical
    })
    and (every j in 0..places.size {
      every i in 0..j { places[i] < places[j] }
    })
    and every index, task in tasks {
      if task.critical { places.has(index) }
    }
}

// These are the same job, in the run alone and in the run of all the tasks.
spec fn is_twin(lone_job: Job, job: Job, places: [Int]) -> Bool {
  places.get(lone_job.task) == job.task
    and (lone_job.release, lone_job.deadline, lone_job.cost)
      == (job.release, job.deadline, job.cost)
}

spec fn are_twins(lone_jobs: [Job], jobs: [Job], places: [Int]) -> Bool {
  lone_jobs.size == jobs.size and every k in 0..jobs.size { is_twin(lone_jobs[k], jobs[k], places) }
}

spec fn have_same_starts(lone_events: [Event], events: [Event], places: [Int]) -> Bool {
  every i in 0..places.size {
    jobs_started(lone_events, i) == jobs_started(events, places[i])
  }
}

// There are as many jobs as tasks, with no task twice, so none is left out.
proof fn has_job_of(queue: Queue, tasks: [Task], events: [Event], index: Int) {
  require is_queue_after(queue, tasks, events), 0 <= index < tasks.size, tasks[index].critical
  claim any job in queue.critical { job.task == index }

  pigeonhole_in_range(queue.critical + queue.ordinary, job => job.task, 0, tasks.size)
}

spec fn is_strictly_in_order(jobs: [Job]) -> Bool {
  every j in 0..jobs.size {
    every i in 0..j { rules.is_ahead_of(jobs[i], jobs[j]) }
  }
}

// The critical tasks keep their order in the list, so ties fall the same way in both runs.
proof fn twins_line_up(lone_jobs: [Job], jobs: [Job], places: [Int]) {
  require every j in 0..places.size {
    every i in 0..j { places[i] < places[j] }
  }

  require is_strictly_in_order(lone_jobs), is_strictly_in_order(jobs)
  require every lone_job in lone_jobs {
    any job in jobs { is_twin(lone_job, job, places) }
  }

  require every job in jobs {
    any lone_job in lone_jobs { is_twin(lone_job, job, places) }
  }

  claim are_twins(lone_jobs, jobs, places)

  if lone_jobs.size > 0 and jobs.size > 0 {
    twins_line_up(lone_jobs[..lone_jobs.size - 1], jobs[..jobs.size - 1], places)
  }
}

proof fn queues_are_twins(
  split: Split,
  lone_events: [Event],
  events: [Event],
  lone_queue: Queue,
  queue: Queue,
) {
  require is_valid(split), have_same_starts(lone_events, events, split.places)
  require is_queue_after(lone_queue, split.lone_tasks, lone_events),
    is_queue_after(queue, split.tasks, events)
  claim are_alike(lone_queue, queue, split.places)

  prove every lone_job in lone_queue.critical {
    any job in queue.critical { is_twin(lone_job, job, split.places) }
  } by {
    has_job_of(queue, split.tasks, events, split.places[lone_job.task])
  }

  prove every job in queue.critical {
    any lone_job in lone_queue.critical { is_twin(lone_job, job, split.places) }
  } by {
    has_job_of(lone_queue, split.lone_tasks, lone_events, split.places.find(job.task) else 0)
  }

  twins_line_up(lone_queue.critical, queue.critical, split.places)
}

proof fn twins_finish_together(lone_jobs: [Job], jobs: [Job], places: [Int], free_at: Int) {
  require are_twins(lone_jobs, jobs, places)
  claim rules.finish_time(lone_jobs, free_at) == rules.finish_time(jobs, free_at)
  claim rules.is_unharmed(lone_jobs, free_at) == rules.is_unharmed(jobs, free_at)

  if jobs.size > 0 {
    twins_finish_together(lone_jobs[..lone_jobs.size - 1], jobs[..jobs.size - 1], places, free_at)
  }
}

proof fn lookaheads_are_twins(
  lone_jobs: [Job],
  jobs: [Job],
  places: [Int],
  now: Int,
  deadline: Int,
) {
  require are_twins(lone_jobs, jobs, places)
  claim are_twins(
    rules.upcoming(lone_jobs, now).filter(job => job.deadline < deadline),
    rules.upcoming(jobs, now).filter(job => job.deadline < deadline),
    places,
  )

  if jobs.size > 0 {
    lookaheads_are_twins(
      lone_jobs[..lone_jobs.size - 1],
      jobs[..jobs.size - 1],
      places,
      now,
      deadline,
    )
  }
}

// The job that an event runs or holds.
spec fn subject_of(event: Event) -> Job {
  match event {
    :ran(_, job) => job
    :paused(_, pause) => pause.held
  }
}

// The lookahead treats a critical job as it does its twin.
proof fn allowed_alike(
  lone_job: Job,
  job: Job,
  lone_queue: Queue,
  queue: Queue,
  places: [Int],
  now: Int,
) {
  require are_twins(lone_queue.critical, queue.critical, places), is_twin(lone_job, job, places)
  require lone_queue.critical.has(lone_job), queue.critical.has(job)

  spec lone_lookahead = rules.lookahead_for(lone_job, lone_queue, now)
  spec lookahead = rules.lookahead_for(job, queue, now)
  claim are_twins(lone_lookahead, lookahead, places)
  claim rules.lookahead_allows(lone_job, lone_queue, now) == rules.lookahead_allows(job, queue, now)

  lookaheads_are_twins(lone_queue.critical, queue.critical, places, now, job.deadline)
  prove every k in 0..lookahead.size {
    rules.is_unharmed(lone_lookahead[..k + 1], now + job.cost)
      == rules.is_unharmed(lookahead[..k + 1], now + job.cost)
  } by {
    twins_finish_together(lone_lookahead[..k + 1], lookahead[..k + 1], places, now + job.cost)
  }
}

// Both queues have the same critical jobs, and the first has no others.
spec fn are_alike(lone_queue: Queue, queue: Queue, places: [Int]) -> Bool {
  lone_queue.ordinary.is_empty()
    and are_twins(lone_queue.critical, queue.critical, places)
    and is_strictly_in_order(lone_queue.critical)
    and is_strictly_in_order(queue.critical)
}

// Asked at the same time, the other scheduler starts the job that the one alone does.
proof fn start_alike(lone_job: Job, event: Event, lone_queue: Queue, queue: Queue, places: [Int]) {
  require are_alike(lone_queue, queue, places),
    rules.is_right_start(lone_job, lone_queue, start_of(event))
  require run_rules.is_decided_by(event, :lookahead, queue)
  claim event is :ran(_, job) and is_twin(lone_job, job, places)

  now = start_of(event)
  prove rules.has_ready(queue.critical, now)
  prove every job in queue.critical {
    if rules.is_most_urgent_ready(job, queue.critical, now) {
      is_twin(lone_job, job, places) and rules.lookahead_allows(job, queue, now)
    }
  } by {
    allowed_alike(lone_job, job, lone_queue, queue, places, now)
  }
}

// A lookahead doesn't change until one of its jobs is released.
proof fn lookahead_stays(jobs: [Job], deadline: Int, start: Int, now: Int) {
  require start <= now
  require every job in jobs {
    if job.release > start and job.deadline < deadline { job.release > now }
  }

  claim rules.upcoming(jobs, now).filter(job => job.deadline < deadline)
    == rules.upcoming(jobs, start).filter(job => job.deadline < deadline)

  if jobs.size > 0 { lookahead_stays(jobs[..jobs.size - 1], deadline, start, now) }
}

// With no ordinary job, a pause's reason lasts until its end.
proof fn stays_held(pause: Pause, queue: Queue, start: Int, now: Int) {
  require queue.ordinary.is_empty(), rules.is_right_pause(pause, queue, start)
  require start <= now < pause.until
  claim rules.is_most_urgent_ready(pause.held, queue.critical, now)
  claim not rules.lookahead_allows(pause.held, queue, now)
  claim rules.is_next_release(pause.until, rules.lookahead_for(pause.held, queue, now))

  prove rules.is_lookahead_pause(pause, queue, start)
  prove rules.is_most_urgent_ready(pause.held, queue.critical, start)
  prove every job in queue.critical {
    if job.release > start and job.deadline < pause.held.deadline { job.release > now }
  }

  lookahead_stays(queue.critical, pause.held.deadline, start, now)
}

// During a pause of the scheduler alone, the other starts no critical job, and is free by its end.
proof fn wait_alike(
  lone_event: Event,
  event: Event,
  lone_queue: Queue,
  queue: Queue,
  places: [Int],
) {
  require are_alike(lone_queue, queue, places)
  require lone_event is :paused(_, _), start_of(lone_event) <= start_of(event) < end_of(lone_event)
  require run_rules.is_decided_by(lone_event, :lookahead, lone_queue)
  require run_rules.is_decided_by(event, :lookahead, queue)
  claim if event is :ran(_, job) { queue.ordinary.has(job) }
  claim start_of(event) < end_of(event) <= end_of(lone_event)

  :paused(start, lone_pause) = lone_event else return
  now = start_of(event)
  stays_held(lone_pause, lone_queue, start, now)
  prove rules.has_ready(queue.critical, now)
  prove any job in queue.critical { job.release == lone_pause.until }
  prove every job in queue.critical {
    if rules.is_most_urgent_ready(job, queue.critical, now) {
      not rules.lookahead_allows(job, queue, now)
        and rules.is_next_release(lone_pause.until, rules.lookahead_for(job, queue, now))
    }
  } by {
    allowed_alike(lone_pause.held, job, lone_queue, queue, places, now)
  }

  match event {
    :ran(_, job) => prove rules.is_filler(job, queue, now)
    :paused(_, pause) => {
      prove rules.is_most_urgent_ready(pause.held, queue.critical, now)
      prove rules.is_next_release(lone_pause.until, rules.lookahead_for(pause.held, queue, now))
    }
  }
}

// A critical job that would be over before any other is released starts at once.
proof fn starts_at_once(event: Event, queue: Queue, job: Job) {
  require run_rules.is_decided_by(event, :lookahead, queue)
  require queue.critical.has(job), job.release <= start_of(event)
  require every other in queue.critical {
    other == job or start_of(event) + job.cost <= other.release
  }

  claim event is :ran(_, ran) and ran == job

  // Without these steps, it takes a long search to find that the lookahead can't hold the job.
  now = start_of(event)
  prove rules.is_by_every_release(now + job.cost, rules.lookahead_for(job, queue, now))
  prove rules.lookahead_allows(job, queue, now)
}

// After the events of the run alone, this is when a critical task's next job is released.
spec fn next_release(lone_tasks: [Task], lone_events: [Event], index: Int) -> Int {
  task = lone_tasks.get(index) else return 0
  task.offset + jobs_started(lone_events, index) * task.period
}

spec fn is_clear_until(time: Int, lone_tasks: [Task], lone_events: [Event]) -> Bool {
  every index in 0..lone_tasks.size { time <= next_release(lone_tasks, lone_events, index) }
}

// This is `rules.is_by_cut_off`, in terms that no ordinary event changes.
spec fn is_spare_until(time: Int, lone_tasks: [Task], lone_events: [Event]) -> Bool {
  every index, task in lone_tasks {
    release = next_release(lone_tasks, lone_events, index)
    end = time + task.cost
    time <= release
      or (end <= release + min(task.deadline else task.period, task.period)
        and every other in 0..lone_tasks.size {
          other == index or end <= next_release(lone_tasks, lone_events, other)
        })
  }
}

proof fn cut_offs_agree(
  split: Split,
  lone_events: [Event],
  events: [Event],
  queue: Queue,
  time: Int,
) {
  require is_valid(split), have_same_starts(lone_events, events, split.places)
  require is_queue_after(queue, split.tasks, events)
  claim rules.is_by_every_release(time, queue.critical)
    == is_clear_until(time, split.lone_tasks, lone_events)
  claim rules.is_by_cut_off(time, queue) == is_spare_until(time, split.lone_tasks, lone_events)

  prove every i in 0..split.lone_tasks.size {
    any job in queue.critical {
      job.task == split.places[i] and job.release == next_release(split.lone_tasks, lone_events, i)
    }
  } by {
    has_job_of(queue, split.tasks, events, split.places[i])
  }
}

// The runs have started the same critical jobs, and the same ones were on time. Either both are
// free at the same time, or the run alone is idle and the other is free by the cut-off.
spec fn are_in_step(split: Split, lone_events: [Event], events: [Event]) -> Bool {
  have_same_starts(lone_events, events, split.places)
    and have_same_results(lone_events, events, split.places)
    and (end_of_last(lone_events) == end_of_last(events)
      or (is_clear_until(end_of_last(lone_events), split.lone_tasks, lone_events)
        and is_spare_until(end_of_last(events), split.lone_tasks, lone_events)))
}

// Or else the run alone has just paused, and the other is part of the way through that wait.
spec fn keeps_up(split: Split, lone_events: [Event], events: [Event]) -> Bool {
  are_in_step(split, lone_events, events)
    or (have_same_starts(lone_events, events, split.places)
      and have_same_results(lone_events, events, split.places)
      and lone_events.last() is some(:paused(start, lone_pause))
      and start <= end_of_last(events) < lone_pause.until)
}

spec fn have_same_results(lone_events: [Event], events: [Event], places: [Int]) -> Bool {
  every i in 0..places.size {
    every deadline: Int {
      is_on_time(lone_events, i, deadline) == is_on_time(events, places[i], deadline)
    }
  }
}

// This is `run_rules.may_follow`, with its queue named.
spec fn follows(event: Event, earlier: [Event], tasks: [Task], queue: Queue) -> Bool {
  start_of(event) >= end_of_last(earlier)
    and is_queue_after(queue, tasks, earlier)
    and run_rules.hides_no_pause(queue, earlier, start_of(event))
    and run_rules.is_decided_by(event, :lookahead, queue)
}

// In the run alone, every event is for a critical job that is ready.
proof fn lone_has_ready(lone_event: Event, lone_queue: Queue) {
  require lone_queue.ordinary.is_empty(),
    run_rules.is_decided_by(lone_event, :lookahead, lone_queue)
  claim rules.has_ready(lone_queue.critical, start_of(lone_event))
}

// With no critical job ready, an event is over by the cut-off, and the run alone is idle meanwhile.
proof fn ordinary_step(
  split: Split,
  lone_events: [Event],
  events: [Event],
  event: Event,
  queue: Queue,
) {
  require is_valid(split), are_in_step(split, lone_events, events)
  require follows(event, events, split.tasks, queue)
  require not rules.has_ready(queue.critical, start_of(event))
  claim are_in_step(split, lone_events, events + [event])

  prove rules.is_by_cut_off(end_of(event), queue)

  cut_offs_agree(split, lone_events, events, queue, end_of_last(events))
  cut_offs_agree(split, lone_events, events, queue, end_of(event))
}

// An event that begins during a pause of the run alone.
proof fn waiting_step(
  split: Split,
  lone_events: [Event],
  events: [Event],
  lone_event: Event,
  event: Event,
  lone_queue: Queue,
  queue: Queue,
) {
  require is_valid(split), have_same_starts(lone_events + [lone_event], events, split.places)
  require have_same_results(lone_events + [lone_event], events, split.places)
  require follows(lone_event, lone_events, split.lone_tasks, lone_queue),
    follows(event, events, split.tasks, queue)
  require lone_event is :paused(start, lone_pause)
    and start <= start_of(event)
    and (start == start_of(event) or start <= end_of_last(events) < lone_pause.until)
  claim keeps_up(split, lone_events + [lone_event], events + [event])

  queues_are_twins(split, lone_events, events, lone_queue, queue)
  lone_has_ready(lone_event, lone_queue)
  wait_alike(lone_event, event, lone_queue, queue, split.places)
}

// With a critical job ready, both runs' next events start together, unless an ordinary job has made
// that one wait.
proof fn critical_step(
  split: Split,
  lone_events: [Event],
  events: [Event],
  lone_event: Event,
  event: Event,
  lone_queue: Queue,
  queue: Queue,
) {
  require is_valid(split), are_in_step(split, lone_events, events)
  require follows(lone_event, lone_events, split.lone_tasks, lone_queue)
  require follows(event, events, split.tasks, queue),
    rules.has_ready(queue.critical, start_of(event))
  claim keeps_up(split, lone_events + [lone_event], events + [event])

  queues_are_twins(split, lone_events, events, lone_queue, queue)
  lone_has_ready(lone_event, lone_queue)
  cut_offs_agree(split, lone_events, events, queue, end_of_last(lone_events))
  cut_offs_agree(split, lone_events, events, queue, end_of_last(events))
  if start_of(lone_event) != start_of(event) {
    // The runs can only be out of step this way round.
    prove start_of(lone_event) < start_of(event) and rules.is_by_cut_off(start_of(event), queue)
    catch_up(lone_event, event, lone_queue, queue, split.places)
    add_twins(split, lone_events, events, lone_event, event)
    clear_after(split, lone_events, events, lone_event, event, queue)
  } else if lone_event is :ran(_, lone_job) {
    start_alike(lone_job, event, lone_queue, queue, split.places)
    add_twins(split, lone_events, events, lone_event, event)
  } else {
    waiting_step(split, lone_events, events, lone_event, event, lone_queue, queue)
  }
}

// A job that was kept waiting starts by its cut-off. It's the only one that is ready in either run.
proof fn catch_up(lone_event: Event, event: Event, lone_queue: Queue, queue: Queue, places: [Int]) {
  require are_alike(lone_queue, queue, places),
    rules.has_ready(queue.critical, start_of(lone_event))
  require start_of(lone_event) < start_of(event), rules.is_by_cut_off(start_of(event), queue)
  require run_rules.is_decided_by(lone_event, :lookahead, lone_queue)
  require run_rules.is_decided_by(event, :lookahead, queue)
  claim is_twin(subject_of(lone_event), subject_of(event), places)
  claim lone_event is :ran(_, _)
    and event is :ran(start, job)
    and queue.critical.has(job)
    and rules.can_wait_until(start, job, queue)

  if queue.critical.find_where(job => job.release <= start_of(lone_event)) is some(at) {
    starts_at_once(event, queue, queue.critical[at])
    starts_at_once(lone_event, lone_queue, lone_queue.critical[at])
  }
}

proof fn add_twins(
  split: Split,
  lone_events: [Event],
  events: [Event],
  lone_event: Event,
  event: Event,
) {
  require is_valid(split), are_in_step(split, lone_events, events)
  require is_twin(subject_of(lone_event), subject_of(event), split.places)
  require (lone_event is :ran(_, _)) == (event is :ran(_, _))
  require run_rules.is_late(lone_event) == run_rules.is_late(event)
  claim have_same_starts(lone_events + [lone_event], events + [event], split.places)
  claim have_same_results(lone_events + [lone_event], events + [event], split.places)
}

// After a job that could wait, no critical job is ready sooner in one run than in the other.
proof fn clear_after(
  split: Split,
  lone_events: [Event],
  events: [Event],
  lone_event: Event,
  event: Event,
  queue: Queue,
) {
  require is_valid(split),
    have_same_starts(lone_events, events, split.places),
    is_queue_after(queue, split.tasks, events)
  require is_twin(subject_of(lone_event), subject_of(event), split.places)
  require lone_event is :ran(_, _), queue.critical.has(subject_of(event))
  require rules.can_wait_until(start_of(event), subject_of(event), queue)
  claim is_clear_until(
    start_of(event) + subject_of(event).cost,
    split.lone_tasks,
    lone_events + [lone_event],
  )

  prove every i in 0..split.lone_tasks.size {
    start_of(event) + subject_of(event).cost
      <= next_release(split.lone_tasks, lone_events + [lone_event], i)
  } by {
    has_job_of(queue, split.tasks, events, split.places[i])
  }
}

proof fn follows_at(events: [Event], tasks: [Task], end: Int, at: Int) {
  require is_timeline(events, tasks, :lookahead, end), 0 <= at < events.size
  claim start_of(events[at]) < end
  claim any queue: Queue { follows(events[at], events[..at], tasks, queue) }

  if at < events.size - 1 { follows_at(events[..events.size - 1], tasks, end, at) }
}

// The run alone can't be over while the other still has a critical job ready before the end.
proof fn lone_run_goes_on(
  split: Split,
  lone_events: [Event],
  events: [Event],
  event: Event,
  queue: Queue,
  end: Int,
) {
  require is_valid(split), are_in_step(split, lone_events, events), start_of(event) < end
  require follows(event, events, split.tasks, queue),
    rules.has_ready(queue.critical, start_of(event))
  claim not is_whole_run(lone_events, split.lone_tasks, :lookahead, end)

  prove every lone_queue: Queue {
    if is_queue_after(lone_queue, split.lone_tasks, lone_events) {
      not run_rules.hides_no_pause(lone_queue, lone_events, end)
    }
  } by {
    queues_are_twins(split, lone_events, events, lone_queue, queue)
  }
}

// After the whole run's next event, the run alone has had either no more events or one.
proof fn next_step(
  split: Split,
  lone_events: [Event],
  done: Int,
  events: [Event],
  event: Event,
  queue: Queue,
  end: Int,
) {
  require is_valid(split), is_whole_run(lone_events, split.lone_tasks, :lookahead, end)
  require 0 <= done <= lone_events.size, keeps_up(split, lone_events[..done], events)
  require follows(event, events, split.tasks, queue), start_of(event) < end
  claim keeps_up(split, lone_events[..done], events + [event])
    or (done < lone_events.size and keeps_up(split, lone_events[..done + 1], events + [event]))

  if not are_in_step(split, lone_events[..done], events) {
    follows_at(lone_events, split.lone_tasks, end, done - 1)
    prove every lone_queue: Queue {
      if follows(lone_events[done - 1], lone_events[..done - 1], split.lone_tasks, lone_queue) {
        keeps_up(split, lone_events[..done], events + [event])
      }
    } by {
      waiting_step(
        split,
        lone_events[..done - 1],
        events,
        lone_events[done - 1],
        event,
        lone_queue,
        queue,
      )
    }
  } else if rules.has_ready(queue.critical, start_of(event)) {
    lone_run_goes_on(split, lone_events[..done], events, event, queue, end)
    follows_at(lone_events, split.lone_tasks, end, done)
    prove every lone_queue: Queue {
      if follows(lone_events[done], lone_events[..done], split.lone_tasks, lone_queue) {
        keeps_up(split, lone_events[..done + 1], events + [event])
      }
    } by {
      critical_step(split, lone_events[..done], events, lone_events[done], event, lone_queue, queue)
    }
  } else {
    ordinary_step(split, lone_events[..done], events, event, queue)
  }
}

// How many events of the run alone these events have kept up with.
spec fn matched(split: Split, lone_events: [Event], events: [Event]) -> Int {
  claim 0 <= result <= lone_events.size

  if events.is_empty() { return 0 }
  done = matched(split, lone_events, events[..events.size - 1])
  if done == lone_events.size or keeps_up(split, lone_events[..done], events) {
    done
  } else {
    done + 1
  }
}

// The induction.
proof fn always_keeps_up(split: Split, lone_events: [Event], events: [Event], end: Int) {
  require is_valid(split), is_whole_run(lone_events, split.lone_tasks, :lookahead, end)
  require is_timeline(events, split.tasks, :lookahead, end)
  decreases events.size
  claim keeps_up(split, lone_events[..matched(split, lone_events, events)], events)

  event = events.last() else return
  earlier = events[..events.size - 1]
  done = matched(split, lone_events, earlier)
  always_keeps_up(split, lone_events, earlier, end)
  prove every queue: Queue {
    if follows(event, earlier, split.tasks, queue) {
      keeps_up(split, lone_events[..done], events)
        or (done < lone_events.size and keeps_up(split, lone_events[..done + 1], events))
    }
  } by {
    next_step(split, lone_events, done, earlier, event, queue, end)
  }
}

// If the run alone has an event that the other has no time left for, no job that is left is due by
// the end.
proof fn none_left_is_due(
  split: Split,
  lone_events: [Event],
  events: [Event],
  lone_event: Event,
  lone_queue: Queue,
  queue: Queue,
  end: Int,
) {
  require is_valid(split), keeps_up(split, lone_events, events), start_of(lone_event) < end
  require follows(lone_event, lone_events, split.lone_tasks, lone_queue)
  require is_queue_after(queue, split.tasks, events), run_rules.hides_no_pause(queue, events, end)
  claim are_due_after(end, split.lone_tasks, lone_events)

  queues_are_twins(split, lone_events, events, lone_queue, queue)
  lone_has_ready(lone_event, lone_queue)
}

spec fn are_due_after(end: Int, lone_tasks: [Task], lone_events: [Event]) -> Bool {
  every index, task in lone_tasks {
    end < next_release(lone_tasks, lone_events, index) + (task.deadline else task.period)
  }
}

proof fn rest_are_not_due(lone_tasks: [Task], lone_events: [Event], end: Int, done: Int, at: Int) {
  require is_timeline(lone_events, lone_tasks, :lookahead, end), 0 <= done <= at < lone_events.size
  require are_due_after(end, lone_tasks, lone_events[..done])
  claim if lone_events[at] is :ran(_, lone_job) { lone_job.deadline > end }

  run_rules.starts_in_turn(lone_events, lone_tasks, :lookahead, end, at)
}

pub proof fn same_jobs_are_on_time(
  split: Split,
  lone_events: [Event],
  events: [Event],
  end: Int,
  lone_index: Int,
  deadline: Int,
) {
  require is_valid(split), 0 <= lone_index < split.lone_tasks.size, deadline <= end
  require is_whole_run(lone_events, split.lone_tasks, :lookahead, end)
  require is_whole_run(events, split.tasks, :lookahead, end)
  claim is_on_time(lone_events, lone_index, deadline)
    == is_on_time(events, split.places[lone_index], deadline)

  always_keeps_up(split, lone_events, events, end)
  done = matched(split, lone_events, events)
  if done < lone_events.size {
    follows_at(lone_events, split.lone_tasks, end, done)
    prove every queue: Queue {
      every lone_queue: Queue {
        if is_queue_after(queue, split.tasks, events)
            and run_rules.hides_no_pause(queue, events, end)
            and follows(lone_events[done], lone_events[..done], split.lone_tasks, lone_queue) {
          are_due_after(end, split.lone_tasks, lone_events[..done])
        }
      }
    } by {
      none_left_is_due(
        split,
        lone_events[..done],
        events,
        lone_events[done],
        lone_queue,
        queue,
        end,
      )
    }

    prove every at in done..lone_events.size {
      if lone_events[at] is :ran(_, lone_job) { lone_job.deadline > end }
    } by {
      rest_are_not_due(split.lone_tasks, lone_events, end, done, at)
    }
  }
}

// Where the critical tasks are.
spec fn places_of(tasks: [Task]) -> [Int] {
  last = tasks.last() else return []
  earlier = places_of(tasks[..tasks.size - 1])
  if last.critical { earlier + [tasks.size - 1] } else { earlier }
}

pub spec fn split_of(tasks: [Task]) -> Split {
  Split { tasks, lone_tasks: tasks.filter(task => task.critical), places: places_of(tasks) }
}

pub proof fn split_is_valid(tasks: [Task]) {
  claim is_valid(split_of(tasks))

  if tasks.size > 0 { split_is_valid(tasks[..tasks.size - 1]) }
}

pub proof fn place_is_count(tasks: [Task], index: Int) {
  require 0 <= index < tasks.size, tasks[index].critical
  claim split_of(tasks).places.get(tasks[..index].count(task => task.critical)) == index

  split_is_valid(tasks[..tasks.size - 1])
  if index < tasks.size - 1 { place_is_count(tasks[..tasks.size - 1], index) }
}
