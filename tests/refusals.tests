// A caller's mistake panics, where carrying on would give a wrong schedule. Each test also tries
// the nearest calls that are allowed.
import idle { Scheduler, Task, max_ticks }
import runtime
import sim
import tasks
import ../simulation { compare, play }

const tick = Task { name: "tick", period: 10, cost: 1 }

// Returns the kind of panic that ends `call`, or none if it returns.
fn refusal<E: Copy>(call: concurrent fn() fails E) -> Text? {
  sim.allow_panics(1)
  tasks.isolated(call) catch tasks.StopReport { reason: :panic, .. } {
    return (try runtime.last_stop()).kind
  }

  none
}

// The limit is written out, so that these tests hold the package to what README.md says.
const limit = 1_152_921_504_606_846_976

expect max_ticks == limit

fn any_ticks() -> Int {
  each(Int.min_value(), -1, 0, 1, limit, limit + 1, Int.max_value())
}

fn refusal_outside(lowest: Int, ticks: Int) -> Text? {
  if lowest <= ticks <= limit { none } else { "Where" }
}

test "a period, a cost or a deadline is refused unless it's from 1 to 2^60" {
  ticks = any_ticks()
  expected = refusal_outside(1, ticks)
  expect refusal(() => { _ = Scheduler([Task { ..tick, period: ticks }]) }) == expected
  expect refusal(() => { _ = Scheduler([Task { ..tick, cost: ticks }]) }) == expected
  expect refusal(() => { _ = Scheduler([Task { ..tick, deadline: ticks }]) }) == expected
}

test "an offset, a clock reading or a run's end is refused unless it's from 0 to 2^60" {
  ticks = any_ticks()
  expected = refusal_outside(0, ticks)
  rare = Task { ..tick, period: limit }
  expect refusal(() => { _ = Scheduler([Task { ..tick, offset: ticks }]) }) == expected
  expect refusal(() => { _ = compare([rare], ticks) }) == expected
  expect refusal(() => {
    _ = play([rare], :lookahead, ticks, _ => {})
  }) == expected

  expect refusal(() => {
    var scheduler = Scheduler([tick])
    _ = scheduler.decide(ticks)
  }) == expected
}

test "a restart's time is refused unless it's from 0 to 2^60" {
  ticks = any_ticks()
  rare = Task { ..tick, period: limit, offset: limit }
  expect refusal(() => {
    var scheduler = Scheduler([rare])
    scheduler.restart(ticks)
  }) == refusal_outside(0, ticks)
}

// Asks for a decision at each of these times, and then calls `finish` that many times.
fn finish_refusal(readings: List<Int>, finishes: Int) -> Text? {
  refusal(() => {
    long = Task { name: "long", period: 100, cost: 8, offset: 1 }
    check = Task { name: "check", period: 20, cost: 2, deadline: 2, offset: 4 }
    var scheduler = Scheduler([long, check])
    for now in readings { _ = scheduler.decide(now) }
    for _ in 0..finishes { scheduler.finish() }
  })
}

test "finish is refused unless a job is running" {
  // The scheduler sleeps at 0, pauses at 1 and starts a job at 4.
  expect finish_refusal([], 1) == "Requires"
  expect finish_refusal([0], 1) == "Requires"
  expect finish_refusal([1], 1) == "Requires"
  expect finish_refusal([4], 1) is none
  expect finish_refusal([4, 5], 1) is none
  expect finish_refusal([4], 2) == "Requires"
}
