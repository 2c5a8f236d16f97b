#!/bin/sh
# Releases programs that have added this package as README.md says. An importer's `must` lines prove
# the package's claims again, in a way that the package's own proof doesn't try.
package=$PWD
work=$(mktemp -d) || exit 1
trap 'rm -rf "$work"' EXIT
status=0

# Takes the program's name, and reads its main file from standard input.
release() {
  cat > "$work/$1.stet"
  (
    stet new "$work/$1" tool empty &&
      cd "$work/$1" &&
      stet add "$package" charger/idle &&
      cp "$work/$1.stet" src/main.stet &&
      stet release
  ) > "$work/$1.log" 2>&1 && return

  echo "$1 wasn't released:"
  cat "$work/$1.log"
  status=1
}

release controller <<'END'
must not panic

import charger/idle { Scheduler, Task }

fn main() {
  var scheduler = Scheduler([Task { name: "billing", period: 40, cost: 8 }])
  if scheduler.decide(0) is :run(_) { scheduler.finish() }
  scheduler.restart(100)
}
END

release reporter <<'END'
must terminate

import charger/idle { Task }
import charger/idle/simulation

fn main() {
  Console.print(simulation.compare([Task { name: "billing", period: 40, cost: 8 }], 80).report())
}
END

# This makes every public call, with tasks and times that the prover can't know.
release everything <<'END'
must not panic
must terminate

import charger/idle { Scheduler, Span, Task, Time, too_long }
import charger/idle/simulation

fn main() {
  tasks = Env.args().filter_map(arg => {
    cost = try Span.of(try arg.to_int())
    Task { name: "task", period: 40, cost, critical: cost % 2 == 0 }
  })

  _ = too_long(tasks)
  var scheduler = Scheduler(tasks)
  for now in Env.args().filter_map(arg => Time.of(try arg.to_int())) {
    if scheduler.decide(now) is :run(_) { scheduler.finish() } else { scheduler.restart(now) }
    _ = simulation.play(tasks, :lookahead, now, _ => {})
    Console.print(simulation.compare(tasks, now).report())
  }
}
END

exit $status
