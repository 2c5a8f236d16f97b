import idle { Task }
import random
import ../simulation { compare }
import ./samples { random_tasks }

const billing = Task { name: "billing", period: 40, cost: 8 }
const check = Task { name: "check", period: 20, cost: 2, deadline: 5, offset: 4 }

test "the report shows each pause, each late job and both policies' misses" {
  expect compare([billing, check], 80).report() == """
    With lookahead (2 pauses, for 8 of 80 ticks):
      0..4  pause  billing waits to protect check (released 4, due 9)
    40..44  pause  billing waits to protect check (released 44, due 49)

    Always busy:
     8..10  late  check was due at 9
    48..50  late  check was due at 49

    Missed deadlines:
    task     jobs due  lookahead  always busy
    billing         2          0            0
    check           4          0            2

    """
}

test "a run with nothing to show says so" {
  expect compare([check], 80).report().contains("for 0 of 80 ticks):\nno job ran late\n")
}

test "a job isn't shown as late unless the run reaches its deadline" {
  slow = Task { name: "slow", period: 10, cost: 12 }
  expect not compare([slow], 9).report().contains("was due")
  expect compare([slow], 10).report().contains("0..12  late  slow was due at 10")
}

test "the report has a line for every pause" (seed: u32) {
  var rng = random.new(seed)
  both = compare(random_tasks(edit rng), 300)
  pauses = both.lookahead.events.count(event => event is :paused(_, _))
  expect both.report().count("waits to protect") == pauses
}
