import idle { Task, TooLong, max_ticks, too_long }
import random
import ../simulation { Policy, play }
import ./helpers { task }
import ./samples { Mix, Shape, random_tasks }

expect too_long([]) == []
expect too_long([task("slow", 10, 12)]) == []

test "a cost equal to the room fits, whatever the offset" {
  check = Task { ..task("check", 20, 2, 5), offset: each(0, 1, max_ticks) }
  expect too_long([task("billing", 100, 21), check]) == []
  expect too_long([task("billing", 100, 22), check]) == [TooLong { task: 0, other: 1, room: 21 }]
}

test "a task isn't too long for its own room, which is never less than 0" {
  expect too_long([task("slow", 10, 12), task("lamp", 100, 1)])
    == [TooLong { task: 1, other: 0, room: 0 }]
}

test "too_long names each task once, with the first of those that leave the least room" {
  tasks = [
    task("billing", 100, 30),
    task("current", 25, 3),
    task("check", 20, 2, 6),
    task("watch", 22, 1, 2),
    task("log", 200, 50),
  ]
  expect too_long(tasks)
    == [TooLong { task: 0, other: 2, room: 22 }, TooLong { task: 4, other: 2, room: 22 }]
}

test "all tasks that leave no room are tied, however overloaded they are" {
  tasks = [task("full", 10, 10), task("slow", 10, 11), task("hog", 10, 50)]
  expect too_long(tasks).map(found => found.other) == [1, 0, 0]
}

test "the largest periods and costs don't overflow a task's room" {
  expect too_long([task("hog", max_ticks, max_ticks, 1), task("fast", 1, 1)])
    == [TooLong { task: 0, other: 1, room: 0 }, TooLong { task: 1, other: 0, room: 0 }]
  expect too_long([task("rare", max_ticks, 1), task("hog", max_ticks, max_ticks / 2)]) == []
}

test "too_long matches a search of every pair" (seed: u32, shape: Shape) {
  var rng = random.new(seed), expected = List<TooLong>()
  tasks = shape.tasks(edit rng)
  for index, long in tasks {
    pairs = List.filled_by(tasks.size, other => TooLong {
      task: index,
      other,
      room: plain_room(tasks[other]),
    })

    clashes = pairs.filter(pair => pair.other != index and long.cost > pair.room)
    if clashes.min_by(pair => pair.room) is some(worst) { expected.push(worst) }
  }

  expect too_long(tasks) == expected
}

test "marking tasks critical changes no warning" (seed: u32, shape: Shape) {
  var rng = random.new(seed)
  tasks = shape.tasks(edit rng)
  expect too_long(Mix.mixed.marked(tasks, edit rng)) == too_long(tasks)
}

fn plain_room(other: Task) -> Int {
  second_starts_by = other.period + (other.deadline else other.period) - other.cost
  if second_starts_by < other.cost { 0 } else { second_starts_by - other.cost }
}

test "if a task that is too long runs between two jobs of the other, the second is late" (
  seed: u32,
) {
  var rng = random.new(seed)
  policy = each(Policy.all)
  tasks = each(Mix.all).marked(random_tasks(edit rng), edit rng)
  for found in too_long(tasks) {
    var has_first = false, is_between = false
    _ = play(tasks, policy, 500, event => if event is :ran(start, job) {
      if job.task == found.task { is_between = has_first }
      if job.task == found.other {
        if is_between { expect start + job.cost > job.deadline }
        (has_first, is_between) = (true, false)
      }
    })
  }
}

test "a job as long as the room runs with no miss, and a longer one doesn't" {
  check = task("check", each(8..12), each(1..4), each(3..8))
  [found] = too_long([check, task("log", 1000, 100)]) else panic("expected one task")
  for extra in 0..=1 {
    score = play([check, task("log", 1000, found.room + extra)], :always_busy, 100, _ => {})
    expect score.tallies[0].missed == extra
  }
}
