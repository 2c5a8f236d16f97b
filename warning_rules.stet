// The terms that the claims of `too_long` are written in. None of this is compiled, and it calls
// none of the code that it judges.
import ./idle { Task, TooLong }

// The first job ends no sooner than its release plus its cost, and the second has to start by its
// deadline less its cost.
pub spec fn room_left_by(task: Task) -> Int {
  second_starts_by = task.period + (task.deadline else task.period) - task.cost
  if second_starts_by < task.cost { 0 } else { second_starts_by - task.cost }
}

pub spec fn is_too_long(index: Int, tasks: [Task]) -> Bool {
  task = tasks.get(index) else return false
  any at, other in tasks { at != index and task.cost > room_left_by(other) }
}

pub spec fn is_right_warning(found: TooLong, tasks: [Task]) -> Bool {
  task = tasks.get(found.task) else return false
  named = tasks.get(found.other) else return false
  task.cost > found.room == room_left_by(named) and is_least_room(found.other, tasks, found.task)
}

// Leaving out the task at `except`, the one at `least` is the first that leaves the least room.
pub spec fn is_least_room(least: Int?, tasks: [Task], except: Int?) -> Bool {
  at = least else return every index in 0..tasks.size { index == except }
  0 <= at < tasks.size and at != except and every index, task in tasks {
    if index != except { (room_left_by(tasks[at]), at) <= (room_left_by(task), index) }
  }
}
