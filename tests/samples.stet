// Draws sets of tasks for the tests to try.
import idle { Task, Time, max_ticks }
import random

// Makes a few tasks from small numbers, so that ties are common. Some sets are light and some are
// overloaded, and a deadline may be shorter than the cost or longer than the period.
pub fn random_tasks(edit rng: random.Rng) -> List<Task> {
  count = 1 + rng.below(6)
  load = 1 + rng.below(3)
  List.filled_by(count, index => {
    period = 2 + rng.below(40)
    cost = 1 + rng.below(max(1, period * load / count))
    deadline = if rng.below(2) == 0 { none } else { some(1 + rng.below(period + 8)) }
    Task { name: "task {index}", period, cost, deadline, offset: rng.below(12) }
  })
}

// Which of a sample's tasks are marked critical.
pub type Mix = ordinary | mixed

pub fn Mix.marked(self, tasks: [Task], edit rng: random.Rng) -> List<Task> {
  if self == :ordinary { return tasks }

  // A few critical tasks leave gaps for the others, where many would fill the processor.
  one_in = rng.between(2, max(3, tasks.size))
  tasks.map(task => Task { ..task, critical: rng.below(one_in) == 0 })
}

// Stretched by this, the samples' longest times are close to `max_ticks`.
const huge_unit = max_ticks / 128

// The kinds of task set. A test's clock begins at `start`, and moves a few `unit`s at a time.
pub table Shape | start: Time     | unit: Int {
  small         | 0               | 1
  crowded       | 0               | 3
  late          | max_ticks - 300 | 1
  huge          | 0               | huge_unit
  extreme       | 0               | 1
}

pub fn Shape.tasks(self, edit rng: random.Rng) -> List<Task> {
  match self {
    :small => random_tasks(edit rng)
    :crowded => crowded_tasks(edit rng, rng.between(7, 60))
    :late => random_tasks(edit rng).map(task => Task { ..task, offset: task.offset + @start })
    :huge => random_tasks(edit rng).map(task => nudged(edit rng, stretched(task, huge_unit)))
    :extreme => List.filled_by(rng.between(1, 24), _ => extreme_task(edit rng))
  }
}

// Makes short tasks with tight deadlines and long ones with loose deadlines, so that many upcoming
// jobs are ahead of a ready one.
pub fn crowded_tasks(edit rng: random.Rng, count: Size) -> List<Task> {
  List.filled_by(count, index => {
    is_long = rng.below(4) == 0
    period = count * if is_long { rng.between(20, 40) } else { rng.between(3, 8) }
    cost = if is_long { rng.between(5, 30) } else { rng.between(1, 3) }
    deadline = if is_long { period } else { rng.between(2, 30) }
    Task { name: "task {index}", period, cost, deadline, offset: rng.below(count * 4) }
  })
}

// Makes a few short critical tasks, among ordinary ones that may or may not fit between them.
pub fn gapped_tasks(edit rng: random.Rng) -> List<Task> {
  count = rng.between(3, 8)
  always_critical = rng.below(count)
  List.filled_by(count, index => {
    critical = index == always_critical or rng.below(5) == 0
    period = if critical { rng.between(10, 40) } else { rng.between(20, 80) }
    cost = rng.between(1, if critical or rng.below(2) == 0 { 4 } else { 30 })
    deadline = if rng.below(3) == 0 { none } else { some(rng.between(1, period + 8)) }
    Task { name: "task {index}", period, cost, deadline, offset: rng.below(20), critical }
  })
}

// Adds a long critical task to those, whose jobs the lookahead often holds.
pub fn held_tasks(edit rng: random.Rng) -> List<Task> {
  var tasks = gapped_tasks(edit rng)
  period = rng.between(60, 200)
  long = Task { name: "long", period, cost: rng.between(8, 40), critical: true }
  tasks.insert(rng.below(tasks.size + 1), long)
  tasks
}

// The same task, in ticks that are `factor` times as short.
pub fn stretched(task: Task, factor: Int) -> Task {
  Task {
    ..task,
    period: task.period * factor,
    cost: task.cost * factor,
    deadline: task.deadline.map(deadline => deadline * factor),
    offset: task.offset * factor,
  }
}

// Turns some ties into near misses.
fn nudged(edit rng: random.Rng, task: Task) -> Task {
  Task { ..task, cost: task.cost + rng.between(-1, 1), offset: task.offset + rng.below(2) }
}

fn extreme_task(edit rng: random.Rng) -> Task {
  Task {
    name: "extreme",
    period: max(1, extreme_time(edit rng)),
    cost: max(1, extreme_time(edit rng)),
    deadline: if rng.below(3) == 0 { none } else { some(max(1, extreme_time(edit rng))) },
    offset: extreme_time(edit rng),
  }
}

// Usually a time at one end of the range, or in its middle.
pub fn extreme_time(edit rng: random.Rng) -> Time {
  match rng.below(4) {
    0 => rng.below(4)
    1 => max_ticks / 2 + rng.between(-1, 1)
    2 => max_ticks - rng.below(4)
    else => rng.between(0, max_ticks)
  }
}
