import idle { Task }
import random

// Makes a few tasks from small numbers, so that ties are common. Some sets are light and some are
// overloaded, and a deadline may be shorter than the cost or longer than the period.
pub fn random_tasks(edit rng: random.Rng) -> List<Task> {
  count = 1 + rng.below(6)
  load = 1 + rng.below(3)
  List.filled_by(count, index => {
    period = 2 + rng.below(40)
    cost = 1 + rng.below(max(1, period * load / count))
    deadline = if rng.below(2) == 0 { none } else { some(1 + rng.below(period + 8)) }
    Task { name: "task {index}", period, cost, deadline, offset: rng.below(12) }
  })
}
