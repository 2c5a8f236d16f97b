// The work of a car charger's controller. A tick is a millisecond. Each cost is the chore's longest
// time, rounded up, plus the tick that the clock may be behind.
import idle { Task }

pub table Chore   | period: Int | cost: Int | deadline: Int | offset: Int | critical: Bool {
  safety_check    | 20          | 2         | 6             | 0           | true
  current_control | 25          | 3         | 25            | 2           | false
  meter_reading   | 50          | 5         | 50            | 7           | false
  billing         | 100         | 15        | 100           | 10          | false
}

// A job's `task` is a position in this list, and so in `Chore.all`.
pub fn tasks() -> List<Task> {
  Chore.all.map(chore => Task {
    name: chore.name.replace("_", " "),
    period: chore.period,
    cost: chore.cost,
    deadline: chore.deadline,
    offset: chore.offset,
    critical: chore.critical,
  })
}
