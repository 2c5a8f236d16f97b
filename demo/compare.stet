// Simulates the charger with and without the lookahead.
import ../simulation
import ./charger

fn main() {
  Console.print(simulation.compare(charger.tasks(), 200).report().trim_end())
}
