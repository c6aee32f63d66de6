// Estimates the chance that a standard normal number is above 40, and by how much it then
// overshoots. That chance is e^-804.608, which is far too small for a float, and the mean overshoot
// is 0.02497.
//
// The numbers are drawn around an aim, and weighted to make up for it. A good aim spreads the
// weight over many draws. A poor one leaves it to a few lucky ones, and is flagged.

import logweights { Accumulator, Estimate }
import random

const threshold = 40.0
const runs = 4
const draws_per_run = 25_000

fn simulate_run(aim: F64, run: Int) -> Accumulator {
  var rng = random.stream(2027, run), accumulator = Accumulator.new(width: 1)
  for _ in 0..draws_per_run {
    x = aim + rng.normal()

    // A draw that misses has no weight, but it still counts as a draw.
    log_weight = if x > threshold { aim * (0.5 * aim - x) } else { -F64.infinity() }
    accumulator.add(log_weight, [x - threshold])
  }

  accumulator
}

fn describe(estimate: Estimate, draws: Int) -> Text {
  log_chance = estimate.log_total - F64(draws).ln()
  overshoot = estimate.means[0]
  "chance e^{log_chance.to_fixed(3)}, overshoot {overshoot.value.to_fixed(4)} ± {overshoot.error.to_fixed(4)}"
}

fn main() {
  for aim in [40.0, 37.0] {
    var all = Accumulator.new(width: 1)
    for run in 0..runs { all.merge(simulate_run(aim, run)) }

    Console.print("Aiming at {aim}:")
    match all.assess() {
      :balanced(report) => {
        Console.print("  {describe(report.estimate, all.count)}")
        Console.print("  from {report.estimate.effective_samples.round()} effective samples")
      }
      :dominated(report, warnings) => {
        for warning in warnings { Console.print("  warning: {warning}") }
        Console.print("  plain:  {describe(report.estimate, all.count)}")
        Console.print("  capped: {describe(report.capped, all.count)}")
      }
    }
  }
}
