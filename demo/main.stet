// Estimates the chance that a standard normal number is above 40, and by how much it then
// overshoots. That chance is e^-804.608, which is far too small for a float, and the mean overshoot
// is 0.02497.
//
// The numbers are drawn around an aim, and weighted to make up for it. A good aim spreads the
// weight over many draws. A poor one leaves it to a few lucky ones, and is flagged.

import logweights { Accumulator, Estimate, Expectation }
import random

const threshold = 40.0
const runs = 4
const draws_per_run = 25_000

fn simulate_run(aim: F64, run: Int) -> Accumulator {
  var rng = random.stream(2027, run), accumulator = Accumulator.new(width: 1)
  for _ in 0..draws_per_run {
    x = aim + rng.normal()

    // A draw that misses has no weight, but it still counts as a draw.
    log_weight = if x > threshold { aim * (0.5 * aim - x) } else { -F64.infinity() }
    accumulator.add(log_weight, [x - threshold])
  }

  accumulator
}

fn describe_chance(chance: Expectation) -> Text {
  if chance.value is :positive(log) and chance.relative_error is some(ratio) {
    "chance e^{log.to_fixed(3)} ± {(100.0 * ratio).to_fixed(1)}%"
  } else {
    "chance 0"
  }
}

fn describe_overshoot(estimate: Estimate) -> Text {
  overshoot = estimate.means[0]
  "overshoot {overshoot.value.to_fixed(4)} ± {overshoot.error.to_fixed(4)}"
}

fn main() {
  for aim in [40.0, 37.0] {
    var all = Accumulator.new(width: 1)
    for run in 0..runs { all.merge(simulate_run(aim, run)) }

    Console.print("Aiming at {aim}:")

    // Only the hits have any weight, so the chance is the expectation of the weight alone.
    match all.expectations().weight {
      :balanced(chance) => Console.print("  {describe_chance(chance)}")
      :dominated(chance, warning) =>
        Console.print("  {describe_chance(chance)} (warning: {warning})")
    }

    match all.assess() {
      :balanced(report) => {
        Console.print("  {describe_overshoot(report.estimate)}")
        Console.print("  from {report.estimate.effective_samples.round()} effective samples")
      }
      :dominated(report, warnings) => {
        for warning in warnings { Console.print("  warning: {warning}") }
        Console.print("  plain:  {describe_overshoot(report.estimate)}")

        log_capped = report.capped.log_total - F64(all.count).ln()
        Console.print(
          "  capped: {describe_overshoot(report.capped)}, chance e^{log_capped.to_fixed(3)}"
        )
      }
    }
  }
}
