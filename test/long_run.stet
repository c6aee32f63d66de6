// Feeds millions of items through the package, in orders that are hard on its rounding, and
// compares the results with exact formulas.

import logweights { Accumulator }

const items = 10_000_000
const log_range = 20.0

data Inaccurate { what: Text, actual: F64, expected: F64 }

fn check(what: Str, actual: F64, expected: F64) {
  if not actual.is_near(expected, 1e-13 * expected.abs()) {
    fail Inaccurate { what, actual, expected }
  }
}

// The log weights rise or fall in equal steps, so the weights are a geometric series. If they rise,
// each item displaces a held one, and rescales the sums.
fn check_series(is_rising: Bool) {
  step = log_range / F64(items)
  var accumulator = Accumulator.new(1)
  for i in 0..items {
    rank = if is_rising { items - 1 - i } else { i }
    accumulator.add(-F64(rank) * step, [F64(rank)])
  }

  total = (-log_range).expm1() / (-step).expm1()
  squares = (-2.0 * log_range).expm1() / (-2.0 * step).expm1()
  mean_rank = 1.0 / step.expm1() - F64(items) / log_range.expm1()

  :balanced(report) = accumulator.assess() else panic("a million items aren't too few")
  check("log total", report.estimate.log_total, total.ln())
  check("effective samples", report.estimate.effective_samples, total * total / squares)
  check("mean", report.estimate.means[0].value, mean_rank)
}

fn main() {
  check_series(is_rising: true)
  check_series(is_rising: false)
}
