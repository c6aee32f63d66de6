// Feeds millions of items through the package, in orders that are hard on its rounding, and
// compares the results with exact formulas.

import logweights { Accumulator, ExpectationVerdict }

const items = 10_000_000
const items_per_run = 25
const log_range = 20.0

data Inaccurate { what: Text, actual: F64, expected: F64 }

fn check(what: Str, actual: F64, expected: F64) {
  if not actual.is_near(expected, 1e-13 * expected.abs()) {
    fail Inaccurate { what, actual, expected }
  }
}

// `sum` and `squares` add up the terms and their squares.
fn check_expectation(verdict: ExpectationVerdict, sum: F64, squares: F64) {
  :balanced(found) = verdict else panic("a million items aren't too few")
  (:positive(log_value), :positive(log_error), some(relative_error)) = (
    found.value,
    found.error,
    found.relative_error,
  ) else panic("the terms are positive, and they vary")

  scatter = (squares - sum * sum / F64(items)).sqrt()
  check("expectation", log_value.exp(), sum / F64(items))
  check("expectation's error", log_error.exp(), scatter / F64(items))
  check("relative error", relative_error, scatter / sum)
  check("expectation's samples", found.effective_samples, sum * sum / squares)
}

// Whether the items go into one accumulator, or into short runs that are merged. In that case, each
// run is merged into the total so far, or the total into the run. The total holds 10 aside, and on
// the last route the runs hold from 10 to 30.
type Route = direct | into_total | into_run | from_larger_few

fn accumulate(route: Route, item_at: fn(Int) -> (F64, F64)) -> Accumulator {
  var total = Accumulator.new(1), run = Accumulator.new(1)
  for i in 0..items {
    (log_weight, measurement) = item_at(i)
    run.add(log_weight, [measurement])
    if route != :direct and run.count == items_per_run {
      if route == :into_run { swap(edit total, edit run) }
      few = if route == :from_larger_few { 10 + i % 21 } else { 10 }
      total.merge(replace(edit run, Accumulator.new(1, few)))
    }
  }

  total.merge(run)
  total
}

// The log weights rise or fall in equal steps, so the weights are a geometric series. If they rise,
// each item displaces a held one, and rescales the sums.
fn check_series(route: Route, is_rising: Bool) {
  step = log_range / F64(items)
  accumulator = accumulate(route, i => {
    rank = if is_rising { items - 1 - i } else { i }
    (-F64(rank) * step, F64(rank))
  })

  total = (-log_range).expm1() / (-step).expm1()
  squares = (-2.0 * log_range).expm1() / (-2.0 * step).expm1()
  mean_rank = 1.0 / step.expm1() - F64(items) / log_range.expm1()
  share_of_ten = (-10.0 * step).expm1() / (-log_range).expm1()

  :balanced(report) = accumulator.assess() else panic("a million items aren't too few")
  check("log total", report.estimate.log_total, total.ln())
  check("effective samples", report.estimate.effective_samples, total * total / squares)
  check("mean", report.estimate.means[0].value, mean_rank)
  check("heaviest share", report.heaviest_share, share_of_ten)

  // This is the sum of an endless series, but the terms past the last item don't reach 1e-14 of it.
  decay = (-2.0 * step).exp()
  rank_squares = decay * (1.0 + decay) / (-(-2.0 * step).expm1()).powi(3)

  expectations = accumulator.expectations()
  check_expectation(expectations.weight, total, squares)
  check_expectation(expectations.measurements[0], total * mean_rank, rank_squares)
}

fn main() {
  for route in Route.all {
    check_series(route, is_rising: true)
    check_series(route, is_rising: false)
  }
}
