// The textbook formulas for the estimates again, but worked out on logarithms, so that no term is
// lost when the weights and measurements span the whole range of floats.

import logweights { Estimate }
import math
import ./accumulators { accumulate }
import ./samples { Sample, SmallFew, width }
import ./textbook { capped_at }

// A logarithm near 2,000 is only good to about 1e-13, and the formulas add a few of them.
const tolerance = 1e-11

// Floats not far below this have lost some of their digits.
const smallest_exact = 1e-307

// Returns the logarithm of the sum of the numbers that have these logarithms, each raised to a
// power.
fn log_sum(logs: [F64], power: F64 = 1.0) -> F64 {
  largest = logs.max() else panic("a run has an item")
  if largest == -F64.infinity() { return largest }
  power * largest + math.exact_sum(logs.map(log => (power * (log - largest)).exp())).ln()
}

fn effective_samples_of(logs: [F64]) -> F64 { (2.0 * log_sum(logs) - log_sum(logs, 2.0)).exp() }

// The logarithms of each item's share of the weight, times the size of a number of its own.
pub fn log_terms(samples: [Sample], number: fn(Sample) -> F64) -> List<F64> {
  log_total = log_sum(samples.map(sample => sample.log_weight))
  samples.map(sample => sample.log_weight - log_total + number(sample).abs().ln())
}

// The share of a sum that's in its largest `few` terms. A sum of zero counts as all in them.
pub fn carried_share(logs: [F64], few: Int) -> F64 {
  if log_sum(logs) == -F64.infinity() { return 1.0 }
  (log_sum(logs.sorted_by(log => log).last_items(few)) - log_sum(logs)).exp()
}

// The weighted mean of a number that each item has.
fn weighted_mean(samples: [Sample], number: fn(Sample) -> F64) -> F64 {
  log_sum(log_terms(samples, sample => max(number(sample), 0.0))).exp()
    - log_sum(log_terms(samples, sample => min(number(sample), 0.0))).exp()
}

// An error is the same wherever the measurements are taken from. Taking them from the heaviest
// item's keeps the mean's rounding far below the error, however small that is.
fn error_of(samples: [Sample], column: Int) -> F64 {
  heaviest = samples.max_by(sample => sample.log_weight) else panic("a run has an item")
  origin = 0.5 * heaviest.measurements[column]
  mean = weighted_mean(samples, sample => 0.5 * sample.measurements[column] - origin)
  residuals = log_terms(samples, sample => (0.5 * sample.measurements[column] - origin) - mean)
  2.0 * (0.5 * log_sum(residuals, 2.0)).exp()
}

fn expect_estimate(estimate: Estimate, samples: [Sample]) {
  log_weights = samples.map(sample => sample.log_weight)
  expect estimate.log_total.is_near(log_sum(log_weights), tolerance)
  expect (estimate.effective_samples / effective_samples_of(log_weights)).is_near(1.0, tolerance)

  for column in 0..width {
    terms = log_terms(samples, sample => sample.measurements[column])
    value = weighted_mean(samples, sample => sample.measurements[column])

    // Terms can cancel, so a mean's rounding is measured against their size.
    mean = estimate.means[column]
    expect mean.value.is_near(value, tolerance * max(log_sum(terms).exp(), smallest_exact))

    // An error has no such excuse, and has to be right on its own scale.
    error = error_of(samples, column)
    expect mean.error.is_near(error, tolerance * max(error, smallest_exact))

    root_mean_square = (0.5 * log_sum(terms, 2.0)).exp() * effective_samples_of(log_weights).sqrt()
    if root_mean_square < 2.0 * F64.smallest_normal() {
      expect mean.effective_samples == 0.0
    } else {
      in_sum = (2.0 * value.abs().ln() - log_sum(terms, 2.0)).exp()
      in_squares = effective_samples_of(terms.map(term => 2.0 * term))
      expect (mean.effective_samples / max(in_sum, in_squares)).is_near(1.0, tolerance)
    }
  }
}

// The plain estimate and the capped one. The seed decides how the samples are split and merged.
pub fn expect_merged_estimates(samples: [Sample], seed: u32, few: SmallFew) {
  report = accumulate(samples, seed, few).assess().ignoring_warnings()
  expect_estimate(report.estimate, samples)

  log_cap = samples.sorted_by(sample => -sample.log_weight)[min(few, samples.size - 1)].log_weight
  expect_estimate(report.capped, capped_at(log_cap, samples))
}
