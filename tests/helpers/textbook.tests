// The textbook formulas, worked out from a list of all the items.
//
// They share nothing with the package's code on purpose, so that one slip can't change both.

import logweights { Estimate, Mean }
import math
import ./samples { Sample, width }

// The fewest samples that aren't flagged.
pub fn enough_for(few: Int) -> F64 { F64(5 * few) * 0.999_999_999 }

// Whether some `few` of the amounts make up half of their sum.
pub fn is_carried_by(few: Int, amounts: [F64]) -> Bool {
  math.exact_sum(amounts.sorted_by(amount => amount).last_items(few))
    >= 0.5 * math.exact_sum(amounts)
}

fn largest_log_weight(samples: [Sample]) -> F64 {
  samples.max_by(sample => sample.log_weight)?.log_weight else panic("a run has an item")
}

pub fn relative_weights(samples: [Sample]) -> List<F64> {
  largest = largest_log_weight(samples)
  samples.map(sample => (sample.log_weight - largest).exp())
}

fn plain_effective_samples(terms: [F64]) -> F64 {
  total = math.exact_sum(terms)
  if total == 0.0 {
    0.0
  } else {
    1.0 / math.exact_sum(terms.map(term => (term / total).powi(2)))
  }
}

// The terms are scaled first, so that their squares don't vanish.
fn plain_mean_samples(terms: [F64]) -> F64 {
  size = math.exact_sum(terms.map(term => term.abs()))
  if size == 0.0 { return 0.0 }
  max(
    plain_effective_samples(terms),
    plain_effective_samples(terms.map(term => (term / size).powi(2))),
  )
}

fn plain_mean(weights: [F64], values: [F64]) -> Mean {
  total = math.exact_sum(weights)
  value = math.exact_dot(weights, values) / total
  residuals = List.filled_by(values.size, i => weights[i] * (values[i] - value))
  Mean {
    value,
    error: math.exact_dot(residuals, residuals).sqrt() / total,
    effective_samples: plain_mean_samples(List.filled_by(values.size, i => weights[i] * values[i])),
  }
}

pub fn plain_estimate(samples: [Sample]) -> Estimate {
  weights = relative_weights(samples)
  total = math.exact_sum(weights)
  Estimate {
    log_total: largest_log_weight(samples) + total.ln(),
    effective_samples: plain_effective_samples(weights),
    means: List.filled_by(
      width,
      i => plain_mean(weights, samples.map(sample => sample.measurements[i])),
    ),
  }
}

// The samples that have any weight, with the heaviest first.
pub fn ranked(samples: [Sample]) -> List<Sample> {
  samples
    .filter(sample => sample.log_weight.is_finite())
    .sorted_by(
      sample => (
        sample.log_weight,
        sample.measurements[0],
        sample.measurements[1],
        sample.measurements[2],
      )
    )
    .reversed()
}

pub fn share_of_first(count: Size, samples: [Sample]) -> F64 {
  weights = relative_weights(samples)
  math.exact_sum(weights.first_items(count)) / math.exact_sum(weights)
}

pub fn capped_at(log_cap: F64, samples: [Sample]) -> List<Sample> {
  samples.map(sample => Sample { ..sample, log_weight: min(sample.log_weight, log_cap) })
}

pub fn expect_same(actual: Estimate, expected: Estimate, samples_tolerance: F64 = 1e-11) {
  expect actual.log_total.is_near(expected.log_total, 1e-12)
  expect actual.effective_samples.is_near(expected.effective_samples, samples_tolerance)
  expect actual.means.size == width
  for i, mean in actual.means {
    expect mean.value.is_near(expected.means[i].value, 1e-12)
    expect mean.error.is_near(expected.means[i].error, 1e-12)
    expect mean.effective_samples.is_near(expected.means[i].effective_samples, samples_tolerance)
  }
}
