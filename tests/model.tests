// Compares the package with the textbook formulas, worked out from a list of all the items.

import logweights { Estimate, Mean }
import math
import ./runs { Run, Sample, accumulate, largest_log_weight, relative_weights, width }

fn plain_effective_samples(terms: [F64]) -> F64 {
  total = math.exact_sum(terms)
  if total == 0.0 {
    0.0
  } else {
    1.0 / math.exact_sum(terms.map(term => (term / total).powi(2)))
  }
}

fn plain_mean(weights: [F64], values: [F64]) -> Mean {
  total = math.exact_sum(weights)
  value = math.exact_dot(weights, values) / total
  residuals = List.filled_by(values.size, i => weights[i] * (values[i] - value))
  Mean {
    value,
    error: math.exact_dot(residuals, residuals).sqrt() / total,
    effective_samples: plain_effective_samples(
      List.filled_by(values.size, i => weights[i] * values[i].abs())
    ),
  }
}

fn plain_estimate(samples: [Sample]) -> Estimate {
  weights = relative_weights(samples)
  total = math.exact_sum(weights)
  Estimate {
    log_total: largest_log_weight(samples) + total.ln(),
    effective_samples: plain_effective_samples(weights),
    means: List.filled_by(
      width,
      i => plain_mean(weights, samples.map(sample => sample.measurements[i])),
    ),
  }
}

// The samples that have any weight, with the heaviest first.
fn ranked(samples: [Sample]) -> List<Sample> {
  samples
    .filter(sample => sample.log_weight.is_finite())
    .sorted_by(sample => (sample.log_weight, sample.measurements[0], sample.measurements[1]))
    .reversed()
}

fn expect_same(actual: Estimate, expected: Estimate) {
  expect actual.log_total.is_near(expected.log_total, 1e-12)
  expect actual.effective_samples.is_near(expected.effective_samples, 1e-11)
  expect actual.means.size == width
  for i, mean in actual.means {
    expect mean.value.is_near(expected.means[i].value, 1e-12)
    expect mean.error.is_near(expected.means[i].error, 1e-12)
    expect mean.effective_samples.is_near(expected.means[i].effective_samples, 1e-11)
  }
}

test "merged pieces give the textbook estimate" (run: Run, seed: u32) {
  samples = run.samples()
  accumulator = accumulate(samples, seed, run.few)
  expect accumulator.count == samples.size
  expect_same(accumulator.assess().ignoring_warnings().estimate, plain_estimate(samples))
}

test "merged pieces hold exactly the heaviest items" (run: Run, seed: u32) {
  samples = ranked(run.samples())
  report = accumulate(run.samples(), seed, run.few).assess().ignoring_warnings()
  held = report.heaviest.map(item => Sample {
    log_weight: item.log_weight,
    measurements: item.measurements,
  })

  expect held == samples.first_items(run.few)

  weights = relative_weights(samples)
  share = math.exact_sum(weights.first_items(run.few)) / math.exact_sum(weights)
  expect report.heaviest_share.is_near(share, 1e-13)
}

test "the capped estimate is the textbook one for the capped weights" (run: Run, seed: u32) {
  samples = ranked(run.samples())
  log_cap = samples[min(run.few, samples.size - 1)].log_weight
  capped = samples.map(sample => Sample { ..sample, log_weight: min(sample.log_weight, log_cap) })

  report = accumulate(run.samples(), seed, run.few).assess().ignoring_warnings()
  expect report.log_cap == log_cap
  expect_same(report.capped, plain_estimate(capped))
}
