// Ways to read an accumulator's answers, and to compare them with known ones.

import logweights {
  Accumulator, Expectation, ExpectationVerdict, Mean, Report, SignedLog, TooFewSamples, Warning,
}
import ./accumulators { Pair, with_items }
import ./samples { Sample, width }

pub fn report_of(accumulator: Accumulator) -> Report { accumulator.assess().ignoring_warnings() }

// The mean of these items. The test that calls this is run with ten held aside, and with only one.
pub fn mean_of(pairs: [Pair]) -> Mean {
  with_items(pairs, each(10, 1)).assess().ignoring_warnings().estimate.means[0]
}

pub fn heaviest_of(accumulator: Accumulator) -> List<Pair> {
  report_of(accumulator).heaviest.map(item => (item.log_weight, item.measurements[0]))
}

pub fn held_in(report: Report) -> List<Sample> {
  report.heaviest.map(item => Sample {
    log_weight: item.log_weight,
    measurements: item.measurements,
  })
}

pub fn warnings_of(accumulator: Accumulator) -> List<Warning> {
  match accumulator.assess() {
    :balanced(_) => []
    :dominated(_, warnings) => {
      expect not warnings.is_empty()
      warnings
    }
  }
}

// The report's warnings, and then those of the weight's expectation and of each measurement's.
pub fn texts_of(accumulator: Accumulator) -> List<Text> {
  var texts = List<Text>()
  if accumulator.assess() is :dominated(_, warnings) {
    texts += warnings.map(warning => "{warning}")
  }

  found = accumulator.expectations()
  for verdict in [found.weight] + found.measurements {
    if verdict is :dominated(_, warning) { texts.push("{warning}") }
  }

  texts
}

// The weight's expectation, and then each measurement's.
pub fn verdicts_of(accumulator: Accumulator) -> List<ExpectationVerdict> {
  found = accumulator.expectations()
  expect found.measurements.size == width
  [found.weight] + found.measurements
}

pub fn balanced(verdict: ExpectationVerdict) -> Expectation {
  :balanced(found) = verdict else panic("it shouldn't be flagged: {verdict}")
  found
}

pub fn flagged(verdict: ExpectationVerdict) -> Expectation {
  :dominated(found, warning) = verdict else panic("it should be flagged: {verdict}")
  expect warning == TooFewSamples { samples: found.effective_samples }
  found
}

pub fn log_of(number: SignedLog) -> F64 {
  :positive(log) = number else panic("{number} should be positive")
  log
}

// Whether the number rounds to just these digits.
pub fn reads(number: F64?, digits: Str) -> Bool {
  places = digits.cut('.').1?.size else 0
  number is some(x) and x.to_fixed(places) == digits
}

pub fn is_close(actual: F64, expected: F64) -> Bool {
  actual.is_near(expected, 1e-12 * expected.abs())
}

pub fn expect_mean(mean: Mean, value: Str, error: Str) {
  expect reads(mean.value, value) and reads(mean.error, error)
}

pub fn expect_spread(found: Expectation, relative_error: Str, samples: F64) {
  expect reads(found.relative_error, relative_error)
  expect found.effective_samples.is_near(samples, 1e-9)
}
