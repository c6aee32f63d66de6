// The textbook formulas for the expectations, worked out from a list of all the terms.

import logweights { Accumulator, Expectation, ExpectationVerdict, SignedLog }
import math
import ./accumulators { accumulate }
import ./answers { verdicts_of }
import ./samples { Sample }
import ./textbook { enough_for }

// A logarithm near 2,000 is only good to about 1e-13, and the formulas add a few of them.
const tolerance = 1e-11

// Every item's term, in units of e^(log_weight + log_size). The largest is then 1 or -1.
pub data Listed { log_weight: F64, log_size: F64, terms: List<F64> }

// Expectation 0 is the weight's, and the measurements' follow.
pub fn listed(samples: [Sample], at: Int) -> Listed {
  pairs = samples.map(
    sample => (sample.log_weight, if at == 0 { 1.0 } else { sample.measurements[at - 1] })
  )
  nonzero = pairs.filter(((own, x)) => own.is_finite() and x != 0.0)
  log_weight = nonzero.map(((own, _)) => own).max()
    else return Listed { log_weight: 0.0, log_size: 0.0, terms: pairs.map(_ => 0.0) }

  logs = pairs.map(((own, x)) => if x == 0.0 {
    -F64.infinity()
  } else {
    (own - log_weight) + x.abs().ln()
  })

  log_size = logs.max() else panic("a run has an item")
  terms = List.filled_by(logs.size, i => (logs[i] - log_size).exp().copysign(pairs[i].1))
  Listed { log_weight, log_size, terms }
}

// Whether the number is within `margin` of `expected`, which are both in the list's units. A large
// logarithm is also allowed its own rounding.
fn Listed.matches(self, number: SignedLog, expected: F64, margin: F64) -> Bool {
  log = number.log_size() else return expected.abs() <= margin
  size = if number is :negative(_) { -expected } else { expected }
  in_units = (log - @log_weight) - @log_size
  rounding = F64.epsilon() * log.abs()
  in_units <= (size + margin).ln() + rounding
    and (size <= margin or in_units >= (size - margin).ln() - rounding)
}

// The run has `copies` of each of the listed terms.
pub fn expect_listed(verdict: ExpectationVerdict, list: Listed, few: Int, copies: F64 = 1.0) {
  found = verdict.ignoring_warnings()
  expect (verdict is :dominated(_, _)) == (found.effective_samples < enough_for(few))
  if list.terms.all(term => term == 0.0) {
    expect found
      == Expectation { value: :zero, error: :zero, relative_error: none, effective_samples: 0.0 }
    return
  }

  count = F64(list.terms.size)
  sum = math.exact_sum(list.terms)
  squares = math.exact_dot(list.terms, list.terms)
  fourths = math.exact_sum(list.terms.map(term => term.powi(4)))
  samples = copies * max(sum * sum / squares, squares * squares / fourths)
  expect found.effective_samples.is_near(samples, tolerance * samples)

  // Terms can cancel, so rounding is measured against their size.
  value = sum / count
  value_margin = tolerance * list.terms.sum(term => term.abs()) / count
  expect list.matches(found.value, value, value_margin)

  error = (math.exact_sum(list.terms.map(term => (term - value).powi(2))) / copies).sqrt() / count
  error_margin = tolerance * (squares / copies).sqrt() / count
  expect found.error is not :negative(_) and list.matches(found.error, error, error_margin)

  if found.relative_error is some(ratio) {
    expect found.value != :zero
    expect (ratio * value.abs()).is_near(error, error_margin + ratio * value_margin)
  } else {
    expect value.abs() <= value_margin
  }
}

pub fn expect_textbook_expectations(accumulator: Accumulator, samples: [Sample], few: Int) {
  for at, verdict in verdicts_of(accumulator) { expect_listed(verdict, listed(samples, at), few) }
}

// The seed decides how the samples are split and merged.
pub fn expect_merged_expectations(samples: [Sample], seed: u32, few: Int) {
  expect_textbook_expectations(accumulate(samples, seed, few), samples, few)
}
