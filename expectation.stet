// The mean of the terms over all of the items, which for a rare event is its chance.

import ./basics { Few, Finite }
import ./enough { is_enough, is_too_few }
import ./printing { samples_text }
import ./term_sums { TermSums }
import ./terms { SignedLog, Terms }

pub data Expectation {
  value: SignedLog,
  // One standard error, if the items are independent. It's never negative.
  error: SignedLog,
  // The error over the value's size. It's none if the value is zero, or if this would overflow.
  relative_error: Finite?,
  // How many items the value rests on.
  effective_samples: Finite,
}

// The warning for an expectation that rests on only this many samples.
pub data TooFewSamples { samples: Finite }

TooFewSamples is Shown {
  fn text(self) -> Text {
    "the expectation rests on only {samples_text(@samples)} samples"
  }
}

// An expectation comes inside its verdict, so that a caller can't overlook the warning.
pub type ExpectationVerdict = balanced(Expectation) | dominated(Expectation, TooFewSamples)

pub fn ExpectationVerdict.ignoring_warnings(self) -> Expectation {
  match self {
    :balanced(expectation) | :dominated(expectation, _) => expectation
  }
}

pub data Expectations {
  // The expectation of the weight alone.
  weight: ExpectationVerdict,
  // One for each measurement, in the order that they were given.
  measurements: List<ExpectationVerdict>,
}

// `weighted` sums up the items that have any weight, and `weightless` counts the others.
pub fn of(weighted: TermSums, weightless: Int, few: Few) -> Expectations {
  claim result.measurements.size == weighted.width() and are_well_judged(result, few)

  zeros = Terms.zeros(weightless)
  Expectations {
    weight: judge(terms.combine(weighted.weight, zeros), few),
    measurements: weighted.columns.map(column => judge(terms.combine(column, zeros), few)),
  }
}

fn judge(all: Terms, few: Few) -> ExpectationVerdict {
  claim is_well_judged(result, few)

  samples = all.effective_samples()
  found = Expectation {
    value: all.value(),
    error: all.error(),
    relative_error: all.relative_error(),
    effective_samples: samples,
  }

  if is_too_few(samples, few) {
    :dominated(found, TooFewSamples { samples })
  } else {
    :balanced(found)
  }
}

pub spec fn are_well_judged(all: Expectations, few: Few) -> Bool {
  is_well_judged(all.weight, few)
    and every verdict in all.measurements { is_well_judged(verdict, few) }
}

// Its own samples decide the verdict, and nothing else does. The warning gives them.
spec fn is_well_judged(verdict: ExpectationVerdict, few: Few) -> Bool {
  match verdict {
    :balanced(found) => is_enough(found.effective_samples, few) and makes_sense(found)
    :dominated(found, warning) => not is_enough(found.effective_samples, few)
      and warning.samples == found.effective_samples
      and makes_sense(found)
  }
}

// An error is never negative, and a value of zero is never given a stand-in for a relative error.
spec fn makes_sense(found: Expectation) -> Bool {
  found.error is not :negative(_) and (found.value is not :zero or found.relative_error is none)
}
