// Totals and weighted means from weights that are given as natural logarithms, for simulations
// whose weights are too large or too small for a float.

pub module

import ./weights { Weights }

// Why a call was refused. A call that's refused changes nothing.
pub type Problem = bad_log_weight | too_many_items | no_weight

Problem is Shown {
  fn text(self) -> Text {
    match self {
      :bad_log_weight => "a log weight has to be finite, or minus infinity for a weight of zero"
      :too_many_items => "the number of items doesn't fit in an Int"
      :no_weight => "no item has a weight above zero"
    }
  }
}

pub data Estimate {
  // The logarithm of the sum of the weights.
  log_total: F64,
  // How many equally weighted items would be as informative.
  effective_samples: F64,
}

pub type Count = Int where it >= 0

pub type Accumulator {
  // How many items have been added, including those of zero weight.
  pub readonly count: Count,
  weights: Weights,
}

pub fn Accumulator.new() -> Accumulator { Accumulator { count: 0, weights: Weights.empty() } }

// Adds one item. A log weight of minus infinity is a weight of zero, so that item is only counted.
pub fn Accumulator.add(edit self, log_weight: F64) fails Problem {
  if log_weight.is_nan() or log_weight == F64.infinity() { fail :bad_log_weight }
  @count = @count.checked_add(1) else fail :too_many_items

  if log_weight.is_finite() {
    @weights = weights.combine(@weights, Weights.single(log_weight))
  }
}

pub fn Accumulator.estimate(self) -> Estimate fails Problem {
  if @weights.is_empty() { fail :no_weight }
  Estimate { log_total: @weights.log_total(), effective_samples: @weights.effective_samples() }
}
