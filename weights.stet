// The total weight of a group of items, kept relative to the largest weight in the group.

// With each weight divided by the largest, `sum` adds up the weights and `squares` their squares.
// Both are between 1 and the number of items, unless the group is empty.
pub data Weights { log_largest: F64, sum: F64, squares: F64 }

pub fn Weights.empty() -> Weights {
  Weights { log_largest: -F64.infinity(), sum: 0.0, squares: 0.0 }
}

// The weights of a group that has one item.
pub fn Weights.single(log_weight: F64) -> Weights {
  Weights { log_largest: log_weight, sum: 1.0, squares: 1.0 }
}

pub fn Weights.is_empty(self) -> Bool { @sum == 0.0 }

pub fn Weights.log_total(self) -> F64 { @log_largest + @sum.ln() }

// Kish's effective sample size: how many equal weights would give a mean that's as precise.
pub fn Weights.effective_samples(self) -> F64 { @sum * @sum / @squares }

// The weights of two groups together. One of them may be empty.
pub fn combine(a: Weights, b: Weights) -> Weights {
  (high, low) = if a.log_largest >= b.log_largest { (a, b) } else { (b, a) }

  // Only this difference is exponentiated, so a shift of all the log weights cancels out. It's
  // never positive, and if it overflows to minus infinity, the scale is rightly 0.
  scale = (low.log_largest - high.log_largest).exp()

  Weights {
    log_largest: high.log_largest,
    sum: high.sum + scale * low.sum,
    squares: high.squares + scale * scale * low.squares,
  }
}
