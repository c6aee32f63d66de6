// All that's remembered of a group of items: their weights, and the moments of each measurement.

import ./moments { Moments }
import ./weights { Weights }

pub type Sums { pub readonly weights: Weights, pub readonly columns: List<Moments> }

// An empty group, for items that have `width` measurements.
pub fn Sums.new(width: Size) -> Sums {
  Sums { weights: Weights.empty(), columns: List.filled(width, Moments.single(0.0)) }
}

// The log weight and the measurements have to be finite.
pub fn Sums.add(edit self, log_weight: F64, measurements: [F64]) {
  require measurements.size == @columns.size

  mix = weights.mix(@weights, Weights.single(log_weight))
  @weights = mix.weights
  for i, measurement in measurements {
    @columns[i] = moments.combine(@columns[i], Moments.single(measurement), mix)
  }
}

pub fn Sums.merge(edit self, other: Sums) {
  require other.columns.size == @columns.size

  if other.weights.is_empty() { return }
  mix = weights.mix(@weights, other.weights)
  @weights = mix.weights
  for i, column in other.columns { @columns[i] = moments.combine(@columns[i], column, mix) }
}
