// All that's remembered of a group of items: their weights, and the moments of each measurement.

import ./heaviest { Finite, Item }
import ./moments { Moments }
import ./weights { Weights }

pub type Sums {
  pub readonly weights: Weights,
  pub readonly columns: List<Moments>,
  // The items that have been summed. This is never stored.
  pub readonly items: ProofOnly<List<Item>> = proof_only([]),
}
  // The sums are relative to the largest weight among the items.
  claim every item in @items { item.log_weight <= @weights.log_largest }
  claim @weights.is_empty() or any item in @items { item.log_weight == @weights.log_largest }

// An empty group, for items that have `width` measurements.
pub fn Sums.new(width: Size) -> Sums {
  Sums { weights: Weights.empty(), columns: List.filled(width, Moments.single(0.0)) }
}

// The measurements have to be finite.
pub fn Sums.add(edit self, log_weight: Finite, measurements: [F64]) {
  require measurements.size == @columns.size

  claim identical(@items, old @items + [Item { log_weight, measurements }])

  @items = proof_only(@items + [Item { log_weight, measurements }])
  mix = weights.mix(@weights, Weights.single(log_weight))
  @weights = mix.weights
  for i, measurement in measurements {
    @columns[i] = moments.combine(@columns[i], Moments.single(measurement), mix)
  }
}

pub fn Sums.merge(edit self, other: Sums) {
  require other.columns.size == @columns.size

  claim identical(@items, old @items + other.items)

  if other.weights.is_empty() { return }
  @items = proof_only(@items + other.items)
  mix = weights.mix(@weights, other.weights)
  @weights = mix.weights
  for i, column in other.columns { @columns[i] = moments.combine(@columns[i], column, mix) }
}
