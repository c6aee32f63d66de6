// All that a report needs of a group of items: their weights, and the moments of each measurement.

import ./basics { Finite, Item }
import ./cascade { Summary }
import ./moments { Moments }
import ./weights { Weights }

pub type Sums {
  pub readonly weights: Weights,
  pub readonly columns: List<Moments>,
  // The items that have been summed. This is never stored.
  pub readonly items: ProofOnly<List<Item>> = proof_only([]),
}
  // The sums are relative to the largest weight among the items.
  claim every item in @items { item.log_weight <= @weights.log_largest }
  claim @weights.is_empty() or any item in @items { item.log_weight == @weights.log_largest }

pub Sums is Summary {
  fn new(width: Size) -> Sums {
    Sums { weights: Weights.empty(), columns: List.filled(width, Moments.single(0.0)) }
  }

  fn width(self) -> Size { @columns.size }

  spec fn summed(self) -> [Item] { @items }

  fn add(edit self, log_weight: Finite, measurements: [F64]) {
    claim identical(@items, old @items + [Item { log_weight, measurements }])

    @items = proof_only(@items + [Item { log_weight, measurements }])
    mix = weights.mix(@weights, Weights.single(log_weight))
    @weights = mix.weights
    for i, measurement in measurements {
      @columns[i] = moments.combine(@columns[i], Moments.single(measurement), mix)
    }
  }

  fn merge(edit self, other: Sums) {
    claim identical(@items, old @items + other.items)

    if other.weights.is_empty() { return }
    @items = proof_only(@items + other.items)
    mix = weights.mix(@weights, other.weights)
    @weights = mix.weights
    for i, column in other.columns { @columns[i] = moments.combine(@columns[i], column, mix) }
  }
}
