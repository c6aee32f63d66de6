// All that the expectations need of a group of items: the terms of the weight alone, and those of
// each measurement.

import ./basics { Finite, Item }
import ./cascade { Summary }
import ./terms { Terms }

pub type TermSums {
  pub readonly weight: Terms,
  pub readonly columns: List<Terms>,
  // The items that have been summed. This is never stored.
  items: ProofOnly<List<Item>> = proof_only([]),
}

pub TermSums is Summary {
  fn new(width: Size) -> TermSums {
    TermSums { weight: Terms.zeros(0), columns: List.filled(width, Terms.zeros(0)) }
  }

  fn width(self) -> Size { @columns.size }

  spec fn summed(self) -> [Item] { @items }

  fn add(edit self, log_weight: Finite, measurements: [F64]) {
    @items = proof_only(@items + [Item { log_weight, measurements }])
    @weight = terms.combine(@weight, Terms.single(log_weight, 1.0))
    for i, measurement in measurements {
      @columns[i] = terms.combine(@columns[i], Terms.single(log_weight, measurement))
    }
  }

  fn merge(edit self, other: TermSums) {
    @items = proof_only(@items + other.items)
    @weight = terms.combine(@weight, other.weight)
    for i, column in other.columns { @columns[i] = terms.combine(@columns[i], column) }
  }
}
