// The types that the whole package shares.

// The package promises never to overflow, so this is tested on each number that it reports.
pub type Finite = F64 where it.is_finite()

// How many items an accumulator holds aside, which is also how many are too few to carry a result.
pub type Few = Int where it >= 1

pub data Item { log_weight: Finite, measurements: List<F64> }

pub spec fn is_finite(item: Item) -> Bool {
  every x in item.measurements { x.is_finite() }
}
