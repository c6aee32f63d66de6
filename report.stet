// What an accumulator says about its items.

import ./basics { Finite, Item }
import ./cap { is_cap }
import ./cascade { Cascade }
import ./sums { Sums }
import ./weights

// The weighted mean of one measurement.
pub data Mean {
  value: Finite,
  // One standard error, if the items are independent.
  error: Finite,
  // How many items the mean rests on. For a rare event, only the items that saw it count.
  effective_samples: Finite,
}

pub data Estimate {
  // The logarithm of the sum of the weights.
  log_total: Finite,
  // How many equally weighted items would be as informative.
  effective_samples: Finite,
  // One for each measurement, in the order that they were given.
  means: List<Mean>,
}

pub data Report {
  estimate: Estimate,
  // The same, with the heaviest items' log weights lowered to `log_cap`. It varies less from one
  // run to the next, but it's biased, and its errors don't include that bias.
  capped: Estimate,
  log_cap: Finite,
  // The items that were held aside, with the heaviest first.
  heaviest: List<Item>,
  // Their share of the total weight, from 0 to 1.
  heaviest_share: Finite,
}

// `held` is the heaviest items, of which there's at least one, and `rest` sums up all the others.
pub fn of(held: [Item], rest: Sums) -> Report {
  require every item in held { item.measurements.size == rest.columns.size }

  claim identical(result.heaviest, held)
  claim result.estimate.means.size == rest.columns.size
  claim result.capped.means.size == rest.columns.size
  claim is_cap(result.log_cap, held, rest.items)

  var all = sums_of(held, rest.columns.size, log_cap: F64.infinity())
  heaviest_share = weights.mix(all.weights, rest.weights).a.share.value()
  all.merge(rest)

  // The estimate rests on each item exactly once.
  prove every item: Item {
    all.items.count_of(item) == held.count_of(item) + rest.items.count_of(item)
  }

  log_cap = log_cap_of(held, rest)
  var capped = sums_of(held, rest.columns.size, log_cap)
  capped.merge(rest)

  Report {
    estimate: estimate_of(all),
    capped: estimate_of(capped),
    log_cap,
    heaviest: held,
    heaviest_share,
  }
}

// The caller chooses how many items are held, so these need batches as much as the rest do.
fn sums_of(held: [Item], width: Size, log_cap: F64) -> Sums {
  require every item in held { item.measurements.size == width }

  claim if log_cap == F64.infinity() {
    every item: Item { result.items.count_of(item) == held.count_of(item) }
  }

  var cascade = Cascade<Sums>.new(width)
  for at, item in reverse held {
    invariant if log_cap == F64.infinity() {
      every each: Item { cascade.count_of(each) == held[at..].count_of(each) }
    }

    cascade.add(min(item.log_weight, log_cap), item.measurements)
  }

  cascade.total()
}

fn log_cap_of(held: [Item], rest: Sums) -> F64 {
  claim is_cap(result, held, rest.items)

  if rest.weights.is_empty() { held[held.size - 1].log_weight } else { rest.weights.log_largest }
}

fn estimate_of(group: Sums) -> Estimate {
  Estimate {
    log_total: group.weights.log_total(),
    effective_samples: group.weights.effective_samples(),
    means: group.columns.map(column => Mean {
      value: column.mean_by_weight(),
      error: column.error(group.weights),
      effective_samples: column.effective_samples(group.weights),
    }),
  }
}
