// What the claims say of a report's cap. None of this runs, and report.stet works the cap out.

import ./basics { Item }

// The cap is the heaviest weight that isn't held. If every item is held, it's the lightest of them.
pub spec fn is_cap(log_cap: F64, held: [Item], others: [Item]) -> Bool {
  if others.size == 0 {
    return held.last() is some(lightest) and log_cap == lightest.log_weight
  }

  (any item in others { item.log_weight == log_cap })
    and every item in others { item.log_weight <= log_cap }
}

// The same rule, given all of the items in place of just those that aren't held.
pub spec fn is_cap_among(all: [Item], held: [Item], log_cap: F64) -> Bool {
  opaque

  if every item: Item { not is_left_out(item, all, held) } {
    held.last() is some(lightest) and log_cap == lightest.log_weight
  } else {
    (any item: Item { is_left_out(item, all, held) and item.log_weight == log_cap })
      and every item: Item {
        not is_left_out(item, all, held) or item.log_weight <= log_cap
      }
  }
}

spec fn is_left_out(item: Item, all: [Item], held: [Item]) -> Bool {
  held.count_of(item) < all.count_of(item)
}

pub proof fn cap_of_split(all: [Item], held: [Item], others: [Item], log_cap: F64) {
  require every item: Item {
    held.count_of(item) + others.count_of(item) == all.count_of(item)
  }

  require is_cap(log_cap, held, others)

  claim is_cap_among(all, held, log_cap)
}
