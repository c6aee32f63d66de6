// The heaviest few of the items that have been offered.

import ./basics { Few, Finite, Item, is_finite }

pub type Heaviest { pub readonly few: Few, pub readonly items: List<Item> }
  claim @items.size <= @few and is_heaviest_first(@items)
  claim every item in @items { is_finite(item) }

pub fn Heaviest.new(few: Few) -> Heaviest { Heaviest { few, items: [] } }

// Whether `offer` would keep this item, after it's been given `behind` others that rank as high.
pub fn Heaviest.would_keep(self, item: Item, behind: Size) -> Bool {
  claim if is_finite(item) { result == (count_at_least(@items, item) + behind < @few) }

  places = @few - behind
  if places <= 0 { return false }
  @items.size < places or outranks(item.log_weight, item.measurements, @items[places - 1])
}

// Puts the item in its place, and returns the lightest if there's now one too many.
pub fn Heaviest.offer(edit self, take item: Item) -> Item? {
  require item.measurements.all(x => x.is_finite())

  claim @few == old @few
  claim every bar: Item {
    count_at_least(@items, bar)
      == min(@few, count_at_least(old @items, bar) + Int(ranks_at_least(old item, bar)))
  }

  claim every bar: Item {
    is_at_least(result, bar)
      == (count_at_least(old @items, bar) == @few and ranks_at_least(old item, bar))
  }

  // No item is lost or made up.
  claim every each: Item {
    @items.count_of(each) + Int(identical(result, some(each)))
      == (old @items).count_of(each) + Int(identical(old item, each))
  }

  var at = @items.size
  while at > 0 and outranks(item.log_weight, item.measurements, @items[at - 1]) {
    invariant every i in at..@items.size { ranks_at_least(item, @items[i]) }

    at -= 1
  }

  @items.insert(at, item)

  if @items.size > @few { @items.pop() } else { none }
}

// Whether this item outranks the best one so far, or there isn't one yet.
pub fn beats(log_weight: Finite, measurements: [F64], best: Item?) -> Bool {
  if best is some(item) { outranks(log_weight, measurements, item) } else { true }
}

// Measurements break a tie, so that what's kept doesn't depend on the order of adds and merges.
fn outranks(log_weight: Finite, measurements: [F64], other: Item) -> Bool {
  spec item = Item { log_weight, measurements }

  claim if is_finite(item) and is_finite(other) {
    if result { ranks_at_least(item, other) } else { ranks_at_least(other, item) }
  }

  claim if result and is_finite(item) and is_finite(other) { not ranks_at_least(other, item) }

  if log_weight != other.log_weight { return log_weight > other.log_weight }
  measurements > other.measurements[..]
}

// Whether `held` is the heaviest `few` of `all`. It's drawn from them, and wherever a bar is set,
// it has all of the items that rank at least that high, or else `few` of them. A bar with no
// measurements goes by weight alone, and one with measurements can also split a tie.
pub spec fn are_heaviest(held: [Item], few: Int, all: [Item]) -> Bool {
  (every item: Item { held.count_of(item) <= all.count_of(item) }) and every bar: Item {
    count_at_least(held, bar) == min(few, count_at_least(all, bar))
  }
}

pub spec fn is_heaviest_first(items: [Item]) -> Bool {
  every j in 0..items.size {
    every i in 0..j { ranks_at_least(items[i], items[j]) }
  }
}

// Whether `runner_up` comes next after the heaviest `few` of `all`. It's none if no item is left.
pub spec fn is_runner_up(runner_up: Item?, few: Int, all: [Item]) -> Bool {
  (if runner_up is some(item) { is_finite(item) } else { true }) and every bar: Item {
    is_at_least(runner_up, bar) == (count_at_least(all, bar) > few)
  }
}

// Whether the heaviest `few` of `all` can be picked from this `part` of them.
pub spec fn include_heaviest(part: [Item], few: Int, all: [Item]) -> Bool {
  every bar: Item {
    count_at_least(part, bar) >= min(few, count_at_least(all, bar))
  }
}

// How many of the items rank at least as high as `bar`.
pub spec fn count_at_least(items: [Item], bar: Item) -> Int {
  items.count(item => ranks_at_least(item, bar))
}

// Whether there's an item, and it ranks at least as high as `bar`.
pub spec fn is_at_least(item: Item?, bar: Item) -> Bool {
  item is some(found) and ranks_at_least(found, bar)
}

// Whether `a` is heavier than `b`, or weighs the same and doesn't lose the tie.
pub spec fn ranks_at_least(a: Item, b: Item) -> Bool {
  a.log_weight > b.log_weight
    or (a.log_weight == b.log_weight and measures_at_least(a.measurements, b.measurements))
}

// The first measurement that differs decides.
spec fn measures_at_least(a: [F64], b: [F64]) -> Bool {
  if a.size == 0 or b.size == 0 { return b.size == 0 }
  if a[0] == b[0] { measures_at_least(a[1..], b[1..]) } else { a[0] > b[0] }
}

// If two runs' held items are enough to keep out the second's runner-up, they keep out all that's
// behind it too.
pub proof fn runner_up_decides(
  a: [Item],
  few: Few,
  all_a: [Item],
  b: Heaviest,
  runner_up: Item?,
  all_b: [Item],
) {
  require are_heaviest(a, few, all_a), are_heaviest(b.items, b.few, all_b)
  require is_runner_up(runner_up, b.few, all_b)

  spec is_kept_out = if runner_up is some(item) {
    count_at_least(a, item) + b.items.size >= few
  } else {
    true
  }

  claim include_heaviest(a + b.items, few, all_a + all_b) == is_kept_out
  claim runner_up is none or b.items.size == b.few
  claim if is_kept_out {
    every bar: Item {
      if is_at_least(runner_up, bar) { count_at_least(a, bar) + b.few >= few }
    }
  }

  if runner_up is some(item) { ranks_with_itself(item.measurements) }
}

proof fn ranks_with_itself(a: [F64]) {
  require every x in a { x.is_finite() }
  claim measures_at_least(a, a)

  if a.size > 0 { ranks_with_itself(a[1..]) }
}

proof fn ranks_chain(a: Item, b: Item, c: Item) {
  about ranks_at_least(a, b), ranks_at_least(b, c)
  claim if ranks_at_least(a, b) and ranks_at_least(b, c) { ranks_at_least(a, c) }

  measures_chain(a.measurements, b.measurements, c.measurements)
}

proof fn measures_chain(a: [F64], b: [F64], c: [F64]) {
  claim if measures_at_least(a, b) and measures_at_least(b, c) { measures_at_least(a, c) }

  if a.size > 0 and b.size > 0 and c.size > 0 { measures_chain(a[1..], b[1..], c[1..]) }
}
