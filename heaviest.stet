// The heaviest few of the items that have been offered.

import ./basics { Few, Finite, Item, is_finite }

pub type Heaviest { pub readonly few: Few, pub readonly items: List<Item> }
  claim @items.size <= @few and is_heaviest_first(@items)
  claim is_ranked(@items) and every item in @items { is_finite(item) }

pub fn Heaviest.new(few: Few) -> Heaviest { Heaviest { few, items: [] } }

// Whether `offer` would keep this item, after it's been given `behind` others that rank as high.
pub fn Heaviest.would_keep(self, item: Item, behind: Size) -> Bool {
  claim if is_finite(item) { result == (ranking(@items, item) + behind < @few) }

  places = @few - behind
  if places <= 0 { return false }
  @items.size < places or outranks(item.log_weight, item.measurements, @items[places - 1])
}

// Puts the item in its place, and returns the lightest if there's now one too many.
pub fn Heaviest.offer(edit self, take item: Item) -> Item? {
  require item.measurements.all(x => x.is_finite())

  claim @few == old @few
  claim every floor: F64 {
    reaching(@items, floor)
      == min(@few, reaching(old @items, floor) + Int((old item).log_weight >= floor))
  }

  claim every bar: Item {
    ranking(@items, bar) == min(@few, ranking(old @items, bar) + Int(ranks_at_least(old item, bar)))
  }

  claim every bar: Item {
    reaches(result, bar) == (ranking(old @items, bar) == @few and ranks_at_least(old item, bar))
  }

  // No item is lost or made up.
  claim every each: Item {
    @items.count_of(each) + Int(identical(result, some(each)))
      == (old @items).count_of(each) + Int(identical(old item, each))
  }

  var at = @items.size
  while at > 0 and outranks(item.log_weight, item.measurements, @items[at - 1]) {
    invariant every i in at..@items.size { ranks_at_least(item, @items[i]) }

    at -= 1
  }

  @items.insert(at, item)

  if @items.size > @few { @items.pop() } else { none }
}

// Whether this item outranks the best one so far, or there isn't one yet.
pub fn beats(log_weight: Finite, measurements: [F64], best: Item?) -> Bool {
  if best is some(item) { outranks(log_weight, measurements, item) } else { true }
}

// Measurements break a tie, so that what's kept doesn't depend on the order of adds and merges.
fn outranks(log_weight: Finite, measurements: [F64], other: Item) -> Bool {
  spec item = Item { log_weight, measurements }

  claim if is_finite(item) and is_finite(other) {
    if result { ranks_at_least(item, other) } else { ranks_at_least(other, item) }
  }

  claim if result and is_finite(item) and is_finite(other) { not ranks_at_least(other, item) }

  if log_weight != other.log_weight { return log_weight > other.log_weight }
  measurements > other.measurements[..]
}

pub spec fn is_heaviest_first(items: [Item]) -> Bool {
  every j in 0..items.size {
    every i in 0..j { items[i].log_weight >= items[j].log_weight }
  }
}

// How many of the items have a log weight of at least `floor`.
pub spec fn reaching(items: [Item], floor: F64) -> Int {
  items.count(item => item.log_weight >= floor)
}

// Whether `held` is the heaviest `few` of `all`. It's drawn from them, and wherever a line is
// drawn, it has all the items above that line, or else `few` of them.
pub spec fn are_heaviest(held: [Item], few: Int, all: [Item]) -> Bool {
  (every item: Item { held.count_of(item) <= all.count_of(item) })
    and every floor: F64 { reaching(held, floor) == min(few, reaching(all, floor)) }
}

// Whether `a` is heavier than `b`, or weighs the same and doesn't lose the tie.
pub spec fn ranks_at_least(a: Item, b: Item) -> Bool {
  a.log_weight > b.log_weight
    or (a.log_weight == b.log_weight and measures_at_least(a.measurements, b.measurements))
}

// The first measurement that differs decides.
spec fn measures_at_least(a: [F64], b: [F64]) -> Bool {
  if a.size == 0 or b.size == 0 { return b.size == 0 }
  if a[0] == b[0] { measures_at_least(a[1..], b[1..]) } else { a[0] > b[0] }
}

pub spec fn is_ranked(items: [Item]) -> Bool {
  every j in 0..items.size {
    every i in 0..j { ranks_at_least(items[i], items[j]) }
  }
}

// How many of the items rank at least as high as `bar`.
pub spec fn ranking(items: [Item], bar: Item) -> Int {
  items.count(item => ranks_at_least(item, bar))
}

// Like `are_heaviest`, but the line can also be drawn between items that weigh the same.
pub spec fn win_ties(held: [Item], few: Int, all: [Item]) -> Bool {
  every bar: Item { ranking(held, bar) == min(few, ranking(all, bar)) }
}

// Whether `runner_up` comes next after the heaviest `few` of `all`. It's none if no item is left.
pub spec fn is_runner_up(runner_up: Item?, few: Int, all: [Item]) -> Bool {
  (if runner_up is some(item) { is_finite(item) } else { true })
    and every bar: Item { reaches(runner_up, bar) == (ranking(all, bar) > few) }
}

pub spec fn reaches(item: Item?, bar: Item) -> Bool {
  item is some(found) and ranks_at_least(found, bar)
}

// Whether the heaviest `few` of `all` can be picked from this `part` of them.
pub spec fn include_heaviest(part: [Item], few: Int, all: [Item]) -> Bool {
  every bar: Item { ranking(part, bar) >= min(few, ranking(all, bar)) }
}

// A floor is a bar that has no measurements.
proof fn floor_is_bar(items: [Item], floor: F64) {
  claim if floor <= F64.max_value() {
    reaching(items, floor)
      == ranking(items, Item { log_weight: max(floor, F64.min_value()), measurements: [] })
  } else {
    reaching(items, floor) == 0
  }

  if items.size > 0 { floor_is_bar(items[..items.size - 1], floor) }
}

pub proof fn ties_settle_weights(held: [Item], few: Few, all: [Item]) {
  require win_ties(held, few, all)

  claim every floor: F64 { reaching(held, floor) == min(few, reaching(all, floor)) } by {
    // Both sides then count the items that reach the same bar.
    floor_is_bar(held, floor)
    floor_is_bar(all, floor)
  }
}

// If two runs' held items are enough to keep out the second's runner-up, they keep out all that's
// behind it too.
pub proof fn runner_up_decides(
  a: [Item],
  few: Few,
  all_a: [Item],
  b: Heaviest,
  runner_up: Item?,
  all_b: [Item],
) {
  require win_ties(a, few, all_a), win_ties(b.items, b.few, all_b)
  require is_runner_up(runner_up, b.few, all_b)

  spec is_kept_out = if runner_up is some(item) {
    ranking(a, item) + b.items.size >= few
  } else {
    true
  }

  claim include_heaviest(a + b.items, few, all_a + all_b) == is_kept_out
  claim runner_up is none or b.items.size == b.few
  claim if is_kept_out {
    every bar: Item {
      if reaches(runner_up, bar) { ranking(a, bar) + b.few >= few }
    }
  }

  if runner_up is some(item) { ranks_with_itself(item.measurements) }
}

proof fn ranks_with_itself(a: [F64]) {
  require every x in a { x.is_finite() }
  claim measures_at_least(a, a)

  if a.size > 0 { ranks_with_itself(a[1..]) }
}

proof fn ranks_chain(a: Item, b: Item, c: Item) {
  about ranks_at_least(a, b), ranks_at_least(b, c)
  claim if ranks_at_least(a, b) and ranks_at_least(b, c) { ranks_at_least(a, c) }

  measures_chain(a.measurements, b.measurements, c.measurements)
}

proof fn measures_chain(a: [F64], b: [F64], c: [F64]) {
  claim if measures_at_least(a, b) and measures_at_least(b, c) { measures_at_least(a, c) }

  if a.size > 0 and b.size > 0 and c.size > 0 { measures_chain(a[1..], b[1..], c[1..]) }
}
