// The heaviest few of the items that have been offered.

// The package promises never to overflow, so this is tested on each number that it reports.
pub type Finite = F64 where it.is_finite()

pub type Few = Int where it >= 1

pub data Item { log_weight: Finite, measurements: List<F64> }

pub type Heaviest { pub readonly few: Few, pub readonly items: List<Item> }
  claim @items.size <= @few and is_heaviest_first(@items)

pub fn Heaviest.new(few: Few) -> Heaviest { Heaviest { few, items: [] } }

// Whether `offer` would keep this item. Most items aren't kept, and this spares them a copy.
pub fn Heaviest.would_keep(self, log_weight: Finite, measurements: [F64]) -> Bool {
  claim result or every floor: F64 {
    if log_weight >= floor { reaching(@items, floor) == @few }
  }

  @items.size < @few or outranks(log_weight, measurements, @items[@items.size - 1])
}

// Puts the item in its place, and returns the lightest if there's now one too many.
pub fn Heaviest.offer(edit self, take item: Item) -> Item? {
  claim @few == old @few
  claim every floor: F64 {
    reaching(@items, floor)
      == min(@few, reaching(old @items, floor) + Int((old item).log_weight >= floor))
  }

  // No item is lost or made up.
  claim every each: Item {
    @items.count_of(each) + Int(identical(result, some(each)))
      == (old @items).count_of(each) + Int(identical(old item, each))
  }

  var at = @items.size
  while at > 0 and outranks(item.log_weight, item.measurements, @items[at - 1]) { at -= 1 }
  @items.insert(at, item)

  if @items.size > @few { @items.pop() } else { none }
}

// Measurements break a tie, so that what's kept doesn't depend on the order of adds and merges.
fn outranks(log_weight: Finite, measurements: [F64], other: Item) -> Bool {
  if log_weight != other.log_weight { return log_weight > other.log_weight }
  measurements > other.measurements[..]
}

pub spec fn is_heaviest_first(items: [Item]) -> Bool {
  every j in 0..items.size {
    every i in 0..j { items[i].log_weight >= items[j].log_weight }
  }
}

// How many of the items have a log weight of at least `floor`.
pub spec fn reaching(items: [Item], floor: F64) -> Int {
  items.count(item => item.log_weight >= floor)
}

// Whether `held` is the heaviest `few` of `all`. It's drawn from them, and wherever a line is
// drawn, it has all the items above that line, or else `few` of them.
pub spec fn are_heaviest(held: [Item], few: Int, all: [Item]) -> Bool {
  (every item: Item { held.count_of(item) <= all.count_of(item) })
    and every floor: F64 { reaching(held, floor) == min(few, reaching(all, floor)) }
}
