// The heaviest few of the items that have been offered.

// The package promises never to overflow, so this is tested on each number that it reports.
pub type Finite = F64 where it.is_finite()

pub type Few = Int where it >= 1

pub data Item { log_weight: Finite, measurements: List<F64> }

// The items are in order, with the heaviest first.
pub type Heaviest { pub readonly few: Few, pub readonly items: List<Item> }

pub fn Heaviest.new(few: Few) -> Heaviest { Heaviest { few, items: [] } }

// Whether `offer` would keep this item. Most items aren't kept, and this spares them a copy.
pub fn Heaviest.would_keep(self, log_weight: Finite, measurements: [F64]) -> Bool {
  @items.size < @few or outranks(log_weight, measurements, @items[@items.size - 1])
}

// Puts the item in its place, and returns the lightest if there's now one too many.
pub fn Heaviest.offer(edit self, take item: Item) -> Item? {
  var at = @items.size
  while at > 0 and outranks(item.log_weight, item.measurements, @items[at - 1]) { at -= 1 }
  @items.insert(at, item)

  if @items.size > @few { @items.pop() } else { none }
}

// Measurements break a tie, so that what's kept doesn't depend on the order of adds and merges.
fn outranks(log_weight: Finite, measurements: [F64], other: Item) -> Bool {
  if log_weight != other.log_weight { return log_weight > other.log_weight }
  measurements > other.measurements[..]
}
