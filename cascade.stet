// Sums for a run of any length.
//
// Late in a long run, one item's effect on a total or a mean is small enough to be rounded away. So
// items are summed in batches, those in batches of batches, and so on. Rounding errors then grow
// with the logarithm of the number of items.

import ./basics { Finite, Item }

const batch_size = 128

// What a cascade keeps for each batch of items.
pub trait Summary: Owned + Copy {
  // An empty group, for items that have `width` measurements.
  new(width: Size) -> Self
  width(self) -> Size

  // The items that have been summed.
  spec summed(self) -> [Item]

  // The measurements have to be finite.
  add(edit self, log_weight: Finite, measurements: [F64]) { require measurements.size == @width() }
  merge(edit self, other: Self) { require other.width() == @width() }
}

// A batch that's being filled, and the number of items or smaller batches that it has had.
type Batch<S: Summary> { sums: S, parts: Int = 0 }

// Items go into the first batch. When a batch is full, it's emptied into the next.
pub type Cascade<S: Summary> { pub readonly width: Size, batches: List<Batch<S>> }
  claim @batches.size > 0 and every batch in @batches { batch.sums.width() == @width }
  // No batch is left full, which is what keeps rounding errors small.
  claim every batch in @batches { 0 <= batch.parts < batch_size }

// How many times this item has been summed, in all of the batches.
pub spec fn Cascade.count_of(self, item: Item) -> Int { count_in(@batches, item) }

spec fn count_in<S: Summary>(batches: [Batch<S>], item: Item) -> Int {
  batches.sum(batch => batch.sums.summed().count_of(item))
}

pub fn Cascade.new(width: Size) -> Cascade<S> {
  claim every item: Item { result.count_of(item) == 0 }

  Cascade { width, batches: [Batch { sums: S.new(width) }] }
}

// The measurements have to be finite.
pub fn Cascade.add(edit self, log_weight: Finite, measurements: [F64]) {
  require measurements.size == @width

  claim every item: Item {
    @count_of(item)
      == (old self).count_of(item) + Int(identical(item, Item { log_weight, measurements }))
  }

  @batches[0].sums.add(log_weight, measurements)
  @batches[0].parts += 1
  if @batches[0].parts >= batch_size { carry(edit @batches, @width) }
}

// Each batch joins the one of its own level. If a large run went into the first batch as one part,
// the small parts beside it would be rounded away, and that would add up over many merges.
pub fn Cascade.merge(edit self, other: Cascade<S>) {
  require other.width == @width

  claim every item: Item {
    @count_of(item) == (old self).count_of(item) + other.count_of(item)
  }

  for level, batch in other.batches {
    invariant every i, each in @batches {
      each.sums.width() == @width
        and 0 <= each.parts < if i < level { 2 * batch_size } else { batch_size }
    }

    if level == @batches.size {
      @batches.push(batch)
    } else {
      @batches[level].sums.merge(batch.sums)
      @batches[level].parts += batch.parts
    }
  }

  carry(edit @batches, @width)
}

pub fn Cascade.total(self) -> S {
  claim result.width() == @width
  claim every item: Item { result.summed().count_of(item) == @count_of(item) }

  var total = S.new(@width)
  for level, batch in @batches {
    invariant every item: Item {
      total.summed().count_of(item) == count_in(@batches[..level], item)
    }

    total.merge(batch.sums)
  }

  total
}

// Empties each full batch into the next.
fn carry<S: Summary>(edit batches: List<Batch<S>>, width: Size) {
  require every batch in batches {
    batch.sums.width() == width and 0 <= batch.parts < 2 * batch_size
  }

  claim never panics
  claim batches.size >= old batches.size
  claim every batch in batches {
    batch.sums.width() == width and 0 <= batch.parts < batch_size
  }

  claim every item: Item { count_in(batches, item) == count_in(old batches, item) }

  for level in 0..batches.size {
    invariant batches.size == old batches.size
      or (level == old batches.size and batches.size == level + 1)
    invariant every i, batch in batches {
      batch.sums.width() == width
        and 0 <= batch.parts <= 2 * batch_size - Int(i != level)
        and (level <= i < old batches.size or batch.parts < batch_size)
    }

    if batches[level].parts < batch_size { continue }

    full = replace(edit batches[level], Batch { sums: S.new(width) })
    if level + 1 == batches.size {
      batches.push(Batch { sums: full.sums, parts: 1 })
    } else {
      batches[level + 1].sums.merge(full.sums)
      batches[level + 1].parts += 1
    }
  }
}
