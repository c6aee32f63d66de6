// An accumulator's merge nearly always adds a displaced item too, and that would hide a fault in
// how a cascade's own merge fills its batches. So these runs have only merges.

import ./sums { Sums }

const long_run = 200_000

// Late in this run, one more item moves the mean by less than the gap between floats.
fn drifting(i: Int) -> Cascade<Sums> {
  var cascade = Cascade<Sums>.new(1)
  cascade.add(0.0, [if i < long_run / 2 { 1e12 } else { 1e12 + 1.0 }])
  cascade
}

fn expect_drifted(cascade: Cascade<Sums>) {
  total = cascade.total()
  expect total.weights.sum == F64(long_run)
  expect total.columns[0].mean_by_weight().is_near(1e12 + 0.5, 0.01)

  // That's as many as adding the items would take, so memory grows just as slowly.
  expect cascade.batches.size == 3
}

test "a mean keeps moving when many small runs are merged into a large one" {
  var all = Cascade<Sums>.new(1)
  for i in 0..long_run { all.merge(drifting(i)) }
  expect_drifted(all)
}

test "a mean keeps moving when a large run is merged into many small ones in turn" {
  var all = Cascade<Sums>.new(1)
  for i in 0..long_run {
    earlier = replace(edit all, drifting(i))
    all.merge(earlier)
  }

  expect_drifted(all)
}
