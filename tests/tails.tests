// Compares the package with the textbook formulas on weights and measurements that span the whole
// range of floats.

import random
import ./helpers/samples { Sample, SmallFew, wide_samples }
import ./helpers/textbook_logs { expect_merged_estimates }

test "both estimates are the textbook ones, across the whole range of floats" (
  seed: u32,
  size: u8,
  few: SmallFew,
) {
  expect_merged_estimates(wide_samples(seed, 1 + Int(size)), seed, few)
}

test "terms can be too small to compare, though their sum isn't" {
  seed: u32 = 1799195453
  expect_merged_estimates(wide_samples(seed, 137), seed, few: 1)
}

// The heavy items agree on a number of any size, so the errors lie far below its last digit. In the
// first measurement, light items differ from it by about its size. In the second, they differ by
// any amount. In the third, all of the items differ in their last bits.
fn agreeing_samples(seed: u32, size: Size) -> List<Sample> {
  var rng = random.new(seed)
  agreed = (2.0 * rng.float() - 1.0).ldexp(rng.between(-900, 1020))
  bit = agreed.nextafter(0.0) - agreed
  heavy_share = rng.float()
  depth = 1400.0 * rng.float().powi(3)
  List.filled_by(size, _ => {
    nudged = agreed + bit * F64(rng.between(-3, 3))
    if rng.chance(heavy_share) {
      Sample { log_weight: -rng.float(), measurements: [agreed, agreed, nudged] }
    } else {
      stray = rng.normal().ldexp(rng.between(-1000, 1000))
      measurements: List<F64> = [agreed * rng.float(), stray, nudged]
      Sample { log_weight: -depth - rng.float(), measurements }
    }
  })
}

test "both errors are the textbook ones, however far below their means' last digits" (
  seed: u32,
  size: u8,
  few: SmallFew,
) {
  expect_merged_estimates(agreeing_samples(seed, 1 + Int(size)), seed, few)
}
