// Compares the package with the textbook formulas, worked out from a list of all the items.

import ./helpers/accumulators { accumulate }
import ./helpers/samples { Run }
import ./helpers/textbook { expect_same, plain_estimate }

test "merged pieces give the textbook estimate" (run: Run, seed: u32) {
  samples = run.samples()
  accumulator = accumulate(samples, seed, run.few)
  expect accumulator.count == samples.size
  expect_same(accumulator.assess().ignoring_warnings().estimate, plain_estimate(samples))
}
