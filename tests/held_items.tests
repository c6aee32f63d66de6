// Which items are held aside as the heaviest, and the estimate that caps their weights.

import logweights { Accumulator }
import ./helpers/accumulators { accumulate, with_items, zero_weight }
import ./helpers/answers { held_in, is_close, reads }
import ./helpers/samples { Run, SmallFew, tied_samples }
import ./helpers/textbook { capped_at, expect_same, plain_estimate, ranked, share_of_first }

// ---- The heaviest items

test "the heaviest items are reported in order, with their share of the weight" {
  report = with_items([1.0, 4.0, 2.0, 3.0].map(weight => (weight.ln(), weight)), few: 2)
    .assess()
    .ignoring_warnings()
  expect report.heaviest.map(item => item.measurements[0]) == [4.0, 3.0]
  expect is_close(report.heaviest_share, 0.7)
}

test "of items that weigh the same, those with the larger measurements are held" {
  var accumulator = with_items([(0.0, 2.0), (0.0, 5.0), (0.0, 1.0)], few: 2)
  accumulator.merge(with_items([(0.0, 3.0), (-1.0, 9.0)], few: 2))
  expect accumulator.assess().ignoring_warnings().heaviest.map(item => item.measurements[0])
    == [5.0, 3.0]
}

test "a later measurement breaks a tie only if the earlier ones are equal" {
  rows = [[1.0, 2.0, 3.0], [1.0, 2.0, 4.0], [1.0, 1.0, 9.0], [0.0, 9.0, 9.0]]
  first = each(0..4)
  var accumulator = Accumulator.new(3, few: 1)
  for i in 0..4 { accumulator.add(0.0, rows[(first + i) % 4]) }
  expect accumulator.assess().ignoring_warnings().heaviest[0].measurements == [1.0, 2.0, 4.0]
}

test "merged pieces hold exactly the heaviest items" (run: Run, seed: u32) {
  samples = ranked(run.samples())
  report = accumulate(run.samples(), seed, run.few).assess().ignoring_warnings()
  expect held_in(report) == samples.first_items(run.few)

  expect report.heaviest_share.is_near(share_of_first(run.few, samples), 1e-13)
}

test "ties are broken by each measurement in turn, however the items are merged" (
  seed: u32,
  size: u8,
  few: SmallFew,
) {
  samples = tied_samples(seed, 1 + Int(size))
  report = accumulate(samples, seed, few).assess().ignoring_warnings()
  expect held_in(report) == ranked(samples).first_items(few)
  expect_same(report.estimate, plain_estimate(samples))
}

// ---- The cap

test "capping brings back the items that a very heavy one had drowned out" {
  report =
    with_items([(0.0, 1.0), (1e300, 90.0), (F64(2).ln(), 2.0)], few: 1).assess().ignoring_warnings()
  expect report.estimate.means[0].value == 90.0

  expect report.log_cap == F64(2).ln()
  expect is_close(report.capped.log_total, F64(1 + 2 + 2).ln())
  expect is_close(report.capped.means[0].value, (1.0 + 2.0 * 90.0 + 2.0 * 2.0) / 5.0)
}

test "if every item is held, the capped mean is the unweighted one" {
  report = with_items([(-7.0, 1.0), (900.0, 5.0)]).assess().ignoring_warnings()
  expect report.log_cap == -7.0 and report.capped.means[0].value == 3.0
}

test "a finite stand-in for a weight of zero can become the cap" {
  is_stand_in = each(false, true)
  miss = (if is_stand_in { -1e300 } else { zero_weight }, 0.0)
  all = with_items(List.filled_by(5, i => (-F64(i), 1.0)) + List.filled(995, miss), few: 10)

  :dominated(report, _) = all.assess() else panic("five items are too few")
  expect report.estimate.means[0].value == 1.0 and reads(report.estimate.log_total, "0.451914")
  if is_stand_in {
    expect report.log_cap == -1e300 and report.capped.log_total == -1e300
    expect reads(report.capped.means[0].value, "0.005000")
  } else {
    expect report.log_cap == -4.0 and reads(report.capped.log_total, "-2.390562")
    expect report.capped.means[0].value == 1.0
  }
}

test "the capped estimate is the textbook one for the capped weights" (run: Run, seed: u32) {
  samples = ranked(run.samples())
  log_cap = samples[min(run.few, samples.size - 1)].log_weight

  report = accumulate(run.samples(), seed, run.few).assess().ignoring_warnings()
  expect report.log_cap == log_cap
  expect_same(report.capped, plain_estimate(capped_at(log_cap, samples)))
}
