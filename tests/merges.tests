// Merges between accumulators that hold different numbers aside.

import logweights { Accumulator, Mean, Report }
import ./expectations { reads }

// An item's log weight and its one measurement.
type Pair = (F64, F64)

const three_items: List<Pair> = [(0.0, 1.0), (-1.0, 2.0), (-2.0, 3.0)]

fn holding(few: Int, pairs: [Pair]) -> Accumulator {
  var accumulator = Accumulator.new(1, few)
  for (log_weight, measurement) in pairs { accumulator.add(log_weight, [measurement]) }
  accumulator
}

fn report_of(accumulator: Accumulator) -> Report { accumulator.assess().ignoring_warnings() }

fn heaviest_of(accumulator: Accumulator) -> List<Pair> {
  report_of(accumulator).heaviest.map(item => (item.log_weight, item.measurements[0]))
}

fn expect_mean(mean: Mean, value: Str, error: Str) {
  expect reads(mean.value, value) and reads(mean.error, error)
}

// Whether the report is flagged, then the weight's expectation, and then the measurement's.
fn flags_of(accumulator: Accumulator) -> List<Bool> {
  found = accumulator.expectations()
  [
    accumulator.assess() is :dominated(_, _),
    found.weight is :dominated(_, _),
    found.measurements[0] is :dominated(_, _),
  ]
}

test "a run that holds more aside is merged, and the receiver keeps its own number" {
  var all = holding(2, three_items)
  other = holding(4, [(1.0, 4.0), (-0.5, 5.0), (-3.0, 6.0), (-4.0, 7.0), (-5.0, 8.0)])
  all.merge(other)

  report = report_of(all)
  expect all.count == 8 and heaviest_of(all) == [(1.0, 4.0), (0.0, 1.0)]
  expect reads(report.heaviest_share, "0.758389") and report.log_cap == -0.5
  expect reads(report.estimate.log_total, "1.589820") and reads(report.capped.log_total, "0.874488")
  expect_mean(report.estimate.means[0], "3.371166", "0.638497")
  expect_mean(report.capped.means[0], "3.206438", "0.772326")

  expect other.count == 5
  expect heaviest_of(other) == [(1.0, 4.0), (-0.5, 5.0), (-3.0, 6.0), (-4.0, 7.0)]
}

test "a flagged run is balanced in a new accumulator that holds fewer aside" {
  other = holding(30, List.filled_by(100, i => (700.0, F64(i + 1))))
  expect flags_of(other) == [true, true, true]

  var all = Accumulator.new(1, few: 10)
  all.merge(other)
  expect flags_of(all) == [false, false, false]

  report = report_of(all)
  expect heaviest_of(all) == List.filled_by(10, i => (700.0, F64(100 - i)))
  expect report.heaviest_share.is_near(0.1, 1e-15)
  expect reads(report.estimate.log_total, "704.605170")
  expect_mean(report.estimate.means[0], "50.500000", "2.886607")
}
