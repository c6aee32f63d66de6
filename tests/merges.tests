// Merges between accumulators that hold different numbers aside.

import logweights { Accumulator }
import random
import ./helpers/accumulators { Pair, with_items, zero_weight }
import ./helpers/answers { expect_mean, flagged, heaviest_of, held_in, log_of, reads, report_of }
import ./helpers/samples { Run, Sample, tied_samples, width }
import ./helpers/textbook {
  capped_at, enough_for, expect_same, plain_estimate, ranked, share_of_first,
}
import ./helpers/textbook_expectations { expect_textbook_expectations }

// ---- Merges whose answers are known

const three_items: List<Pair> = [(0.0, 1.0), (-1.0, 2.0), (-2.0, 3.0)]

test "a run that holds more aside is merged, and the receiver keeps its own number" {
  var all = with_items(three_items, few: 2)
  other = with_items([(1.0, 4.0), (-0.5, 5.0), (-3.0, 6.0), (-4.0, 7.0), (-5.0, 8.0)], few: 4)
  all.merge(other)

  report = report_of(all)
  expect all.count == 8 and heaviest_of(all) == [(1.0, 4.0), (0.0, 1.0)]
  expect reads(report.heaviest_share, "0.758389") and report.log_cap == -0.5
  expect reads(report.estimate.log_total, "1.589820") and reads(report.capped.log_total, "0.874488")
  expect_mean(report.estimate.means[0], "3.371166", "0.638497")
  expect_mean(report.capped.means[0], "3.206438", "0.772326")

  expect other.count == 5
  expect heaviest_of(other) == [(1.0, 4.0), (-0.5, 5.0), (-3.0, 6.0), (-4.0, 7.0)]
}

test "a run that holds fewer aside is merged, with its items of zero weight" {
  var all = with_items(three_items, few: 4)
  all.merge(with_items([(1.0, 4.0), (-3.0, 6.0)] + List.filled(3, (zero_weight, 9.0)), few: 2))

  report = report_of(all)
  expect all.count == 8 and heaviest_of(all) == [(1.0, 4.0), (0.0, 1.0), (-1.0, 2.0), (-2.0, 3.0)]
  expect report.log_cap == -3.0 and reads(report.estimate.log_total, "1.451914")
  expect reads(report.capped.means[0].value, "3.200000")
  expect reads(log_of(flagged(all.expectations().measurements[0]).value), "0.509346")
}

test "a run that holds fewer aside is merged if the items that it summed are light" {
  var all = with_items([(-5000.0, 1.0), (-5001.0, 2.0), (-5002.0, 3.0), (-5003.0, 4.0)], few: 3)
  all.merge(with_items([(-4999.0, 5.0), (-5006.0, 6.0), (-5007.0, 7.0)], few: 1))

  report = report_of(all)
  expect all.count == 7 and heaviest_of(all) == [(-4999.0, 5.0), (-5000.0, 1.0), (-5001.0, 2.0)]
  expect report.log_cap == -5002.0 and reads(report.estimate.log_total, "-4998.547292")
  expect reads(report.estimate.means[0].value, "3.73212")
  expect reads(report.capped.means[0].value, "2.874748")
}

fn expect_same_answers(after: Accumulator, before: Accumulator) {
  expect after.count == before.count and after.assess() == before.assess()
  expect after.expectations() == before.expectations()
}

test "a new accumulator adds nothing, whatever it holds aside, but its width has to match" {
  few = each(1, 50)
  var all = with_items(three_items, few: 2)
  all.merge(Accumulator.new(1, few))
  expect_same_answers(all, with_items(three_items, few: 2))

  expect all.merge(Accumulator.new(2, few)) fails :wrong_width(1)
  expect_same_answers(all, with_items(three_items, few: 2))
}

// The receiver holds three aside, and the other run one. This is none if the merge is refused.
fn heaviest_after_merge(own: [Pair], others: [Pair]) -> List<Pair>? {
  var all = with_items(own, few: 3)
  all.merge(with_items(others, few: 1)) catch :wrong_few(3) { return none }
  heaviest_of(all)
}

test "a merge is refused if an item that was summed belongs among the heaviest" {
  expect heaviest_after_merge(three_items, [(5.0, 0.0), (4.0, 0.0)]) is none
  expect heaviest_after_merge(three_items, [(5.0, 0.0), (-0.5, 0.0)]) is none
  expect heaviest_after_merge(three_items, [(5.0, 0.0), (-1.5, 0.0)])
    == [(5.0, 0.0), (0.0, 1.0), (-1.0, 2.0)]
}

test "a merge is refused if an item that was summed would fill an empty place, however light" {
  others: List<Pair> = [(5.0, 0.0), (F64.min_value(), 0.0)]
  expect heaviest_after_merge(three_items[..each(0, 1)], others) is none
  expect heaviest_after_merge(three_items[..2], others) == [(5.0, 0.0), (0.0, 1.0), (-1.0, 2.0)]
}

test "a summed item that ties with the last place is refused only if it wins the tie" {
  expect heaviest_after_merge(three_items, [(5.0, 0.0), (-1.0, 0.0), (-1.0, 2.5)]) is none
  expect heaviest_after_merge(three_items, [(5.0, 0.0), (-1.0, 0.0), (-1.0, each(1.5, 2.0))])
    == [(5.0, 0.0), (0.0, 1.0), (-1.0, 2.0)]
}

test "an item that one merge has summed can't be held aside after a later merge" {
  var middle = Accumulator.new(1, few: 1)
  middle.merge(with_items(three_items, few: each(1, 3)))

  var larger = with_items([(-1.5, 0.0)], few: 2)
  expect larger.merge(middle) fails :wrong_few(2)
  expect_same_answers(larger, with_items([(-1.5, 0.0)], few: 2))

  larger.add(-0.5, [0.0])
  larger.merge(middle)
  expect heaviest_of(larger) == [(0.0, 1.0), (-0.5, 0.0)] and report_of(larger).log_cap == -1.0
}

test "the order of merges can decide a refusal, but not for the smallest number held aside" {
  (b, c) = (with_items([(0.0, 1.0), (-1.0, 2.0)], few: 1), with_items([(1.0, 3.0)], few: 1))
  var a = Accumulator.new(1, few: 2)
  expect a.merge(b) fails :wrong_few(2)
  expect a.count == 0
  expect a.assess() fails :no_weight

  a.merge(c)
  a.merge(b)
  expect a.count == 3 and heaviest_of(a) == [(1.0, 3.0), (0.0, 1.0)]

  var smallest = Accumulator.new(1, few: 1)
  for other in if each(false, true) { [b, c] } else { [c, b] } { smallest.merge(other) }
  expect smallest.count == 3 and heaviest_of(smallest) == [(1.0, 3.0)]
}

// ---- Generated merges, against the textbook formulas

// An accumulator, with the number that it was set up to hold and a list of all that it was given.
data Piece { accumulator: Accumulator, few: Int, samples: List<Sample> = [] }

fn Piece.new(few: Int) -> Piece { Piece { accumulator: Accumulator.new(width, few), few } }

fn Piece.held(self) -> List<Sample> { ranked(@samples).first_items(@few) }

// The merge has to be accepted exactly when the two pieces hold the heaviest items between them.
fn Piece.merge(edit self, other: Piece) -> Bool {
  heaviest = ranked(@samples + other.samples).first_items(@few)
  if ranked(@held() + other.held()).first_items(@few) != heaviest {
    expect other.few < @few
    expect @accumulator.merge(other.accumulator) fails :wrong_few(_)
    return false
  }

  @accumulator.merge(other.accumulator)
  @samples += other.samples
  true
}

fn Piece.expect_textbook(self) {
  expect @accumulator.count == @samples.size
  if @samples.is_empty() { return }
  expect_textbook_expectations(@accumulator, @samples, @few)

  samples = ranked(@samples)
  if samples.is_empty() { return }
  verdict = @accumulator.assess()
  report = verdict.ignoring_warnings()
  expect held_in(report) == @held()
  expect report.heaviest_share.is_near(share_of_first(@few, samples), 1e-13)
  expect report.log_cap == samples[min(@few, samples.size - 1)].log_weight
  expect_same(report.estimate, plain_estimate(samples))
  expect_same(report.capped, plain_estimate(capped_at(report.log_cap, samples)))

  means = report.estimate.means + report.capped.means
  expect (verdict is :balanced(_))
    == (report.heaviest_share < 0.5
      and report.estimate.effective_samples >= enough_for(@few)
      and means.all(mean => mean.effective_samples >= enough_for(@few)))
}

// Deals the samples out to pieces that hold different numbers aside, and merges those at random.
// At the end, all that's left goes into the piece that holds the fewest.
fn expect_mixed_merges(samples: [Sample], seed: u32) {
  var rng = random.new(seed)
  var pieces = List.filled_by(2 + rng.below(4), _ => Piece.new(1 + rng.below(12)))
  for sample in samples {
    edit piece = pieces[rng.below(pieces.size)]
    piece.accumulator.add(sample.log_weight, sample.measurements)
    piece.samples.push(sample)
    if rng.chance(0.1) {
      from = rng.below(pieces.size)
      other = replace(edit pieces[from], Piece.new(1 + rng.below(12)))
      into = rng.below(pieces.size)
      if not pieces[into].merge(other) { pieces[from] = other }
      pieces[into].expect_textbook()
    }
  }

  pieces.sort_by(piece => piece.few)
  var all = pieces.remove(0)
  for piece in pieces { expect all.merge(piece) }
  expect all.accumulator.count == samples.size
  all.expect_textbook()
}

test "pieces that hold different numbers aside give the textbook answers" (run: Run, seed: u32) {
  expect_mixed_merges(run.samples(), seed)
}

test "pieces that hold different numbers aside break ties exactly" (seed: u32, size: u8) {
  expect_mixed_merges(tied_samples(seed, 1 + Int(size)), seed +% 1)
}
