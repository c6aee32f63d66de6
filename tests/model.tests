// Compares the package with the textbook formulas, worked out from a list of all the items.

import logweights { Accumulator, Estimate, Mean }
import random
import ./helpers/accumulators { accumulate }
import ./helpers/answers { held_in }
import ./helpers/samples { Run, Sample, SmallFew, tied_samples, width }
import ./helpers/textbook {
  capped_at, enough_for, expect_same, plain_estimate, ranked, share_of_first,
}
import ./helpers/textbook_expectations { expect_textbook_expectations }

test "merged pieces give the textbook estimate" (run: Run, seed: u32) {
  samples = run.samples()
  accumulator = accumulate(samples, seed, run.few)
  expect accumulator.count == samples.size
  expect_same(accumulator.assess().ignoring_warnings().estimate, plain_estimate(samples))
}

test "merged pieces hold exactly the heaviest items" (run: Run, seed: u32) {
  samples = ranked(run.samples())
  report = accumulate(run.samples(), seed, run.few).assess().ignoring_warnings()
  expect held_in(report) == samples.first_items(run.few)

  expect report.heaviest_share.is_near(share_of_first(run.few, samples), 1e-13)
}

test "ties are broken by each measurement in turn, however the items are merged" (
  seed: u32,
  size: u8,
  few: SmallFew,
) {
  samples = tied_samples(seed, 1 + Int(size))
  report = accumulate(samples, seed, few).assess().ignoring_warnings()
  expect held_in(report) == ranked(samples).first_items(few)
  expect_same(report.estimate, plain_estimate(samples))
}

test "the capped estimate is the textbook one for the capped weights" (run: Run, seed: u32) {
  samples = ranked(run.samples())
  log_cap = samples[min(run.few, samples.size - 1)].log_weight

  report = accumulate(run.samples(), seed, run.few).assess().ignoring_warnings()
  expect report.log_cap == log_cap
  expect_same(report.capped, plain_estimate(capped_at(log_cap, samples)))
}

// An accumulator, with the number that it was set up to hold and a list of all that it was given.
data Piece { accumulator: Accumulator, few: Int, samples: List<Sample> = [] }

fn Piece.new(few: Int) -> Piece { Piece { accumulator: Accumulator.new(width, few), few } }

fn Piece.held(self) -> List<Sample> { ranked(@samples).first_items(@few) }

// The merge has to be accepted exactly when the two pieces hold the heaviest items between them.
fn Piece.merge(edit self, other: Piece) -> Bool {
  heaviest = ranked(@samples + other.samples).first_items(@few)
  if ranked(@held() + other.held()).first_items(@few) != heaviest {
    expect other.few < @few
    expect @accumulator.merge(other.accumulator) fails :wrong_few(_)
    return false
  }

  @accumulator.merge(other.accumulator)
  @samples += other.samples
  true
}

fn Piece.expect_textbook(self) {
  expect @accumulator.count == @samples.size
  if @samples.is_empty() { return }
  expect_textbook_expectations(@accumulator, @samples, @few)

  samples = ranked(@samples)
  if samples.is_empty() { return }
  verdict = @accumulator.assess()
  report = verdict.ignoring_warnings()
  expect held_in(report) == @held()
  expect report.heaviest_share.is_near(share_of_first(@few, samples), 1e-13)
  expect report.log_cap == samples[min(@few, samples.size - 1)].log_weight
  expect_same(report.estimate, plain_estimate(samples))
  expect_same(report.capped, plain_estimate(capped_at(report.log_cap, samples)))

  means = report.estimate.means + report.capped.means
  expect (verdict is :balanced(_))
    == (report.heaviest_share < 0.5
      and report.estimate.effective_samples >= enough_for(@few)
      and means.all(mean => mean.effective_samples >= enough_for(@few)))
}

// Deals the samples out to pieces that hold different numbers aside, and merges those at random.
// At the end, all that's left goes into the piece that holds the fewest.
fn expect_mixed_merges(samples: [Sample], seed: u32) {
  var rng = random.new(seed)
  var pieces = List.filled_by(2 + rng.below(4), _ => Piece.new(1 + rng.below(12)))
  for sample in samples {
    edit piece = pieces[rng.below(pieces.size)]
    piece.accumulator.add(sample.log_weight, sample.measurements)
    piece.samples.push(sample)
    if rng.chance(0.1) {
      from = rng.below(pieces.size)
      other = replace(edit pieces[from], Piece.new(1 + rng.below(12)))
      into = rng.below(pieces.size)
      if not pieces[into].merge(other) { pieces[from] = other }
      pieces[into].expect_textbook()
    }
  }

  pieces.sort_by(piece => piece.few)
  var all = pieces.remove(0)
  for piece in pieces { expect all.merge(piece) }
  expect all.accumulator.count == samples.size
  all.expect_textbook()
}

test "pieces that hold different numbers aside give the textbook answers" (run: Run, seed: u32) {
  expect_mixed_merges(run.samples(), seed)
}

test "pieces that hold different numbers aside break ties exactly" (seed: u32, size: u8) {
  expect_mixed_merges(tied_samples(seed, 1 + Int(size)), seed +% 1)
}

// The sums are kept in batches of 128, so a third level of them begins at 16,384 items.
test "large runs give the textbook report when they're merged, and can then be added to" {
  sizes = [each(0, 137, 16_393, 16_394), each(138, 16_393, 16_394, 33_000), 300]
  var rng = random.new(7), samples = List<Sample>()
  var all = Accumulator.new(width), other = Accumulator.new(width)
  for stage, size in sizes {
    if stage == 2 { all.merge(other) }
    edit accumulator = if stage == 1 { other } else { all }
    for _ in 0..size {
      measurements: List<F64> = [rng.normal(), 100.0 + rng.normal(), F64(stage)]
      log_weight = rng.normal()
      accumulator.add(log_weight, measurements)
      samples.push(Sample { log_weight, measurements })
    }
  }

  expect all.count == samples.size
  report = all.assess().ignoring_warnings()
  samples_tolerance = 1e-13 * F64(samples.size)
  expect_same(report.estimate, plain_estimate(samples), samples_tolerance)

  heaviest_first = ranked(samples)
  capped = capped_at(heaviest_first[10].log_weight, samples)
  expect_same(report.capped, plain_estimate(capped), samples_tolerance)
  expect report.heaviest_share.is_near(share_of_first(10, heaviest_first), 1e-13)
}

// Doubling reaches sizes that adding never could.
test "a run that's merged with itself keeps its means, at any size" (run: Run, seed: u32) {
  var accumulator = accumulate(run.samples(), seed, run.few), copies = 1.0
  once = plain_estimate(run.samples())
  for _ in 0..54 {
    accumulator.merge(copy accumulator)
    copies *= 2.0
    estimate = accumulator.assess().ignoring_warnings().estimate
    per_copy = Estimate {
      log_total: estimate.log_total - copies.ln(),
      effective_samples: estimate.effective_samples / copies,
      means: estimate.means.map(mean => Mean {
        value: mean.value,
        error: mean.error * copies.sqrt(),
        effective_samples: mean.effective_samples / copies,
      }),
    }

    expect_same(per_copy, once)
  }
}
