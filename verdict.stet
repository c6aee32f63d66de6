// Decides whether a report rests on too few items.

import ./basics { Few }
import ./enough { is_enough, is_too_few }
import ./printing { samples_text }
import ./report { Report }

pub type Warning =
  | heaviest_items(F64)  // The items that were held aside carry this share: half or more.
  | few_effective_samples(F64)  // The weights amount to only this many samples.
  | thin_mean(Int, F64)  // The mean at this position, plain or capped, rests on only this many.

Warning is Shown {
  fn text(self) -> Text {
    match self {
      :heaviest_items(share) =>
        "the heaviest items carry {(100.0 * share).to_fixed(1)}% of the weight"
      :few_effective_samples(samples) =>
        "the weights amount to only {samples_text(samples)} samples"
      :thin_mean(at, samples) => "mean {at} rests on only {samples_text(samples)} samples"
    }
  }
}

// A report comes inside its verdict, so that a caller can't overlook the warnings.
pub type Verdict = balanced(Report) | dominated(Report, List<Warning>)

pub fn Verdict.ignoring_warnings(take self) -> Report {
  match take self {
    :balanced(report) | :dominated(report, _) => report
  }
}

pub spec fn Verdict.report(self) -> Report {
  match self {
    :balanced(report) | :dominated(report, _) => report
  }
}

pub fn judge(take report: Report, few: Few) -> Verdict {
  claim identical(result.report(), old report)
  claim (result is :balanced(_)) == is_well_spread(old report, few)
  claim if result is :dominated(_, warnings) { warnings.size > 0 }
  claim if result is :dominated(_, warnings) { identical(warnings, warnings_for(old report, few)) }

  var warnings = List<Warning>()
  if report.heaviest_share >= 0.5 { warnings.push(:heaviest_items(report.heaviest_share)) }

  samples = report.estimate.effective_samples
  if is_too_few(samples, few) { warnings.push(:few_effective_samples(samples)) }

  // The weights can be even, and a mean still come from a few items with large measurements.
  for at, mean in report.estimate.means {
    invariant warnings.is_empty()
      == (report.heaviest_share < 0.5
        and is_enough(samples, few)
        and every i in 0..at { is_mean_well_spread(report, i, few) })
    invariant identical(warnings, weight_warnings(report, few) + mean_warnings(report, at, few))

    fewest = min(mean.effective_samples, report.capped.means[at].effective_samples)
    if is_too_few(fewest, few) { warnings.push(:thin_mean(at, fewest)) }
  }

  if warnings.is_empty() { :balanced(report) } else { :dominated(report, warnings) }
}

pub spec fn is_well_spread(report: Report, few: Few) -> Bool {
  report.heaviest_share < 0.5
    and is_enough(report.estimate.effective_samples, few)
    and every at in 0..report.estimate.means.size { is_mean_well_spread(report, at, few) }
}

spec fn is_mean_well_spread(report: Report, at: Int, few: Few) -> Bool {
  (report.estimate.means.get(at) is some(plain) and is_enough(plain.effective_samples, few))
    and (report.capped.means.get(at) is some(capped) and is_enough(capped.effective_samples, few))
}

// Every warning that applies, in order, with the number that it's about.
pub spec fn warnings_for(report: Report, few: Few) -> [Warning] {
  weight_warnings(report, few) + mean_warnings(report, report.estimate.means.size, few)
}

spec fn weight_warnings(report: Report, few: Few) -> [Warning] {
  share = report.heaviest_share
  samples = report.estimate.effective_samples
  heavy: [Warning] = if share < 0.5 { [] } else { [:heaviest_items(share)] }
  heavy + if is_enough(samples, few) { [] } else { [:few_effective_samples(samples)] }
}

// The warnings for the first `count` means. Each gives the thinner of the plain and the capped one.
spec fn mean_warnings(report: Report, count: Int, few: Few) -> [Warning] {
  if count <= 0 { return [] }
  at = count - 1
  earlier = mean_warnings(report, at, few)
  plain = report.estimate.means.get(at) else return earlier
  capped = report.capped.means.get(at) else return earlier
  if is_mean_well_spread(report, at, few) { return earlier }
  earlier + [:thin_mean(at, min(plain.effective_samples, capped.effective_samples))]
}
