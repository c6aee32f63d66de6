import system { FakeLog, FakeStdout }

fn estimate_at(aim: F64) -> Estimate {
  :balanced(report) = simulate_run(aim, 0).assess() else panic("this aim is a good one")
  report.estimate
}

test "a good aim finds the known answers" {
  estimate = estimate_at(40.0)
  expect (estimate.log_total - F64(draws_per_run).ln()).is_near(-804.608, 0.15)

  overshoot = estimate.means[0]
  expect overshoot.error < 0.001 and overshoot.value.is_near(0.02497, 3.0 * overshoot.error)
}

test "a good aim's chance is within three of its errors of the known one" {
  :balanced(chance) = simulate_run(40.0, 0).expectations().weight else panic("this aim is good")
  expect chance.relative_error is some(ratio)
    and ratio < 0.05
    and chance.value is :positive(log)
    and log.is_near(-804.608, 3.0 * ratio)
}

test "a run with no hits has a chance of 0" {
  expect describe_chance(simulate_run(0.0, 0).expectations().weight.ignoring_warnings())
    == "chance 0"
}

test "only the poor aim is warned about" {
  var stdout = FakeStdout.new()
  code = with Console = edit stdout, Log = FakeLog.new() { main() }
  expect code == 0

  printed = stdout.out.utf8_lossy()
  (good, poor) = printed.cut_text("Aiming at 37:")
  expect good.contains("effective samples") and not good.contains("warning")
  expect good.contains("chance e^-804.589 ± 2.2%\n")
  expect poor is some(text)
    and text.contains("± 19.7% (warning: the expectation rests on only 25.6")
  expect poor is some(text) and text.contains("warning: the heaviest items carry")
}
