import system { FakeLog, FakeStdout }

fn estimate_at(aim: F64) -> Estimate {
  :balanced(report) = simulate_run(aim, 0).assess() else panic("this aim is a good one")
  report.estimate
}

test "a good aim finds the known answers" {
  estimate = estimate_at(40.0)
  expect (estimate.log_total - F64(draws_per_run).ln()).is_near(-804.608, 0.15)

  overshoot = estimate.means[0]
  expect overshoot.error < 0.001 and overshoot.value.is_near(0.02497, 3.0 * overshoot.error)
}

test "only the poor aim is warned about" {
  var stdout = FakeStdout.new()
  code = with Console = edit stdout, Log = FakeLog.new() { main() }
  expect code == 0

  printed = stdout.out.utf8_lossy()
  (good, poor) = printed.cut_text("Aiming at 37:")
  expect good.contains("effective samples") and not good.contains("warning")
  expect poor is some(text) and text.contains("warning: the heaviest items carry")
}
