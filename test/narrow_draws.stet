// Measures README.md's table of what draws that are too narrow do to a balanced result.

import logweights { Accumulator, Verdict }
import random

const runs = 1000
const draws = 10_000

// Of the runs with this standard deviation, how many are balanced, and how many of those are over
// three errors out.
data Row { deviation: F64, balanced: Int, far_out: Int }

const readme_rows = [
  Row { deviation: 1.5, balanced: 1000, far_out: 2 },
  Row { deviation: 1.0, balanced: 1000, far_out: 6 },
  Row { deviation: 0.7, balanced: 941, far_out: 46 },
  Row { deviation: 0.5, balanced: 548, far_out: 359 },
  Row { deviation: 0.3, balanced: 230, far_out: 230 },
]

data OutOfDate { measured: List<Row> }

// Estimates a standard normal's mean square, which is 1, with the correct weights.
fn estimate_mean_square(deviation: F64, run: Int) -> Verdict {
  var rng = random.stream(2027, run), accumulator = Accumulator.new(width: 1)
  for _ in 0..draws {
    z = rng.normal()
    x = deviation * z
    accumulator.add(deviation.ln() + 0.5 * (z * z - x * x), [x * x])
  }

  accumulator.assess()
}

fn measure(deviation: F64) -> Row {
  var row = Row { deviation, balanced: 0, far_out: 0 }
  for run in 0..runs {
    :balanced(report) = estimate_mean_square(deviation, run) else continue
    mean = report.estimate.means[0]
    row.balanced += 1
    if (mean.value - 1.0).abs() > 3.0 * mean.error { row.far_out += 1 }
  }

  row
}

fn main() {
  measured = readme_rows.map(row => measure(row.deviation))
  if measured != readme_rows { fail OutOfDate { measured } }
}
