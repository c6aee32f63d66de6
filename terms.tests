// Each pair is an item's log weight and its measurement. They're tried in both orders.
fn terms_of(pairs: [(F64, F64)]) -> Terms {
  var all = Terms.zeros(0)
  for (log_weight, measurement) in if each(false, true) { pairs.reversed() } else { copy pairs } {
    all = combine(all, Terms.single(log_weight, measurement))
  }

  all
}

fn is_close(actual: F64?, expected: F64) -> Bool {
  actual is some(number) and number.is_near(expected, 1e-14 * expected.abs())
}

fn doubled(terms: Terms, times: Int) -> Terms {
  var all = terms
  for _ in 0..times { all = combine(all, all) }
  all
}

test "terms of 2, 18, -4 and 0 match a calculation by hand, at any scale" {
  unit = each(1.0, 1e300, 1e-300, 5e-324)
  terms = terms_of([
    (0.0, 2.0 * unit),
    (F64(3).ln(), 6.0 * unit),
    (F64(4).ln(), -1.0 * unit),
    (9000.0, 0.0),
  ])

  error = F64(4 + 196 + 64 + 16).sqrt() / 4.0
  expect terms.value() is :positive(log) and is_close(log, F64(4).ln() + unit.ln())
  expect terms.error() is :positive(log) and is_close(log, error.ln() + unit.ln())
  expect is_close(terms.relative_error(), error / 4.0)
  expect is_close(terms.effective_samples(), 344.0 * 344.0 / F64(16 + 104_976 + 256))
}

test "a value takes the sign of the sum, and not of the largest term" {
  expect terms_of([(0.0, 3.0), (0.0, -2.0), (0.0, -2.0)]).value() is :negative(_)
  expect terms_of([(0.0, -3.0), (0.0, 2.0), (0.0, 2.0)]).value() is :positive(_)
}

test "terms that are all zero have no logarithms and no samples" {
  terms = terms_of([(0.0, 0.0), (F64.max_value(), -0.0), (-3.0, 0.0)])
  expect terms.value() == :zero and terms.error() == :zero
  expect terms.relative_error() is none and terms.effective_samples() == 0.0
}

test "equal terms have no error" {
  term = (each(0.3, F64.min_value()), each(-0.1, 5e-324, F64.max_value()))
  terms = terms_of([term, term, term])
  expect terms.error() == :zero and terms.relative_error() == some(0.0)
  expect terms.effective_samples() == 3.0
}

test "terms that differ in their last bit still give their error" {
  x = each(1.0, 0.7, -1e300, 1e-300)
  next = x.nextafter(0.0)
  expect is_close(
    terms_of([(5.0, x), (5.0, next)]).relative_error(),
    (x - next) / x / F64(8).sqrt(),
  )
}

test "weights that a float couldn't tell apart still give their error" {
  step = each(1e-17, 1e-200)
  expect is_close(terms_of([(0.0, 3.0), (step, 3.0)]).relative_error(), step / F64(8).sqrt())
}

test "a measurement can make up for a weight that's too small for a float" {
  terms = terms_of([(0.0, 5e-324), (-1454.0, F64.max_value())])
  ratio = 1.2495516597366392  // This was worked out to 200 bits.
  expect is_close(terms.effective_samples(), (1.0 + ratio).powi(2) / (1.0 + ratio * ratio))
}

test "a term keeps its digits on both sides of where its weight stops fitting in a float" {
  depth = F64(each(690..=750))
  terms = terms_of([(0.0, F64(-700).exp()), (-depth, (depth - 700.0).exp()), (0.0, 0.0)])
  expect is_close(terms.relative_error(), 1.0 / F64(6).sqrt())
  expect terms.value() is :positive(log) and is_close(log, F64(2.0 / 3.0).ln() - 700.0)
}

test "a relative error is absent if the terms cancel, or leave too little for a float" {
  cancelled = terms_of([(0.0, 1.0), (0.0, -1.0)])
  expect cancelled.value() == :zero and cancelled.relative_error() is none

  faint = combine(cancelled, Terms.single(-720.0, 1.0))
  expect faint.value() is :positive(log) and log.is_near(-720.0 - F64(3).ln(), 1e-9)
  expect faint.relative_error() is none
}

// The one large term and the crowd each make up about half of the squared error.
test "a vast crowd of small terms keeps its share of the error beside a large one" {
  small = 1e-9
  with_large = combine(Terms.single(0.0, 1.0), doubled(Terms.single(0.0, small), 61))
  terms = combine(with_large, doubled(Terms.single(0.0, 2.0 * small), 61))

  crowd = F64(61).exp2()
  sum = 1.0 + 3.0 * small * crowd
  squares = 1.0 + 5.0 * small * small * crowd
  expect is_close(terms.relative_error(), (squares - sum * sum / (2.0 * crowd)).sqrt() / sum)
}
