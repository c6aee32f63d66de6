// A number that keeps its distance from the nearest float, however small that is.
//
// A mean can be 1 - 1e-100, and its error depends on that 1e-100. Measurements are floats, so none
// is closer to a mean than the nearest float is. Rounding the remainder therefore changes only the
// last digit of any measurement's distance from the mean.

pub data Precise { nearest: F64, remainder: F64 }

pub fn Precise.minus(self, other: Precise) -> F64 {
  (@nearest - other.nearest) + (@remainder - other.remainder)
}

// This is Dekker's fast two-sum, which finds exactly what an addition rounded away. If the step is
// the larger number, it can miss the step's last digit, which was already uncertain.
pub fn Precise.plus(self, step: F64) -> Precise {
  wanted = @remainder + step
  nearest = @nearest + wanted
  Precise { nearest, remainder: wanted - (nearest - @nearest) }
}
