// Roots of sums of powers, for numbers whose powers may not fit in a float.

// Below this, a sum of squares may be missing terms that underflowed.
const smallest_safe_square = 1e-290

// These bring a number whose square doesn't fit in a float to where it does, without rounding it.
const huge = F64(1).ldexp(600)
const tiny = F64(1).ldexp(-600)

// Returns sqrt(x² + y² + z²), even if the squares don't fit in a float.
pub fn norm(x: F64, y: F64, z: F64) -> F64 {
  squares = x * x + y * y + z * z
  if smallest_safe_square <= squares <= F64.max_value() { return squares.sqrt() }

  // A vectorized loop works this out for every measurement, so `hypot` would be too slow here.
  (scale, back) = if squares <= F64.max_value() { (huge, tiny) } else { (tiny, huge) }
  back * ((scale * x).powi(2) + (scale * y).powi(2) + (scale * z).powi(2)).sqrt()
}

// Returns the fourth root of x⁴ + y⁴, even if the powers don't fit in a float. Neither is negative.
pub fn fourth_norm(x: F64, y: F64) -> F64 {
  (larger, smaller) = if x >= y { (x, y) } else { (y, x) }
  if smaller == 0.0 { return larger }
  larger * (1.0 + (smaller / larger).powi(4)).sqrt().sqrt()
}
