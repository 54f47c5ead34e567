// Lemmas that rounding never reverses the order of two distances, errors or scores.

// The order of numbers that aren't negative, with a NaN last.
pub spec fn is_at_most(a: F64, b: F64) -> Bool { not a < 0.0 and (b.is_nan() or a <= b) }

pub proof fn sums_keep_order(a: F64, b: F64, c: F64, d: F64) {
  require is_at_most(a, b), is_at_most(c, d)
  claim is_at_most(a + c, b + d)

  // Rounding keeps the order when one term changes at a time.
  if b.is_finite() and d.is_finite() { prove a + c <= b + c <= b + d }
}

pub proof fn quotients_keep_order(a: F64, b: F64, divisor: F64) {
  require is_at_most(a, b), 0.0 < divisor < F64.infinity()
  claim is_at_most(a / divisor, b / divisor)
}

pub proof fn roots_keep_order(a: F64, b: F64) {
  require is_at_most(a, b)
  claim is_at_most(a.sqrt(), b.sqrt())
}
