// Fewer pairs always have a lower error, so different numbers of them are compared by a score.

pub fn overlap_of(count: Size, size: Size) -> F64 { F64(count) / F64(size) }

// Lower is better. An error under `precision` counts as that, so that rounding doesn't choose among
// exact matches.
pub fn score_of(error: F64, overlap: F64, precision: F64) -> F64 {
  (if error < precision { precision } else { error }) / (overlap * overlap.sqrt())
}
