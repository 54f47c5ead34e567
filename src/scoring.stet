// Fewer pairs always have a lower error, so different numbers of them are compared by a score.

// The numbers of pairs that may be kept, and the precision that they're scored with.
pub data Quota { least: Size, most: Size, precision: F64 } where 1 <= least <= most

// With only one number to choose from, the precision makes no difference to the pairs.
pub fn Quota.exactly(count: Size) -> Quota {
  require count >= 1

  Quota { least: count, most: count, precision: 0.0 }
}

pub fn overlap_of(count: Size, size: Size) -> F64 { F64(count) / F64(size) }

// Lower is better. An error under `precision` counts as that, so that rounding doesn't choose among
// exact matches.
pub fn score_of(error: F64, overlap: F64, precision: F64) -> F64 {
  (if error < precision { precision } else { error }) / (overlap * overlap.sqrt())
}
