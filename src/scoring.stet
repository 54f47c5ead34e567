// Fewer pairs always have a lower error, so different numbers of them are compared by a score.
import ./float_order { is_at_most, quotients_keep_order }

// The numbers of pairs that may be kept, and the precision that they're scored with.
pub data Quota { least: Size, most: Size, precision: F64 } where 1 <= least <= most

// With only one number to choose from, the precision makes no difference to the pairs.
pub fn Quota.exactly(count: Size) -> Quota {
  require count >= 1

  Quota { least: count, most: count, precision: 0.0 }
}

pub fn overlap_of(count: Size, size: Size) -> F64 { F64(count) / F64(size) }

// Lower is better. An error under `precision` counts as that, so that rounding doesn't choose among
// exact matches.
pub fn score_of(error: F64, overlap: F64, precision: F64) -> F64 {
  claim if error.is_nan() { result.is_nan() }

  (if error < precision { precision } else { error }) / (overlap * overlap.sqrt())
}

pub proof fn scores_keep_order(low: F64, high: F64, count: Int, size: Int, precision: F64) {
  require is_at_most(low, high), 1 <= count <= size <= 1 << 48

  spec overlap = F64(count) / F64(size)
  claim is_at_most(score_of(low, overlap, precision), score_of(high, overlap, precision))

  quotients_keep_order(
    if low < precision { precision } else { low },
    if high < precision { precision } else { high },
    overlap * overlap.sqrt(),
  )
}

// An overlap that's given back asks for the same number of pairs again.
pub proof fn overlap_rounds_back(count: Int, size: Int) {
  require 1 <= count <= size <= 1 << 48

  spec overlap = F64(count) / F64(size)
  claim 0.0 < overlap <= 1.0 and (overlap * F64(size)).round() == F64(count)

  rounds_to(overlap * F64(size), count)
}

proof fn rounds_to(near: F64, whole: Int) {
  require 1 <= whole <= 1 << 48, (near - F64(whole)).abs() <= 0.25
  claim near.round() == F64(whole)

  prove 0.5 <= near <= 1e15
  prove near.round().to_int() is some(rounded) and F64(rounded) == near.round() and rounded == whole
}
