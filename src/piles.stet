// A pile is a set of kept pairs whose source points have exactly the same coordinates. Many
// scanners give (0, 0, 0) for a missed ray, and enough of those can pin the pose.
import ./pairing { Pair }
import ./pose { Point }

// Floats are compared by value here, so -0 equals 0.
pub spec fn pairs_at(point: Point, source: [Point], pairs: [Pair]) -> Int {
  pairs.count(pair => pair.source < source.size and source[pair.source] == point)
}

// The limits are written out as README.md gives them.
pub spec fn is_large_pile(point: Point, source: [Point], pairs: [Pair]) -> Bool {
  pairs_at(point, source, pairs) >= 20 and 20 * pairs_at(point, source, pairs) > pairs.size
}
