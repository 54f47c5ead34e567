// A pile is a set of kept pairs whose source points have exactly the same coordinates. Many
// scanners give (0, 0, 0) for a missed ray, and enough of those can pin the pose.
import ./pairing { Pair }
import ./pose { Point, PointKey, key_of, keys_match }

// A pile counts if it has at least this many pairs, and over one in this many of them all.
const min_size = 20
const share = 20

// This is a prime, so that round coordinates don't all fall in one bin.
const bins = 1021

// `point` is in the source's coordinates, and `size` is how many of the kept pairs have it.
pub data Pile { point: Point, size: Size }

Pile is Shown {
  fn text(self) -> Text {
    // Adding 0 turns -0 into 0.
    Point { x, y, z } = @point + Point.zero()
    "{@size} of the pairs have the same source point, ({x}, {y}, {z}), which may be a placeholder"
  }
}

// Returns the largest pile, if it's large enough. Of several, it's the first in the source.
pub fn largest(source: [Point], pairs: [Pair]) -> Pile? {
  proved require every pair in pairs { pair.source < source.size }
  proved require every point in source { point == point }
  claim is_largest(result, source, pairs)

  // Most sources have no pile, and a few bins show that far faster than a count for each point.
  if not bin_sizes(source, pairs).any(size => is_enough(size, pairs)) { return none }

  sizes = sizes_of(source, pairs)
  size = sizes.values().max() else return none
  if not is_enough(size, pairs) { return none }

  point = source.first_where(point => sizes.get(key_of(point)) == size)
    else panic("a pile's point is in the source")
  Pile { point, size }
}

fn is_enough(size: Int, pairs: [Pair]) -> Bool { size >= min_size and size * share > pairs.size }

fn bin_of(key: PointKey) -> Size { Size((key.0 ^ (key.1 >> 1) ^ (key.2 >> 2)) % bins) }

// Returns how many pairs each bin has. All of a pile is in one bin.
fn bin_sizes(source: [Point], pairs: [Pair]) -> List<Int> {
  proved require every pair in pairs { pair.source < source.size }
  proved require every point in source { point == point }
  claim result.size == bins
  claim every point in source {
    pairs_at(point, source, pairs) <= result[bin_of(key_of(point))]
  }

  var sizes = List.filled(bins, 0)
  for pair in pairs {
    prove every point in source {
      if point == source[pair.source] { key_of(point) == key_of(source[pair.source]) }
    } by {
      keys_match(point, source[pair.source])
    }

    sizes[bin_of(key_of(source[pair.source]))] += 1
  }

  sizes
}

// Returns how many pairs each point has, by its key.
fn sizes_of(source: [Point], pairs: [Pair]) -> Map<PointKey, Int> {
  proved require every pair in pairs { pair.source < source.size }
  proved require every point in source { point == point }
  claim every point in source {
    (result.get(key_of(point)) else 0) == pairs_at(point, source, pairs)
  }

  claim every key, _ in result {
    any point in source { key_of(point) == key }
  }

  var sizes = Map<PointKey, Int>()
  for at, pair in pairs {
    invariant every point in source {
      (sizes.get(key_of(point)) else 0) == pairs_at(point, source, pairs[..at])
    }

    prove every point in source {
      (key_of(point) == key_of(source[pair.source])) == (point == source[pair.source])
    } by {
      keys_match(point, source[pair.source])
    }

    sizes.increment(key_of(source[pair.source]))
  }

  sizes
}

// What the package promises of the pile that it returns with some pairs.
pub spec fn is_largest(found: Pile?, source: [Point], pairs: [Pair]) -> Bool {
  if found is some(pile) {
    is_large_pile(pile.point, source, pairs)
      and pile.size == pairs_at(pile.point, source, pairs)
      and (every point in source { pairs_at(point, source, pairs) <= pile.size })
      and any first in 0..source.size {
        identical(source[first], pile.point)
          and every earlier in 0..first { pairs_at(source[earlier], source, pairs) < pile.size }
      }
  } else {
    every point in source { not is_large_pile(point, source, pairs) }
  }
}

// Floats are compared by value here, so -0 equals 0.
spec fn pairs_at(point: Point, source: [Point], pairs: [Pair]) -> Int {
  pairs.count(pair => pair.source < source.size and source[pair.source] == point)
}

// The limits are written out as README.md gives them.
pub spec fn is_large_pile(point: Point, source: [Point], pairs: [Pair]) -> Bool {
  pairs_at(point, source, pairs) >= 20 and 20 * pairs_at(point, source, pairs) > pairs.size
}
