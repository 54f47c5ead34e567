// Pairs each point with its nearest counterpart, and keeps the closest pairs.
import parallel
import ./kd_tree { Tree, is_least, squared_distance }
import ./pose { Point, Pose }

// A point of the source and its nearest point of the target, by their indexes.
pub data Pair { source: Size, target: Size, squared_distance: F64 }

pub fn Pair.distance(self) -> F64 { @squared_distance.sqrt() }

// The pairs that are kept at a pose, closest first, and their root mean square distance.
pub data Pairing { pose: Pose, pairs: List<Pair>, error: F64 }

// Of pairs that are equally close, those that come first in the source are kept.
pub fn pair_up(source: [Point], target: Tree, pose: Pose, count: Size) -> Pairing {
  require 1 <= count <= source.size
  claim identical(result.pose, pose) and result.pairs.size == count
  claim are_trimmed(result.pairs, result.error, source, target.points, pose)

  var pairs = parallel.filled_by(source.size, index => {
    nearest = target.nearest(pose.apply(source[index]))
    Pair { source: index, target: nearest.index, squared_distance: nearest.squared_distance }
  })

  parallel.sort_with(edit pairs, is_closer)
  pairs.truncate(count)
  error = root_mean_square(pairs)
  Pairing { pose, pairs, error }
}

// A NaN goes last, which makes this a valid order for any pairs.
fn is_closer(a: Pair, b: Pair) -> Bool {
  not (a.squared_distance >= b.squared_distance or a.squared_distance.is_nan())
}

fn root_mean_square(pairs: [Pair]) -> F64 {
  var total = 0.0
  for pair in pairs { total += pair.squared_distance }
  (total / F64(pairs.size)).sqrt()
}

// What the package promises of the pairs and the error that it returns with a pose.
pub spec fn are_trimmed(
  pairs: [Pair],
  error: F64,
  source: [Point],
  target: [Point],
  pose: Pose,
) -> Bool {
  (every pair in pairs { is_nearest(pair, source, target, pose) })
    and are_distinct(pairs)
    and are_closest_first(pairs)
    and none_closer_is_dropped(pairs, source, target, pose)
    and identical(error, root_mean_square(pairs))
}

// The pair joins a point of the source to a nearest point of the target, and has their distance.
spec fn is_nearest(pair: Pair, source: [Point], target: [Point], pose: Pose) -> Bool {
  pair.source < source.size
    and pair.target < target.size
    and identical(
      pair.squared_distance,
      squared_distance(pose.apply(source[pair.source]), target[pair.target]),
    )
    and is_least(pair.squared_distance, pose.apply(source[pair.source]), target)
}

spec fn are_distinct(pairs: [Pair]) -> Bool {
  every j in 0..pairs.size {
    every i in 0..j { pairs[i].source != pairs[j].source }
  }
}

spec fn are_closest_first(pairs: [Pair]) -> Bool {
  every j in 0..pairs.size {
    every i in 0..j { not pairs[j].squared_distance < pairs[i].squared_distance }
  }
}

// A point that was dropped isn't closer to any point of the target than a kept pair is.
spec fn none_closer_is_dropped(
  pairs: [Pair],
  source: [Point],
  target: [Point],
  pose: Pose,
) -> Bool {
  every index in 0..source.size {
    (any kept in pairs { kept.source == index })
      or is_no_closer(pose.apply(source[index]), target, pairs)
  }
}

spec fn is_no_closer(point: Point, target: [Point], pairs: [Pair]) -> Bool {
  every other in target {
    every kept in pairs { not squared_distance(point, other) < kept.squared_distance }
  }
}
