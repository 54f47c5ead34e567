// Pairs each point with its nearest counterpart, and keeps the closest pairs.
import parallel
import ./kd_tree { Tree }
import ./pose { Point, Pose }

// A point of the source and its nearest point of the target, by their indexes.
pub data Pair { source: Size, target: Size, squared_distance: F64 }

pub fn Pair.distance(self) -> F64 { @squared_distance.sqrt() }

// The pairs that are kept at a pose, closest first, and their root mean square distance.
pub data Pairing { pose: Pose, pairs: List<Pair>, error: F64 }

// Of pairs that are equally close, those that come first in the source are kept.
pub fn pair_up(source: [Point], target: Tree, pose: Pose, count: Size) -> Pairing {
  require 1 <= count <= source.size

  var pairs = parallel.filled_by(source.size, index => {
    nearest = target.nearest(pose.apply(source[index]))
    Pair { source: index, target: nearest.index, squared_distance: nearest.squared_distance }
  })

  parallel.sort_with(edit pairs, (a, b) => a.squared_distance < b.squared_distance)
  pairs.truncate(count)
  error = root_mean_square(pairs)
  Pairing { pose, pairs, error }
}

pub fn root_mean_square(pairs: [Pair]) -> F64 {
  var total = 0.0
  for pair in pairs { total += pair.squared_distance }
  (total / F64(pairs.size)).sqrt()
}
