// Counts each spot of the target once, however often it was recorded.
//
// A mesh repeats its corners. Left in, the repeats fill a patch that should cover an area.
import ./kd_tree { Tree }
import ./pose { Point }

// Returns the cloud with one point for each spot, or none if that's how it is already.
pub fn without_repeats(cloud: Tree) -> Tree? {
  points = distinct(cloud.points)
  if points.size == cloud.points.size { none } else { Tree(points) }
}

fn distinct(points: [Point]) -> List<Point> {
  var seen = Set<[u64; 3]>(), kept = List<Point>()
  for point in points {
    // Adding 0 turns -0 into 0.
    Point { x, y, z } = point + Point.zero()
    if seen.add([x.bits(), y.bits(), z.bits()]) { kept.push(point) }
  }

  kept
}
