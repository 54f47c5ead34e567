// Counts each spot of the target once, however often it was recorded.
//
// A mesh repeats its corners, and a scanner that stands still measures the same spots in each
// frame. Left in, the repeats fill a patch that should cover an area, and the noise along each ray
// looks like a wire.
import parallel
import random
import ./kd_tree { Tree }
import ./pose { Point, PointKey, key_of }

// A point is in a group if all other points are over this many times as far from it as the group's.
const gap_ratio = 2.5

// Fewer groups than this are separate objects, and not the spots of one scan.
const min_spots = 200

// Groups are looked for at this many points, and up to this size, which bounds the work.
const probes = 200
const max_group_size = 1000

// `reach` is the distance from a probe to the farthest point of its group.
type Group { size: Size, reach: F64 }

// Returns the cloud with one point for each spot, or none if that's how it is already.
pub fn without_repeats(cloud: Tree) -> Tree? {
  points = distinct(cloud.points)
  if points.size == cloud.points.size { return thinned(cloud) }
  tree = Tree(points)
  thinned(tree) else tree
}

fn distinct(points: [Point]) -> List<Point> {
  var seen = Set<PointKey>(), kept = List<Point>()
  for point in points {
    if seen.add(key_of(point)) { kept.push(point) }
  }

  kept
}

// Ranks the points, and drops each one that's within a spot's width of one that ranks before it.
fn thinned(cloud: Tree) -> Tree? {
  width = try spot_width(cloud)

  // In a scan's own order, each point of a fine line would give way to the one before it.
  var rng = random.new(0), ranks = List.filled_by(cloud.points.size, index => index)
  rng.shuffle(edit ranks)
  kept = parallel.filled_by(cloud.points.size, index => {
    point = cloud.points[index]
    rival = cloud.nearest_where(point, other => ranks[other] < ranks[index])
    if rival is some(other) and (cloud.points[other] - point).length() <= width {
      none
    } else {
      some(point)
    }
  })

  Tree(kept.filter_map(point => point))
}

// Returns none unless the cloud is made of groups. Those that stand apart give the width of the
// rest, which run together where the scan is dense.
fn spot_width(cloud: Tree) -> F64? {
  var rng = random.new(0)
  groups = parallel
    .map(rng.sample(cloud.points, probes), point => group_around(cloud, point))
    .filter_map(group => group)

  // Of points that are scattered along a line, about half are in a group by chance, and one in 25
  // is in a group of five or more.
  large = groups.count(group => group.size >= 5)
  if groups.size * 4 < probes * 3 and large * 8 < probes { return none }
  2.0 * groups.map(group => group.reach).sorted()[groups.size * 3 / 4]
}

// Returns the largest group that has the point and at least one other.
fn group_around(cloud: Tree, point: Point) -> Group? {
  largest = min(max_group_size, cloud.points.size / min_spots)
  distances = cloud.nearest_points(point, largest + 1).map(other => (other - point).length())
  for size in reverse 2..distances.size {
    reach = distances[size - 1]
    if distances[size] > gap_ratio * reach { return Group { size, reach } }
  }

  none
}
