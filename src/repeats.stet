// Counts each spot of the target once, however often it was recorded.
//
// A mesh repeats its corners, and a scanner that stands still measures the same spots in each
// frame. Left in, the repeats fill a patch that should cover an area, and the noise along each ray
// looks like a wire.
//
// Repeats are found in four ways. `without_repeats` does the first three, once for the whole cloud.
// 1. *Copies* have exactly the same coordinates, and are always dropped.
// 2. *Groups* are for a cloud in which many of the spots are repeated, with noise. A group is two
//    or more points that stand apart from the rest. Chance makes some, so they only count if
//    they're common.
// 3. *Crowds* are looked for if groups aren't common. A crowd stands apart too, but has enough
//    points to fill a patch, and is tiny beside the cloud's other patches. So even a few count.
//    Either groups or crowds give the width of a spot, and the whole cloud is then merged to that
//    width.
// 4. Repeats that are too rare for groups and too few for crowds stay in the cloud. `nearest_spots`
//    leaves them out of each patch as it's gathered.
import parallel
import random
import ./kd_tree { Tree }
import ./patch_points { patch_size, radius_about_first }
import ./pose { Point, PointKey, key_of }

// A point's nearest neighbors stand apart if all other points are over this many times as far.
const gap_ratio = 2.5

// Fewer groups than this are separate objects, and not the spots of one scan.
const min_spots = 200

// Groups are looked for at this many points, and up to this size, which bounds the work.
const probes = 200
const max_group_size = 1000

// Points are one spot if they're closer than this share of a patch's radius. No even scan's are,
// not even at the end of a line.
const spot_share = 1.0 / F64(patch_size)

// This many of the probes that may be in crowds are looked at closely.
const crowd_probes = 8

// `radius` is the distance from a probe to the farthest point of its group.
type Group { size: Size, radius: F64 }

// Returns the cloud with one point for each spot, or none if that's how it is already.
pub fn without_repeats(cloud: Tree) -> Tree? {
  distinct = without_copies(cloud) else return without_groups_or_crowds(cloud)
  without_groups_or_crowds(distinct) else distinct
}

fn without_copies(cloud: Tree) -> Tree? {
  var seen = Set<PointKey>(), kept = List<Point>()
  for point in cloud.points {
    if seen.add(key_of(point)) { kept.push(point) }
  }

  if kept.size == cloud.points.size { none } else { Tree(kept) }
}

fn without_groups_or_crowds(cloud: Tree) -> Tree? {
  var rng = random.new(0)
  sample = rng.sample(cloud.points, probes)
  width = try (group_width(cloud, sample) else crowd_width(cloud, sample))
  merged(cloud, width)
}

// Ranks the points, and drops each one that's within a spot's width of one that ranks before it.
fn merged(cloud: Tree, width: F64) -> Tree {
  // In a scan's own order, each point of a fine line would give way to the one before it.
  var rng = random.new(0), ranks = List.filled_by(cloud.points.size, index => index)
  rng.shuffle(edit ranks)
  kept = parallel.filled_by(cloud.points.size, index => {
    point = cloud.points[index]
    rival = cloud.nearest_where(point, other => ranks[other] < ranks[index])
    if rival is some(other) and (cloud.points[other] - point).length() <= width {
      none
    } else {
      some(point)
    }
  })

  Tree(kept.filter_map(point => point))
}

// Returns none unless the cloud is made of groups. Those that stand apart give the width of the
// rest, which run together where the scan is dense.
fn group_width(cloud: Tree, sample: [Point]) -> F64? {
  groups = parallel.map(sample, point => group_around(cloud, point)).filter_map(group => group)

  // Of points that are scattered along a line, about half are in a group by chance, and one in 25
  // is in a group of five or more.
  large = groups.count(group => group.size >= 5)
  if groups.size * 4 < probes * 3 and large * 8 < probes { return none }
  2.0 * groups.map(group => group.radius).sorted()[groups.size * 3 / 4]
}

// Returns the largest group that has the point and at least one other.
fn group_around(cloud: Tree, point: Point) -> Group? {
  largest = min(max_group_size, cloud.points.size / min_spots)
  distances = nearest_distances(cloud, point, largest + 1)
  for size in reverse 2..distances.size {
    if radius_if_apart(distances, size) is some(radius) { return Group { size, radius } }
  }

  none
}

// A crowd fills its patch, so only the rest of the cloud can show how small it is. This returns
// none unless most of the patches that are that small are crowds.
fn crowd_width(cloud: Tree, sample: [Point]) -> F64? {
  patches = parallel.map(sample, point => cloud.nearest_points(point, patch_size))

  // The crowds may have most of the points, so this goes by one of the widest patches.
  width =
    spot_share * patches.map(patch => radius_about_first(patch)).sorted()[sample.size * 19 / 20]
  tiny = patches.filter(patch => radius_about_first(patch) < width)
  if (sample.size - tiny.size) * cloud.points.size < min_spots * sample.size { return none }

  suspects = tiny.first_items(crowd_probes)
  radii = suspects.filter_map(patch => crowd_radius(cloud, patch[0], width))
  if radii.size * 4 < suspects.size * 3 { none } else { 2.0 * try radii.max() }
}

// Returns none unless the points that are within `width` of this one stand apart from all others.
fn crowd_radius(cloud: Tree, point: Point, width: F64) -> F64? {
  distances = nearest_distances(cloud, point, max_group_size + 1)
  radius_if_apart(distances, try distances.find_where(distance => distance > width))
}

fn nearest_distances(cloud: Tree, point: Point, count: Size) -> List<F64> {
  cloud.nearest_points(point, count).map(other => (other - point).length())
}

// Returns the radius of the nearest `size` points, or none unless they stand apart from the rest.
fn radius_if_apart(distances: [F64], size: Size) -> F64? {
  radius = distances[size - 1]
  if distances[size] > gap_ratio * radius { radius } else { none }
}

// Returns the points of a patch, nearest first. Repeats that are too rare in the whole cloud to
// have been merged can still be most of one. Farther spots then take their place.
pub fn nearest_spots(cloud: Tree, point: Point) -> List<Point> {
  points = cloud.nearest_points(point, patch_size)
  half = points.size / 2
  if first_spots(points, half, spot_share).size == half { return points }

  for size in [3 * patch_size, 10 * patch_size, 30 * patch_size] {
    spots = first_spots(cloud.nearest_points(point, size), patch_size, spot_share)
    if spots.size == patch_size { return spots }
  }

  points
}

// Returns up to `count` of a patch's points, leaving out each one that's within this share of the
// patch's radius from an earlier one.
pub fn first_spots(points: [Point], count: Size, share: F64) -> List<Point> {
  squared_width = (share * radius_about_first(points)).powi(2)
  var spots = List<Point>()
  spots.reserve(count)
  for point in points {
    if spots.size == count { break }
    if spots.all(spot => (spot - point).length_squared() >= squared_width) { spots.push(point) }
  }

  spots
}
