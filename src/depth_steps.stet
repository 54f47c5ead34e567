// Finds the steps that a cloud's depths were rounded to, as a depth camera's are.
//
// Rounding turns a slope into terraces. A patch on one of them is perfectly flat, and one that has
// just three rows of pixels is fitted exactly, so neither can tell that it faces the wrong way.
import math
import parallel
import random
import ./kd_tree { Tree }
import ./patch_points { axes_around, line_ratio, patch_size }
import ./pose { Point }
import ./symmetric { Axis }

// A terrace is looked for at this many points.
const probes = 200

// A terrace may be only two pixels wide, so a few of a point's nearest have to show it.
const tile_size = 4
const max_neighbors = 10

// A tile is flat, and two are parallel, to within this many radians. That leaves room for
// coordinates that were stored as F32s.
const max_tilt = 1e-3

// A gap between layers has to be over this many times their points' spacing. The rows of a square
// grid are layers too, and finer steps than theirs do no harm.
const gap_ratio = 1.05

// A point that lies in a plane with its neighbors on three sides. `spacing` is its distance from
// the farthest of them.
type Tile { point: Point, normal: Point, spacing: F64 }

// The space between two layers, which begins at `depth`.
type Gap { depth: F64, size: F64 }

// Depths are measured from `origin` along `normal`, and the gaps are in their order.
pub type Layers { origin: Point, normal: Point, gaps: List<Gap> } where gaps.size >= 2

// Returns none unless the cloud lies in three or more flat layers, which are farther apart than
// their own points for most of its depth.
pub fn layers_of(cloud: Tree) -> Layers? {
  var rng = random.new(0)
  sample = rng.sample(cloud.points, probes)
  by_terraces(cloud, sample) else by_flat_patch(cloud, sample)
}

// A wall is flat too, and so are any two rows of pixels, but only terraces have many levels.
fn by_terraces(cloud: Tree, sample: [Point]) -> Layers? {
  tiles = parallel.map(sample, probe => tile_at(cloud, probe)).filter_map(tile => tile)
  leader = try tiles.max_by(tile => count_levels(tile, tiles))
  if count_levels(leader, tiles) < 3 { return none }

  spacings = tiles.filter(tile => tile.is_parallel_to(leader)).map(tile => tile.spacing).sorted()
  layers_along(cloud, leader.point, leader.normal, gap_ratio * spacings[spacings.size / 4])
}

// Flat sections have no terraces, but a patch at a bend of one faces the wrong way just the same.
fn by_flat_patch(cloud: Tree, sample: [Point]) -> Layers? {
  for probe in sample {
    points = cloud.nearest_points(probe, patch_size)
    [thin, middle, long] = axes_around(points)
    if is_flat(thin, middle, long) {
      return layers_along(cloud, probe, thin.direction, (long.value / F64(points.size)).sqrt())
    }
  }

  none
}

// Returns none unless most of the depths' range is in two or more gaps that are over `min_gap`.
fn layers_along(cloud: Tree, origin: Point, normal: Point, min_gap: F64) -> Layers? {
  var depths = cloud.points.map(point => (point - origin).dot(normal))
  parallel.sort_with(edit depths, (a, b) => a < b)
  var gaps = List<Gap>()
  for i in 1..depths.size {
    size = depths[i] - depths[i - 1]
    if size > min_gap { gaps.push(Gap { depth: depths[i - 1], size }) }
  }

  range = depths[depths.size - 1] - depths[0]
  if gaps.size < 2 or math.sum_of(gaps, gap => gap.size) < 0.5 * range { return none }
  Layers { origin, normal, gaps }
}

// Returns the step from one layer to the next near a point. A stereo camera's steps grow with the
// depth. It's the median of the nearest five, since one may be the gap behind an object.
pub fn Layers.step_at(self, point: Point) -> Point {
  depth = (point - @origin).dot(@normal)
  next = @gaps.partition_point(gap => gap.depth < depth)
  sizes = @gaps.first_items(max(next + 3, 5)).last_items(5).map(gap => gap.size).sorted()
  @normal * sizes[sizes.size / 2]
}

fn tile_at(cloud: Tree, point: Point) -> Tile? {
  // A bend in a scan line is flat too, but only has neighbors on two sides.
  var points: List<Point> = [point], spacing = 0.0
  for next in cloud.nearest_points(point, max_neighbors)[1..] {
    distance = (next - point).length()
    if points.size < tile_size and points.all(other => (next - other).length() >= distance) {
      points.push(next)
      spacing = distance
    }
  }

  if points.size < tile_size { return none }
  [thin, middle, long] = axes_around(points)
  if is_flat(thin, middle, long) { Tile { point, normal: thin.direction, spacing } } else { none }
}

fn is_flat(thin: Axis, middle: Axis, long: Axis) -> Bool {
  middle.value > line_ratio * long.value and thin.value <= max_tilt * max_tilt * middle.value
}

fn Tile.is_parallel_to(self, other: Tile) -> Bool {
  @normal.cross(other.normal).length_squared() <= max_tilt * max_tilt
}

// Returns at how many different depths there are tiles that are parallel to this one.
fn count_levels(own: Tile, tiles: [Tile]) -> Size {
  depths = tiles
    .filter(tile => tile.is_parallel_to(own))
    .map(tile => (tile.point - own.point).dot(own.normal))
    .sorted()
  var levels: Size = 1
  for i in 1..depths.size {
    if depths[i] - depths[i - 1] > own.spacing { levels += 1 }
  }

  levels
}
