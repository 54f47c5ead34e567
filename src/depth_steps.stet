// Finds the steps that a cloud's depths were rounded to, as a depth camera's are.
//
// Rounding turns a slope into terraces. A patch on one of them is perfectly flat, so its fit can't
// tell that it faces the wrong way.
import math
import parallel
import random
import ./kd_tree { Tree }
import ./pose { Point }
import ./surface { axes_around, line_ratio, patch_size }

// A terrace is looked for at this many points.
const probes = 200

// A terrace's variance across its plane is under this share of its least variance within it. That
// leaves room for coordinates that were stored as F32s.
const terrace_ratio = 1e-6

// Returns a typical step from one terrace to the next, along their normal. It's none unless the
// cloud lies in three or more flat layers, which are farther apart than their own points.
pub fn depth_step(cloud: Tree) -> Point? {
  var rng = random.new(0)
  for probe in rng.sample(cloud.points, probes) {
    points = cloud.nearest_points(probe, patch_size)
    [thin, middle, long] = axes_around(points)
    if middle.value > line_ratio * long.value and thin.value <= terrace_ratio * middle.value {
      min_gap = (long.value / F64(points.size)).sqrt()
      depths = cloud.points.map(point => (point - probe).dot(thin.direction))
      return thin.direction * try typical_gap(depths, min_gap)
    }
  }

  none
}

// Returns none unless most of the depths' range is in two or more gaps that are over `min_gap`.
fn typical_gap(take depths: List<F64>, min_gap: F64) -> F64? {
  parallel.sort_with(edit depths, (a, b) => a < b)
  gaps =
    List.filled_by(depths.size - 1, i => depths[i + 1] - depths[i]).filter(gap => gap > min_gap)
  range = depths[depths.size - 1] - depths[0]
  if gaps.size < 2 or math.sum_of(gaps, gap => gap) < 0.5 * range { return none }
  gaps.sorted()[gaps.size / 2]
}
