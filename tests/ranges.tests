// Tests of the search for a pose and an overlap together.
import icp { Alignment, Point, Pose }
import vectors { vec3 }
import ./shapes { grid }

const offset = vec3(0.06, 0.04, 0.0)

fn ground(x: F64, y: F64) -> Point {
  vec3(x, y, 2.0 + 0.2 * (5.0 * x).sin() * (4.0 * y + 0.5).cos() + 0.15 * (4.0 * y + 3.0 * x).sin())
}

// The grid has this many points on a side, and its x goes from `from` to 2 more.
fn ground_grid(side: Size, from: F64) -> List<Point> {
  grid(side - 1, (u, v) => ground(from + 1.0 + u, v))
}

fn less(points: [Point], shift: Point) -> List<Point> { points.map(point => point - shift) }

fn align_ground(side: Size, from: F64, least: F64 = 0.3, most: F64 = 1.0) -> Alignment {
  source = less(ground_grid(side, from), offset)
  icp.align_between(source, ground_grid(81, -1.0), Pose {}, least, most)
}

test "a least that's over the truth is warned of" {
  found = align_ground(64, 0.0, 0.6, 1.0)
  expect found.pairs.size == 2458 and found.may_overlap_less
  expect found.warning()
    == "the pose isn't certain: the clouds may overlap less than the range allows"
}

test "a range that allows one number gives the answer of that single overlap" {
  found = align_ground(64, 0.0, 0.6, each(0.6, 0.6002))
  expect found == icp.align(less(ground_grid(64, 0.0), offset), ground_grid(81, -1.0), Pose {}, 0.6)
  expect found.warning() is none
}
