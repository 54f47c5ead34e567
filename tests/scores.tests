// Tests of the overlap and the score at a pose that's only measured.
import icp { Options, Point, Pose }
import vectors { vec3 }

const lone_point = [Point.zero()]
const no_rounds = Options { max_iterations: 0 }

fn on_x_axis(count: Size, x: F64) -> List<Point> { List.filled(count, vec3(x, 0.0, 0.0)) }

const ten_points = on_x_axis(6, 1.0) + on_x_axis(2, 2.0) + on_x_axis(2, 10.0)
const near_matches = on_x_axis(5, 0.0) + on_x_axis(5, 0.0005)

test "a single overlap comes back as that of the pairs, with its score" {
  found = icp.align(ten_points, lone_point, Pose {}, 0.83, no_rounds)
  expect found.overlap == 0.8 and found.score.to_fixed(4) == "1.8488"
}

test "an error under the precision counts as the precision, but only in the score" {
  found =
    icp.align(near_matches, lone_point, Pose {}, 1.0, Options { ..no_rounds, precision: 0.001 })
  expect found.error.to_fixed(6) == "0.000354" and found.score == 0.001
  expect icp.align(lone_point, lone_point, Pose {}, 1.0).score == 0.000001
}

test "a precision has to be a number from 0 to 1e100" {
  good = Options { precision: each(0.0, 1e100) }
  expect icp.align(lone_point, lone_point, Pose {}, 1.0, good).score == good.precision
  bad = Options { precision: each(-1.0, 1.1e100, F64.infinity(), F64.nan()) }
  expect icp.align(lone_point, lone_point, Pose {}, 1.0, bad) fails :bad_precision
}
