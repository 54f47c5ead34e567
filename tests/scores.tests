// Tests of the overlap and the score at a pose that's only measured.
import icp { Alignment, Options, Point, Pose }
import vectors { vec3 }
import ./motions { no_rounds }

const lone_point = [Point.zero()]

fn on_x_axis(count: Size, x: F64) -> List<Point> { List.filled(count, vec3(x, 0.0, 0.0)) }

const ten_points = on_x_axis(6, 1.0) + on_x_axis(2, 2.0) + on_x_axis(2, 10.0)
const near_matches = on_x_axis(5, 0.0) + on_x_axis(5, 0.0005)

test "a single overlap comes back as that of the pairs, with its score" {
  found = icp.align(ten_points, lone_point, Pose {}, 0.83, no_rounds)
  expect found.overlap == 0.8 and found.score.to_fixed(4) == "1.8488"
}

test "an error under the precision counts as the precision, but only in the score" {
  found =
    icp.align(near_matches, lone_point, Pose {}, 1.0, Options { ..no_rounds, precision: 0.001 })
  expect found.error.to_fixed(6) == "0.000354" and found.score == 0.001
  expect icp.align(lone_point, lone_point, Pose {}, 1.0).score == 0.000001
}

test "a precision has to be a number from 0 to 1e100" {
  good = Options { precision: each(0.0, 1e100) }
  expect icp.align(lone_point, lone_point, Pose {}, 1.0, good).score == good.precision
  bad = Options { precision: each(-1.0, 1.1e100, F64.infinity(), F64.nan()) }
  expect icp.align(lone_point, lone_point, Pose {}, 1.0, bad) fails :bad_precision
}

fn measured(source: [Point], least: F64, most: F64, precision: F64 = 1e-6) -> Alignment {
  icp.align_between(source, lone_point, Pose {}, least, most, Options { ..no_rounds, precision })
}

test "with no rounds, a range gives the start and its best number of pairs" {
  found = measured(ten_points, 0.3, 1.0)
  expect found.pose == Pose {} and not found.is_converged
  expect found.pairs.size == 8 and found.overlap == 0.8
  expect found.error.to_fixed(4) == "1.3229" and found.score.to_fixed(4) == "1.8488"
}

test "an end of the range wins if the best number is past it" {
  (least, most, count, score) = each((0.3, 0.7, 7, "2.0408"), (0.9, 1.0, 9, "4.1684"))
  found = measured(ten_points, least, most)
  expect found.pairs.size == count and found.score.to_fixed(4) == score
}

test "only the lowest of several numbers is warned of, beside the other reasons" {
  (least, most) = each((0.3, 1.0), (0.3, 0.7), (0.9, 1.0), (0.9, 0.9), (0.86, 0.94))
  found = measured(ten_points, least, most)
  expect found.may_overlap_less == ((least, most) == (0.9, 1.0))
  ending = if found.may_overlap_less {
    "; the clouds may overlap less than the range allows"
  } else {
    ""
  }

  expect found.warning() is some(text) and text.ends_with("after max_iterations rounds{ending}")
}

test "of numbers that tie, the largest wins" {
  source = [vec3(1.0, 0.0, 0.0), vec3(9.0, 2.0, 0.0), vec3(9.0, 0.0, 2.0), vec3(2.0, 9.0, 0.0)]
  (one, found) = (measured(source, 0.25, 0.75), measured(source, 0.25, 1.0))
  expect one.pairs.size == 1 and one.score == 8.0
  expect found.pairs.size == 4 and found.score == 8.0
}

test "the precision sets which matches count as exact" {
  (fine, coarse) = (measured(near_matches, 0.3, 1.0), measured(near_matches, 0.3, 1.0, 0.001))
  expect fine.pairs.size == 5 and fine.error == 0.0
  expect coarse.pairs.size == 10 and coarse.error.to_fixed(6) == "0.000354"
  expect coarse.score == 0.001
}

test "each end of a range is refused where a single overlap would be" {
  bad = each(0.0, -0.5, 1.1, F64.nan())
  expect measured(ten_points, bad, 1.0) fails :bad_overlap
  expect measured(ten_points, 0.5, bad) fails :bad_overlap
  expect measured(ten_points, 0.04, 1.0) fails :no_pairs
  expect measured(ten_points, 0.3, 1.0, -1.0) fails :bad_precision
}

test "a least that's over the most is refused, even if they round to the same number" {
  expect measured(ten_points, each(0.8, 0.51), 0.5) fails :least_over_most
}
