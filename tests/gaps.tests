// Tests of the warning for two scans in lines, when the lines don't coincide.
import icp { Options, Point, Pose }
import ./cross_sections { end_wall, expect_only_slide, is_slide_along_x, sections }
import ./shapes { hills }

const no_search = Options { max_iterations: 0 }

test "an end wall holds a corridor, although the source's sections are between the target's" {
  (count, gap, first) = each((38, 0.25, 0.125), (19, 0.52, 0.07))
  source = end_wall() + sections(count, gap, first)
  found = icp.align(source, end_wall() + sections(20, 0.5), Pose {}, 1.0)
  expect found.free_motions.is_empty() and found.warning() is none
}

fn ground_in_lines(count: Size, first: F64) -> List<Point> {
  List.filled_by(count * 1001, i => {
    point = hills(first + 0.1 * F64(i / 1001), 0.002 * F64(i % 1001) - 1.0)
    Point { ..point, z: point.z + 2.0 }
  })
}

test "hills hold lines that are halfway between the target's" {
  (source, target) = (ground_in_lines(20, -0.95), ground_in_lines(21, -1.0))
  expect icp.align(source, target, Pose {}, 1.0, no_search).free_motions.is_empty()
}

test "a corridor can't turn, although only one of the sections coincides" {
  free = icp.align(sections(5, 1.1, -0.2), sections(5, 1.0), Pose {}, 1.0).free_motions
  expect free is [slide] and is_slide_along_x(slide)
}

test "a corridor can slide although the source's sections go on past the target's" {
  expect_only_slide(each(sections(20, 0.5), sections(38, 0.25, 0.125)), sections(15, 0.5))
}
