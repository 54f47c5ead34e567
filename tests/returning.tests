// Tests that a clean surface that's aligned with itself comes back, along every motion that isn't
// warned of. They use grids, where a search is likeliest to get caught between the samples.
import icp { Alignment, Point, Pose, Rotation }
import math { tau }
import vectors { vec3 }
import ./cross_sections { is_slide_along_x, sections }
import ./shapes { disagreement }

const along_x = vec3(1.0, 0.0, 0.0)

// An oval duct along x, whose width swells and shrinks. Its rings are 2.5 cm apart.
fn duct(rings: Size) -> List<Point> {
  List.filled_by(rings * 100, i => {
    (x, angle) = (F64(i / 100) / 40.0, tau * F64(i % 100) / 100.0)
    size = 1.0 + 0.2 * (4.0 * x).sin()
    vec3(x, 0.5 * size * angle.cos(), 0.35 * size * angle.sin())
  })
}

fn roll(degrees: F64, through: Point = Point.zero()) -> Pose {
  rotation = Rotation.about(along_x, degrees.to_radians())
  Pose { rotation, shift: through - rotation.apply(through) }
}

fn expect_back(found: Alignment, cloud: [Point]) {
  expect disagreement(found.pose, Pose {}, cloud) < 0.001
  expect found.warning() is none
}

test "a long duct doesn't stay rolled" {
  (rings, degrees, least, most) = each(
    (240, 10.0, 0.9, 0.9),
    (240, 3.0, 0.9, 0.9),
    (240, 10.0, 1.0, 1.0),
    (240, 10.0, 0.3, 1.0),
    (800, 10.0, 0.9, 0.9),
  )

  cloud = duct(rings)
  expect_back(icp.align_between(cloud, cloud, roll(degrees), least, most), cloud)
}

test "a long corridor doesn't stay rolled, and can only slide" {
  set_time_limit(120s)
  cloud = sections(1200, 0.05, 0.0, 5)
  found = icp.align(cloud, cloud, roll(3.0, vec3(0.0, 0.0, 1.4)), 0.9)
  expect disagreement(found.pose, Pose { shift: along_x * found.pose.shift.x }, cloud) < 0.001
  expect found.free_motions is [slide] and is_slide_along_x(slide)
}
