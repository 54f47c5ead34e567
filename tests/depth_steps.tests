// Tests of the warning for a target whose depths are rounded to steps, as a depth camera's are.
import icp { Point, Pose }
import random
import vectors { vec3 }
import ./forms { Form }
import ./shapes { random_point }

// The middle of a camera's picture of a wall, which is 2 m away along z. Its pixels are 3.5 mm
// apart there, and its depths go in steps of 12 mm.
fn wall(normal: Point) -> List<Point> {
  List.filled_by(160 * 120, i => {
    ray = vec3(F64(i % 160 - 80) / 580.0, F64(i / 160 - 60) / 580.0, 1.0)
    ray * ((2.0 * normal.z / ray.dot(normal) / 0.012).round() * 0.012)
  })
}

test "a wall can slide within itself, although a depth camera sees it as terraces" {
  var rng = random.new(1)
  tilt = each(0.3, 0.6)
  normal = vec3(0.8 * tilt.sin(), 0.6 * tilt.sin(), tilt.cos())
  target = wall(normal)
  free = icp.align(rng.sample(target, 300), target, Pose {}, 0.9).free_motions
  expect free is [:slide(first), :slide(second), :turn(_)]
    and first.direction.cross(second.direction).cross(normal).length() < 0.05
}

test "rounding the depths doesn't change a surface's free motions" (seed: u32) {
  expect_symmetry_when_rounded(seed)
}

test "narrow terraces on separate ridges aren't taken for the lines of one surface" {
  expect_symmetry_when_rounded(8195)
}

fn expect_symmetry_when_rounded(seed: u32) {
  var rng = random.new(seed)
  form = Form.draw_surface(edit rng)
  view = random_point(edit rng).normalize() else panic("a direction of length 0")
  step = 0.01 + 0.02 * rng.float()
  target = form.scan(edit rng, 20_000, 0.0).map(point => {
    depth = point.dot(view)
    point + view * ((depth / step).round() * step - depth)
  })

  form.expect_symmetry(edit rng, form.scan(edit rng, 200, 0.0), target, 0.9)
}
