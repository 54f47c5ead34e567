// Tests of the warning when the overlap is put too high, so that some of the kept points are past
// the target's edge.
import icp { Pose }
import random
import vectors { vec3 }
import ./forms { Form }
import ./motions { is_only_slide }
import ./shapes { along_y, scan }

test "a corridor can slide although the source is longer than the target" {
  var rng = random.new(1)
  source = Form.corridor.scan(edit rng, 2000, 0.005)
  target = Form.corridor.scan(edit rng, 5000, 0.005).filter(point => point.y.abs() < 3.0)
  expect is_only_slide(icp.align(source, target, Pose {}, each(0.9, 1.0)).free_motions, along_y)
}

test "points that have no counterpart don't change a form's free motions" (seed: u32) {
  var rng = random.new(seed)
  form = Form.draw(edit rng)
  (covered, noise) = (0.75 + 0.2 * rng.float(), 0.005 * rng.float())
  target = scan(edit rng, 1500, noise, (u, v) => form.at(u, covered * v))
  overlap = covered + (1.0 - covered) * rng.float().sqrt()
  form.expect_symmetry(edit rng, form.scan(edit rng, 300, noise), target, overlap)
}
