// Tests of the warning for a target that has the same spots several times over.
import icp { Point, Pose }
import random
import ./forms { Form }
import ./shapes { nudge, random_point }

fn repeated(points: [Point], times: Size) -> List<Point> {
  points.flat_map(point => List.filled(times, point))
}

test "a mesh of a corridor can slide, although it lists each corner six times" {
  var rng = random.new(1)
  mesh = repeated(Form.corridor.scan(edit rng, 300, 0.005), 6)
  Form.corridor.expect_symmetry(edit rng, Form.corridor.scan(edit rng, 300, 0.005), mesh, 0.9)
}

test "repeating any of the target's points changes no free motion" (seed: u32, is_in_lines: Bool) {
  var rng = random.new(seed)
  form = Form.all[rng.below(Form.all.size)]
  surface = if is_in_lines {
    form.in_lines(:along_u, 8, 0.5)
  } else {
    form.scan(edit rng, 500, 0.005)
  }

  once = surface + form.strays(edit rng, 25)
  var again = rng.sample(once, 1 + rng.below(once.size))
  again = repeated(again, 1 + rng.below(12))
  rng.shuffle(edit again)

  (source, start) = (form.scan(edit rng, 100, 0.005), nudge(edit rng, 0.03))
  expect icp.align(source, once + again, start, 0.9).free_motions
    == icp.align(source, once, start, 0.9).free_motions
}

test "measuring each spot several times doesn't change a surface's free motions" (seed: u32) {
  var rng = random.new(seed)
  surfaces = Form.all.filter(form => form != :wire)
  form = surfaces[rng.below(surfaces.size)]
  (times, noise) = (2 + rng.below(20), 0.003 * rng.float())
  target = repeated(form.scan(edit rng, 500, 0.0), times)
    .map(spot => spot + random_point(edit rng) * noise)
  form.expect_symmetry(edit rng, form.scan(edit rng, 300, noise), target, 0.9)
}
