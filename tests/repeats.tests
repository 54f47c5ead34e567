// Tests of the warning for a target that has the same spots several times over.
import icp { Point, Pose }
import random { Rng }
import vectors { vec3 }
import ./forms { Form }
import ./motions { has_slide }
import ./shapes { along_y, nudge, random_point }

fn repeated(points: [Point], times: Size) -> List<Point> {
  points.flat_map(point => List.filled(times, point))
}

test "a mesh of a corridor can slide, although it lists each corner six times" {
  var rng = random.new(1)
  mesh = repeated(Form.corridor.scan(edit rng, 300, 0.005), 6)
  Form.corridor.expect_symmetry(edit rng, Form.corridor.scan(edit rng, 300, 0.005), mesh, 0.9)
}

test "repeating any of the target's points changes no free motion" (seed: u32, is_in_lines: Bool) {
  var rng = random.new(seed)
  form = Form.draw(edit rng)
  surface = if is_in_lines {
    form.in_lines(:along_u, 8, 0.5)
  } else {
    form.scan(edit rng, 500, 0.005)
  }

  once = surface + form.strays(edit rng, 25)
  var again = rng.sample(once, 1 + rng.below(once.size))
  again = repeated(again, 1 + rng.below(12))
  rng.shuffle(edit again)

  (source, start) = (form.scan(edit rng, 100, 0.005), nudge(edit rng, 0.03))
  expect icp.align(source, once + again, start, 0.9).free_motions
    == icp.align(source, once, start, 0.9).free_motions
}

test "measuring each spot several times doesn't change a surface's free motions" (seed: u32) {
  var rng = random.new(seed)
  form = Form.draw_surface(edit rng)
  (times, noise) = (2 + rng.below(20), 0.003 * rng.float())
  target = repeated(form.scan(edit rng, 500, 0.0), times)
    .map(spot => spot + random_point(edit rng) * noise)
  form.expect_symmetry(edit rng, form.scan(edit rng, 300, noise), target, 0.9)
}

// Eight treads and eight risers of 0.2, which rise along x and are 2 wide.
fn stairs(edit rng: Rng, size: Size) -> List<Point> {
  List.filled_by(size, _ => {
    (along, y) = (3.2 * rng.float(), 2.0 * rng.float())
    (step, rest) = ((along / 0.4).floor(), along.floor_mod(0.4))
    vec3(0.2 * step + min(rest, 0.2), y, 0.2 * step + max(rest - 0.2, 0.0))
  })
}

fn expect_stairs_slide(source: [Point], target: [Point]) {
  free = icp.align(source, target, Pose { shift: vec3(0.0, 0.15, 0.0) }, 0.9).free_motions
  expect has_slide(free, along_y, 5.0.to_radians())
}

test "stairs can slide although some of their spots were measured twice" {
  set_time_limit(300s)
  (repeats, noise) = each((750, 1e-6), (1500, 1e-6), (750, 0.0005))
  var rng = random.new(each(0..20))
  (source, target) = (stairs(edit rng, 3000), stairs(edit rng, 3000))
  again = target[..repeats].map(spot => spot + random_point(edit rng) * noise)
  expect_stairs_slide(source, target + again)
}

// Measures any share of the spots again, up to 60 times each. The noise may be along one ray.
fn partly_repeated(edit rng: Rng, spots: [Point]) -> List<Point> {
  times = 60.0.pow(rng.float()).to_int_clamped(1, 60)
  count = 1 + rng.below(min(spots.size, 2 * spots.size / times))
  (noise, is_along_ray) = (0.0005 * 0.001.pow(rng.float()), rng.chance(0.5))
  ray = random_point(edit rng).normalize() else panic("a direction of length 0")
  spots + repeated(spots[..count], times).map(spot => {
    spot + (if is_along_ray { ray * rng.normal() } else { random_point(edit rng) }) * noise
  })
}

test "stairs can slide whatever share of their spots is repeated, and however often" (seed: u32) {
  var rng = random.new(seed)
  target = partly_repeated(edit rng, stairs(edit rng, 3000))
  expect_stairs_slide(rng.sample(target, 300), target)
}

test "repeating any share of the spots doesn't change a surface's free motions" (seed: u32) {
  var rng = random.new(seed)
  (form, noise) = (Form.draw_surface(edit rng), 0.005 * rng.float())
  target = partly_repeated(edit rng, form.scan(edit rng, 1000, noise))
  form.expect_symmetry(edit rng, form.scan(edit rng, 300, noise), target, 0.9)
}
