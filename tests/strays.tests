// Tests of the warning for scans that have stray points in the air, or few points on each face.
import icp { Point, Pose }
import random { Rng }
import vectors { vec3 }
import ./forms { Form, Pattern }
import ./motions { is_only_slide }
import ./shapes { along_y, in_cube, random_point, scan }

// Stretches the corridor's form to 10 long, 2.4 wide and 2.8 high.
const half_sizes = vec3(1.2, 1.25, 1.4)

fn corridor(edit rng: Rng, size: Size, strays: Size) -> List<Point> {
  cloud = Form.corridor.scan(edit rng, size, 0.005) + Form.corridor.strays(edit rng, strays)
  cloud.map(point => point * half_sizes)
}

fn end_wall(edit rng: Rng, size: Size) -> List<Point> {
  scan(edit rng, size, 0.005, (u, v) => vec3(u, 4.0, v) * half_sizes)
}

test "a corridor with strays in its air can slide" {
  var rng = random.new(each(0..3))

  // An overlap that's too high keeps many pairs of strays.
  (strays, overlap) = each((900, 0.75), (900, 0.95), (1500, 0.65))
  (source, target) = (corridor(edit rng, 3000, strays), corridor(edit rng, 3000, strays))
  expect is_only_slide(icp.align(source, target, Pose {}, overlap).free_motions, along_y)
}

test "strays are left out in any unit of length" {
  var rng = random.new(1)
  size = each(1e-90, 1e90)
  clouds = [0, 1].map(_ => corridor(edit rng, 1000, 300).map(point => point * size))
  expect is_only_slide(icp.align(clouds[0], clouds[1], Pose {}, 0.75).free_motions, along_y)
}

test "an end wall still holds a corridor that has strays" {
  var rng = random.new(each(0..3))
  clouds = [0, 1].map(_ => corridor(edit rng, 3000, 1500) + end_wall(edit rng, 200))
  expect icp.align(clouds[0], clouds[1], Pose {}, 0.65).free_motions.is_empty()
}

test "strays don't change a surface's free motions" (seed: u32) {
  var rng = random.new(seed)
  form = Form.draw_surface(edit rng)
  (strays, noise) = (rng.below(61), 0.005 * rng.float())
  source = form.scan(edit rng, 300, noise) + form.strays(edit rng, strays)
  target = form.scan(edit rng, 1500, noise) + form.strays(edit rng, 5 * strays)
  form.expect_symmetry(edit rng, source, target, 290.0 / F64(source.size))
}

test "a noisy surface keeps its free motions with half as many strays as points" {
  var rng = random.new(each(0..2))
  form = each(Form.plane, Form.cylinder, Form.ridges, Form.corridor)
  source = form.scan(edit rng, 300, 0.01) + form.strays(edit rng, 150)
  target = form.scan(edit rng, 1500, 0.01) + form.strays(edit rng, 750)
  form.expect_symmetry(edit rng, source, target, 0.65)
}

test "strays are left out even if they have most of the kept pairs" {
  var rng = random.new(1)
  (surface, strays) = (corridor(edit rng, 3000, 0), corridor(edit rng, 0, 900))
  source = surface[..300] + strays
  expect is_only_slide(icp.align(source, surface + strays, Pose {}, 1.0).free_motions, along_y)
}

test "a corridor can slide although every patch of it has a corner" {
  var rng = random.new(each(0..8))
  size = each(150, 400)
  (source, target) = (corridor(edit rng, size, 0), corridor(edit rng, size, 0))
  expect is_only_slide(icp.align(source, target, Pose {}, 0.9).free_motions, along_y)
}

test "bushes hold a lawn, since they're denser than strays" {
  var rng = random.new(each(0..3))
  clouds = [500, 1500].map(size => {
    lawn = scan(edit rng, size, 0.005, (u, v) => vec3(3.0 * u, 3.0 * v, 0.0))
    lawn + List.filled_by(size, i => {
      random_point(edit rng) * 0.4 + vec3(if i % 2 == 0 { 1.5 } else { -1.5 }, 0.0, 1.6)
    })
  })

  expect icp.align(clouds[0], clouds[1], Pose {}, 0.95).free_motions.is_empty()
}

test "a lump isn't taken for strays because a little of it is a surface" {
  var rng = random.new(1)
  label = scan(edit rng, 100, 0.0, (u, v) => vec3(0.1 * u, 0.1 * v, 1.0))
  cloud = List.filled_by(900, _ => in_cube(edit rng)) + label
  expect icp.align(cloud, cloud, Pose {}, 1.0).free_motions.is_empty()
}

test "a curved surface that's scanned in lines keeps its free motions with one stray in twenty" {
  var rng = random.new(1)
  (form, pattern) = (each(Form.sphere, Form.cylinder, Form.ramp), each(Pattern.all))
  target = form.in_lines(pattern, 16, 0.5) + form.strays(edit rng, 240)
  source = form.scan(edit rng, 300, 0.0) + form.strays(edit rng, 15)
  form.expect_symmetry(edit rng, source, target, 0.9)
}
