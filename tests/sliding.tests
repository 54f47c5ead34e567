// Tests of the warning about motions that the data can't determine.
import icp { FreeMotion, Options, Point, Pose, Slide, Turn }
import random
import vectors { vec3 }
import ./forms { Form, Pattern }
import ./motions { count_slides_and_turns }
import ./shapes { is_close, is_parallel, moved, nudge, random_point, random_pose, scan, up }

data Free { slides: List<Slide> = [], turns: List<Turn> = [] }

// Aligns two scans of a form that's been scaled and put anywhere, and returns the free motions in
// the form's own coordinates.
fn free_of(form: Form, noise: F64 = 0.0, size: F64 = 1.0) -> Free {
  var rng = random.new(Int(form)), free = Free {}
  place = random_pose(edit rng)
  target =
    moved(scan(edit rng, 1500, noise, (u, v) => form.at(u, v)), place).map(point => point * size)
  source = scan(edit rng, 300, noise, (u, v) => form.at(u, v)).map(point => point * size)
  rough = nudge(edit rng, 0.03).then(place)
  found = icp.align(source, target, Pose { ..rough, shift: rough.shift * size }, 0.9)

  back = place.inverse()
  for motion in found.free_motions {
    match motion {
      :slide(slide) =>
        free.slides.push(Slide { ..slide, direction: back.rotation.apply(slide.direction) })
      :turn(turn) => {
        (axis, through) = (back.rotation.apply(turn.axis), back.apply(turn.through / size))
        free.turns.push(Turn { ..turn, axis, through, pitch: turn.pitch / size })
      }
    }
  }

  free
}

fn is_about_z(turn: Turn) -> Bool {
  is_parallel(turn.axis, up, 0.03) and turn.through.cross(up).length() < 0.03
}

test "each form has just the free motions of its symmetry, with or without noise" {
  form = each(Form.all)
  free = free_of(form, each(0.0, 0.015))
  expect (free.slides.size, free.turns.size) == (form.slides, form.turns)
}

test "any even scan of a form has just the free motions of its symmetry" (seed: u32) {
  var rng = random.new(seed)
  form = Form.draw(edit rng)
  (size, noise) = (500 + rng.below(1500), 0.01 * rng.float())
  (source, target) = (form.scan(edit rng, 300, noise), form.scan(edit rng, size, noise))
  form.expect_symmetry(edit rng, source, target, 0.9)
}

test "scanning a surface in lines doesn't change its free motions" (seed: u32, pattern: Pattern) {
  var rng = random.new(seed)
  form = Form.draw_surface(edit rng)
  (lines, noise) = (16 + rng.below(12), 0.002 * F64(rng.below(2)))
  place = random_pose(edit rng)
  target = form.in_lines(pattern, lines, 0.5)
    .map(point => place.apply(point) + random_point(edit rng) * noise)
  source = if rng.chance(0.5) {
    rng.sample(form.in_lines(pattern, lines, rng.float()), 300)
  } else {
    scan(edit rng, 300, noise, (u, v) => form.at(u, v))
  }

  free = icp.align(source, target, place, 0.9).free_motions
  form.expect_counts(free)
}

test "a ramp that's scanned in lines that fan out can turn, with grip to spare" {
  var rng = random.new(each(0..3))
  target = Form.ramp.in_lines(:along_v, each(14, 16, 20), 0.5)
  free = icp.align(Form.ramp.scan(edit rng, 300, 0.0), target, Pose {}, 0.9).free_motions
  expect free is [:turn(turn)] and turn.grip < 0.08
  expect Form.ramp.departure(free[0], Pose {}) < 0.05
}

test "the unit of length makes no difference" {
  form = each(Form.cylinder, Form.corner)
  free = free_of(form, 0.005, each(1e-90, 1000.0, 1e90))
  expect (free.slides.size, free.turns.size) == (form.slides, form.turns)
}

test "a plane slides within itself, and turns about its normal" {
  free = free_of(:plane)
  expect is_parallel(free.slides[0].direction.cross(free.slides[1].direction), up, 1e-6)
  expect is_parallel(free.turns[0].axis, up, 1e-6)
}

test "a pipe slides along its axis, and turns about it" {
  free = free_of(each(Form.cylinder, Form.wire))
  expect is_parallel(free.slides[0].direction, up, 0.01) and is_about_z(free.turns[0])
}

test "a dome turns about the center of its sphere, and not that of its points" {
  for turn in free_of(:dome).turns {
    expect is_close(turn.through.cross(turn.axis), Point.zero(), 0.01) and turn.pitch.abs() < 0.01
  }
}

test "a spiral ramp turns like a screw" {
  turn = free_of(:ramp).turns[0]
  expect is_about_z(turn) and turn.pitch.is_near(0.3, 0.01)
}

test "only the kept pairs count, so a patch of floor slides although its room has walls" {
  var rng = random.new(1)
  room = scan(edit rng, 6000, 0.0, shapes.corner)
  floor = scan(edit rng, 200, 0.0, (u, v) => vec3(0.6 + 0.2 * u, 0.6 + 0.2 * v, 0.0))
  expect icp.align(floor, room, Pose {}, 1.0).free_motions.size == 3
}

test "a line of points on a floor can also roll" {
  var rng = random.new(2)
  floor = scan(edit rng, 1000, 0.0, shapes.plane)
  line = scan(edit rng, 50, 0.001, (u, _) => vec3(0.8 * u, 0.0, 0.0))
  expect icp.align(line, floor, Pose {}, 1.0).free_motions.size == 4
}

test "too few pairs leave motions free, whatever the surface" {
  var rng = random.new(3)
  target = scan(edit rng, 1000, 0.0, shapes.hills)
  count = each(1..6)
  expect icp.align(target[..count], target, Pose {}, 1.0).free_motions.size >= 6 - count
}

test "a corridor that's too sparse for good normals still gets a warning" {
  var rng = random.new(each(0..50))
  (source, target) =
    (scan(edit rng, 50, 0.0, shapes.corridor), scan(edit rng, 100, 0.0, shapes.corridor))
  expect icp.align(source, target, nudge(edit rng, 0.05), 0.9).warning() is not none
}

test "scattered points and landmarks are held, but one alone can turn" {
  var rng = random.new(4)
  size = each(1, 8, 300)
  points = List.filled_by(size, _ => random_point(edit rng))
  expect icp.align(points, points, Pose {}, 1.0).free_motions.size == if size == 1 { 3 } else { 0 }
}

test "a scan can turn any way about a target that's all one point" {
  var rng = random.new(1)
  blank_frame = List.filled(1000, Point.zero())
  free = icp.align(Form.hills.scan(edit rng, 300, 0.0), blank_frame, Pose {}, 0.9).free_motions
  expect free is [:turn(_), :turn(_), :turn(_)]
}

test "any source can turn about a lone point or a straight wire" (seed: u32, is_wire: Bool) {
  var rng = random.new(seed)
  target = if is_wire { Form.wire.scan(edit rng, 1000, 0.0) } else { [Point.zero()] }
  form = Form.draw(edit rng)
  source = form.scan(edit rng, 1 + rng.below(300), 0.05 * rng.float())
  free = icp.align(source, target, nudge(edit rng, 0.1), 1.0).free_motions
  turns = free.filter_map(motion => if motion is :turn(turn) { some(turn) } else { none })
  if is_wire {
    expect turns.any(turn => is_about_z(turn)) or turns.size == 3
  } else {
    expect turns.size == 3 and turns.all(turn => is_close(turn.through, Point.zero()))
  }
}

test "min_grip sets how gentle a slope still holds" {
  var rng = random.new(5)
  gentle = scan(edit rng, 500, 0.0, (u, v) => shapes.hills(u, v) * vec3(1.0, 1.0, 0.1))
  expect icp.align(gentle, gentle, Pose {}, 1.0).free_motions.size == 3
  expect icp.align(gentle, gentle, Pose {}, 1.0, Options { min_grip: 0.01 }).free_motions.is_empty()
  bad = Options { min_grip: each(F64.nan(), 0.0, 1.5) }
  expect icp.align(gentle, gentle, Pose {}, 1.0, bad) fails :bad_min_grip
}

test "by default, a slope holds once 12% of a slide goes across it" {
  // Each side of this roof has a normal whose x is the grip.
  grip = each(0.11, 0.135)
  roof = shapes.grid(60, (u, v) => vec3(u, v, u.abs() * grip.asin().tan()))
  (slides, _) = count_slides_and_turns(icp.align(roof, roof, Pose {}, 1.0).free_motions)
  expect slides == if grip < 0.12 { 2 } else { 1 }
}

test "noise doesn't hold a plane, however low min_grip is" {
  var rng = random.new(each(0..3))
  floor = scan(edit rng, 1000, 0.01, shapes.plane)
  expect icp.align(floor, floor, Pose {}, 1.0, Options { min_grip: 1e-6 }).free_motions.size == 3
}

test "noise doesn't hold a wire, however low min_grip is" {
  var rng = random.new(1)
  (source, target) = (Form.wire.scan(edit rng, 300, 0.005), Form.wire.scan(edit rng, 1500, 0.005))
  expect icp.align(source, target, Pose {}, 0.9, Options { min_grip: 0.02 }).free_motions.size == 2
}

table Outline | motions: Size {
  wire        | 2
  rails       | 1
  ring        | 1
}

fn Outline.at(self, u: F64, v: F64) -> Point {
  match self {
    :wire => vec3(u, 0.0, 0.0)
    :rails => vec3(u, 0.5.copysign(v), 0.0)
    :ring => shapes.cylinder(u, 0.0)
  }
}

test "a noisy outline keeps its free motions at any min_grip" (seed: u32, outline: Outline) {
  var rng = random.new(seed)
  noise = 0.001 + 0.004 * rng.float()
  clouds = [300, 1500].map(size => scan(edit rng, size, noise, (u, v) => outline.at(u, v)))
  options = Options { min_grip: 0.1.pow(1.0 + 5.0 * rng.float()) }
  free = icp.align(clouds[0], clouds[1], Pose {}, 0.9, options).free_motions
  expect free.size == outline.motions
}

test "noise of a fiftieth of its width doesn't hold a surface" {
  var rng = random.new(each(0..2))
  form = each(Form.plane, Form.dome, Form.cone, Form.ridges)
  (source, target) = (form.scan(edit rng, 300, 0.04), form.scan(edit rng, 1500, 0.04))
  expect icp.align(source, target, Pose {}, 0.9).free_motions.size == form.slides + form.turns
}

test "a noisy mesh can slide, although it repeats each corner" {
  var rng = random.new(1)
  repeats = each(2, 3, 6)
  mesh = scan(edit rng, 1500, 0.015, shapes.plane).flat_map(corner => List.filled(repeats, corner))
  expect icp.align(rng.sample(mesh, 300), mesh, Pose {}, 1.0).free_motions.size == 3
}

test "the warning names each free motion" {
  floor = shapes.grid(10, shapes.plane)
  expect icp.align(floor, floor, Pose {}, 1.0).warning()
    == "the pose isn't certain: it can slide along (1, 0, 0); it can slide along (0, 1, 0); it can turn about (0, 0, 1) through (0, 0, 0)"

  screw: FreeMotion =
    :turn(Turn { axis: up, through: vec3(-1e-9, 2.0, 0.0), pitch: 0.3, grip: 0.0 })
  expect "{screw}" == "turn about (0, 0, 1) through (0, 2, 0), advancing 0.3 a radian"
}
