// Tests of staying at the start along a free slide.
import icp { Alignment, Options, Pile, Point, Pose, Rotation }
import math { tau }
import vectors { vec3 }
import ./corridors { sections }
import ./motions { expect_slide_and_turn, is_only_slide, no_rounds }
import ./shapes { along_x, bumpy_ground, disagreement, grid, moved }

const staying = Options { stay_on_slides: true }

fn corridor() -> List<Point> { sections(20, 0.5) }
fn short_corridor() -> List<Point> { sections(15, 0.5) }
fn shift_of(x: F64, y: F64, z: F64) -> Pose { Pose { shift: vec3(x, y, z) } }

fn is_at(found: Alignment, pose: Pose, source: [Point]) -> Bool {
  disagreement(found.pose, pose, source) < 0.001
}

test "a corridor stays where the start put it along its length, and is still warned of" {
  found = icp.align(corridor(), corridor(), shift_of(0.2, 0.1, 0.05), 1.0, staying)
  expect is_at(found, shift_of(0.2, 0.0, 0.0), corridor())
  expect found.pairs.size == 20_800 and (found.error - 0.2).abs() < 0.001
  expect is_only_slide(found.free_motions, along_x)
  expect found.warning() is some(text) and text.contains("it can slide along")
}

test "the option is off by default" {
  expect is_at(
    icp.align(corridor(), corridor(), shift_of(0.2, 0.1, 0.05), 1.0),
    Pose {},
    corridor(),
  )
}

test "with no rounds, staying gives the start" {
  start = shift_of(0.2, 0.1, 0.05)
  found = icp.align(corridor(), corridor(), start, 1.0, Options { ..staying, max_iterations: 0 })
  expect found.pose == start
  expect found == icp.align(corridor(), corridor(), start, 1.0, no_rounds)
}

test "a source that goes on past the target isn't dragged onto it" {
  // Without the option, two shifts have the same error, and the points' order picks one.
  (is_sorted, drag) = each((true, -1.075), (false, -1.425))
  var source = corridor()
  if is_sorted { source.sort_by(point => (point.x, point.y, point.z)) }

  start = shift_of(0.0, 0.1, 0.05)
  expect is_at(icp.align(source, short_corridor(), start, 1.0, staying), Pose {}, source)
  expect is_at(icp.align(source, short_corridor(), start, 1.0), shift_of(drag, 0.0, 0.0), source)
}

test "the slide may run any way, and be far from the origin" {
  rotation = Rotation.about(vec3(0.0, 0.0, 1.0), 30.0.to_radians())
  place = Pose { rotation, shift: vec3(100.0, 200.0, 0.0) }
  start = shift_of(0.2, 0.1, 0.05).then(place)
  found = icp.align(corridor(), moved(corridor(), place), start, 1.0, staying)
  expect is_at(found, Pose { rotation, shift: vec3(100.1732, 200.1, 0.0) }, corridor())
}

// Its points are 5 cm apart, and its x and y go from 0 to `width`.
fn floor(width: Size) -> List<Point> {
  grid(20 * width, (u, v) => vec3(u + 1.0, v + 1.0, 0.0) * (F64(width) / 2.0))
}

test "a floor stays along both of its slides" {
  start = shift_of(1.01, 1.02, 0.1)
  found = icp.align(floor(2), floor(4), start, 1.0, staying)
  expect is_at(found, shift_of(1.01, 1.02, 0.0), floor(2))
  expect found.free_motions is [:slide(_), :slide(_), :turn(_)]
  expect is_at(icp.align(floor(2), floor(4), start, 1.0), shift_of(1.0, 1.0, 0.0), floor(2))
}

// A pipe along x, whose rings are 5 cm apart and numbered from x = 0.
fn pipe(first_ring: Size, rings: Size) -> List<Point> {
  List.filled_by(rings * 100, i => {
    angle = tau * F64(i % 100) / 100.0
    vec3(F64(first_ring + i / 100) / 20.0, 0.5 * angle.cos(), 0.5 * angle.sin())
  })
}

test "a pipe stays along its slide, and its free turn is left as it was found" {
  (source, target) = (pipe(20, 41), pipe(0, 81))
  start = Pose { rotation: Rotation.about(along_x, 8.0.to_radians()), shift: vec3(0.02, 0.03, 0.0) }

  (options, x) = each((Options {}, 0.0), (staying, 0.02))
  found = icp.align(source, target, start, 1.0, options)

  rotation = Rotation.about(along_x, 7.2.to_radians())
  expect is_at(found, Pose { rotation, shift: vec3(x, 0.0, 0.0) }, source)
  expect_slide_and_turn(found)
}

test "it's the middle of the kept points that stays, and not the origin or the whole source's" {
  source = corridor() + List.filled(200, vec3(4.75, 0.0, 50.0))
  start = Pose { rotation: Rotation.about(vec3(0.0, 1.0, 0.0), 0.02), shift: vec3(0.1, 0.0, 0.0) }
  found = icp.align(source, corridor(), start, 20_800.0 / 21_000.0, staying)
  expect is_at(found, shift_of(0.127, 0.0, 0.0), source)
}

test "a range keeps the number of pairs that's best where the source stays" {
  start = shift_of(0.05, 0.1, 0.1)
  found = icp.align_between(corridor(), short_corridor(), start, 0.3, 1.0, staying)
  expect is_at(found, shift_of(0.05, 0.0, 0.0), corridor())
  expect found.pairs.size == 15_600 and found.overlap == 0.75
}

// A start that's a little askew, and leaves the corridor's middle 24 cm along from where it was.
fn askew(radians: F64 = 0.02) -> Pose {
  rotation = Rotation.about(vec3(0.0, 0.0, 1.0), radians)
  Pose { rotation, shift: vec3(4.99, 0.0, 0.0) - rotation.apply(vec3(4.75, 0.0, 0.0)) }
}

test "the start itself is given if it has a lower error than the shifted pose" {
  at_start = icp.trimmed_error(corridor(), corridor(), askew(), 1.0)
  expect at_start < icp.trimmed_error(corridor(), corridor(), shift_of(0.24, 0.0, 0.0), 1.0)

  // Under a coarse precision, the two poses have the same score.
  options = Options { ..staying, precision: each(1e-6, 1.0) }
  found = icp.align(corridor(), corridor(), askew(), 1.0, options)
  expect found.pose == askew() and found.error == at_start and found.fell_back_to_start
  expect found.is_converged and is_only_slide(found.free_motions, along_x)
}

test "the warning says when staying gave the start" {
  found = icp.align(corridor(), corridor(), askew(0.05), 1.0, staying)
  expect found.pose == askew(0.05) and found.fell_back_to_start
  expect found.pairs.size == 20_800 and found.error.to_fixed(3) == "0.231"
  expect is_only_slide(found.free_motions, along_x)
  expect found.warning()
    == "the pose isn't certain: it can {found.free_motions[0]}; the pose is your start, uncorrected, because staying on slides would have fitted worse"
}

test "the start is flagged with a lower overlap or a range too" {
  (least, most) = each((0.7, 0.7), (0.3, 1.0))
  found = icp.align_between(corridor(), corridor(), askew(0.05), least, most, staying)
  expect found.pose == askew(0.05) and found.fell_back_to_start
  expect found.warning() is some(text) and text.ends_with("would have fitted worse")
}

test "the start isn't flagged unless it took the place of a shifted pose" {
  (start, options) = each(
    (askew(0.05), Options {}),
    (askew(0.05), Options { ..staying, max_iterations: 0 }),
    (Pose {}, staying),
    (shift_of(0.2, 0.1, 0.05), staying),
  )

  found = icp.align(corridor(), corridor(), start, 1.0, options)
  expect not found.fell_back_to_start
  expect found.warning() is some(text) and not text.contains("start")
  if start == Pose {} { expect found.pose == start }
}

test "the start itself is given if another number of pairs scores better there" {
  // The start lays the small patch exactly on the target, and the search lays the floor on it.
  patch = grid(19, (u, v) => vec3(0.955, 0.975, -0.2) + vec3(u, v, 0.0) * 0.475)
  (source, start) = (floor(2) + patch, shift_of(0.02, 0.0, 0.2))
  free = icp.align_between(source, floor(4), start, 0.1, 1.0)
  expect is_at(free, Pose {}, source) and free.pairs.size == floor(2).size

  // With the floor's number of pairs, the shifted pose would have the lower error.
  shifted = icp.trimmed_error(source, floor(4), shift_of(0.02, 0.0, 0.0), free.overlap)
  expect shifted < icp.trimmed_error(source, floor(4), start, free.overlap)

  found = icp.align_between(source, floor(4), start, 0.1, 1.0, staying)
  expect found.pose == start and found.pairs.size == patch.size and found.fell_back_to_start
}

test "a point that the source repeats counts in the middle each time" {
  source = corridor() + List.filled(5200, vec3(4.5, 0.0, 0.0))
  start = Pose { rotation: Rotation.about(vec3(0.0, 1.0, 0.0), 0.02), shift: vec3(0.05, 0.0, 0.0) }
  found = icp.align(source, corridor(), start, 1.0, staying)
  middle = vec3(4.7, 0.0, 1.12)
  expect is_at(found, shift_of(start.apply(middle).x - middle.x, 0.0, 0.0), source)
}

test "the pairs and the warnings are chosen afresh at the shifted pose" {
  // The search lays the floor on the samples, which leaves these placeholders 2 cm from one.
  // Shifted back, they're on one, and the floor is 2 cm off.
  pile = Pile { point: vec3(2.98, 1.0, 0.0), size: 200 }
  source = floor(2) + List.filled(pile.size, pile.point)
  (start, least) = (shift_of(0.02, 0.0, 0.1), 1681.0 / 1881.0)

  free = icp.align_between(source, floor(4), start, least, 1.0)
  expect free.pairs.size == 1681 and free.pile is none and free.may_overlap_less

  found = icp.align_between(source, floor(4), start, least, 1.0, staying)
  expect is_at(found, shift_of(0.02, 0.0, 0.0), source)
  expect found.pairs.size == 1881 and found.pile == pile and not found.may_overlap_less
}

test "with no free slide, the option changes nothing" {
  target = grid(80, bumpy_ground)
  source = moved(grid(80, (u, v) => bumpy_ground(u + 1.0, v)), shift_of(-0.06, -0.04, 0.0))
  found = icp.align_between(source, target, Pose {}, 0.3, 1.0, staying)
  expect found.pairs.size == 3321 and found.free_motions.is_empty()
  expect found == icp.align_between(source, target, Pose {}, 0.3, 1.0)
}
