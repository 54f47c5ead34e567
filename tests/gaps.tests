// Tests of the warning for two scans in lines, when the lines don't coincide.
import icp { Options, Point, Pose }
import random { Rng }
import vectors { vec3 }
import ./corridors { end_wall, line_between, sections }
import ./forms { Form, Pattern }
import ./motions { count_slides_and_turns, expect_only_slide, is_only_slide, no_rounds }
import ./shapes { along_x, hills, in_cube, moved, random_point, random_pose, scan }

test "an end wall holds a corridor, although the source's sections are between the target's" {
  (count, gap, first) = each((38, 0.25, 0.125), (19, 0.52, 0.07))
  source = end_wall() + sections(count, gap, first)
  found = icp.align(source, end_wall() + sections(20, 0.5), Pose {}, 1.0)
  expect found.free_motions.is_empty() and found.warning() is none
}

fn ground_in_lines(count: Size, first: F64) -> List<Point> {
  List.filled_by(count * 1001, i => {
    point = hills(first + 0.1 * F64(i / 1001), 0.002 * F64(i % 1001) - 1.0)
    Point { ..point, z: point.z + 2.0 }
  })
}

test "hills hold lines that are halfway between the target's" {
  (source, target) = (ground_in_lines(20, -0.95), ground_in_lines(21, -1.0))
  expect icp.align(source, target, Pose {}, 1.0, no_rounds).free_motions.is_empty()
}

test "a corridor can't turn, although only one of the sections coincides" {
  free = icp.align(sections(5, 1.1, -0.2), sections(5, 1.0), Pose {}, 1.0).free_motions
  expect is_only_slide(free, along_x)
}

test "a corridor can slide although the source's sections go on past the target's" {
  expect_only_slide(each(sections(20, 0.5), sections(38, 0.25, 0.125)), sections(15, 0.5))
}

// Returns a line of 1,000 points.
fn fine_line(from: Point, to: Point) -> List<Point> {
  List.filled_by(1000, i => from.mix(to, F64(i) / 1000.0))
}

// A floor and a wall are scanned in lines at these x, and the wall's go from z = 1 to 2 at y = 3.
// Returns whether the wall holds a source that has the floor, and a small square at this place.
fn wall_holds(square: Point) -> Bool {
  var rng = random.new(1)
  target = [0.0, 0.25, 0.5, 1.5, 1.75, 2.0].flat_map(x => {
    fine_line(vec3(x, 0.0, 0.0), vec3(x, 2.0, 0.0))
      + fine_line(vec3(x, 3.0, 1.0), vec3(x, 3.0, 2.0))
  })

  source = scan(edit rng, 300, 0.0, (u, v) => vec3(1.0 + u, 1.0 + v, 0.0))
    + scan(edit rng, 100, 0.0, (u, v) => square + vec3(u, 0.0, v) * 0.05)
  free = icp.align(source, target, Pose {}, 1.0, no_rounds).free_motions
  (slides, _) = count_slides_and_turns(free)
  slides == 1
}

test "a point holds in a narrow or a wide gap" {
  expect wall_holds(vec3(each(0.125, 0.7, 1.0, 1.875), 3.0, 1.5))
}

test "a point holds nothing past the last line, past the lines' ends, or well off their surface" {
  expect not wall_holds(vec3(each(-0.1, 2.1), 3.0, 1.5))
  expect not wall_holds(vec3(0.125, 3.0, each(0.85, 2.15)))
  expect not wall_holds(vec3(0.125, each(2.95, 3.05), 1.5))
}

test "points in the gaps hold although most are paired with strays" {
  var rng = random.new(1)
  corridor = sections(5, 1.1)
  strays = List.filled_by(corridor.size / 20, _ => {
    vec3(2.2, 0.0, 1.4) + in_cube(edit rng) * vec3(2.2, 1.2, 1.4)
  })

  source = rng.sample(sections(4, 1.1, 0.55), 300)
  free = icp.align(source, corridor + strays, Pose {}, 1.0, no_rounds).free_motions
  expect is_only_slide(free, along_x)
}

test "an end wall holds a corridor, although the search pulls the sections together" {
  source = end_wall() + sections(19, 0.5, 0.2)
  expect icp.align(source, end_wall() + sections(20, 0.5), Pose {}, 1.0).warning() is none
}

fn floor_in_lines(count: Size, first: F64) -> List<Point> {
  List
    .filled_by(count, i => first + 0.25 * F64(i))
    .flat_map(x => fine_line(vec3(x, 0.0, 0.0), vec3(x, 2.0, 0.0)))
}

fn poles() -> List<Point> {
  [vec3(0.6, 0.7, 0.0), vec3(1.4, 1.5, 0.0)].flat_map(foot => {
    fine_line(foot, foot + vec3(0.0, 0.0, 2.0))
  })
}

test "two poles hold a floor, although the search pulls its lines together" {
  (source, target) = (floor_in_lines(8, 0.1) + poles(), floor_in_lines(9, 0.0) + poles())
  expect icp.align(source, target, Pose {}, 1.0).warning() is none
}

test "a wall holds nothing if it's farther from the target's than the lines could have pulled it" {
  lift = each(0.45, 0.55)
  source = end_wall(4).map(point => point - vec3(lift, 0.0, 0.0)) + sections(6, 0.5)
  free = icp.align(source, end_wall(4) + sections(6, 0.5), Pose {}, 1.0, no_rounds).free_motions
  expect free.size == if lift < 0.5 { 0 } else { 1 }
}

test "a section that's just short of the target's end wall wasn't lifted off it" {
  target = each(Stop.all).points() + sections(6, 0.5)
  free = icp.align(sections(6, 0.5, -0.3), target, Pose {}, 1.0, no_rounds).free_motions
  expect is_only_slide(free, along_x)
}

// Each run aligns thousands of points.
type FewSeeds = Int where 0 <= it < 40

// Returns four to ten sections from x = 0, whose gaps are uneven and at most `gap`.
fn uneven_sections(edit rng: Rng, gap: F64) -> List<Point> {
  var cloud = List<Point>(), x = 0.0
  for _ in 0..4 + rng.below(7) {
    cloud += sections(1, 0.0, x)
    x += gap * (0.5 + 0.5 * rng.float())
  }

  cloud
}

test "wherever its sections fall, a corridor only slides, or is held by its end wall" (
  seed: FewSeeds,
  has_end_wall: Bool,
) {
  var rng = random.new(seed)
  (gap, noise) = (0.5 + 0.6 * rng.float(), 0.004 * F64(rng.below(2)))
  var target = uneven_sections(edit rng, gap)
  length = target[target.size - 1].x
  count = 3 + rng.below(10)
  var source =
    rng.sample(sections(count, length / F64(count), rng.float() * length / F64(count)), 300)
  if has_end_wall {
    target += end_wall(4)
    source += rng.sample(end_wall(4), 100)
  }

  size = [1e-90, 1.0, 1e90][rng.below(3)]
  place = Pose { rotation: random_pose(edit rng).rotation }
  clouds = [source, moved(target, place)].map(
    cloud => cloud.map(point => (point + random_point(edit rng) * noise) * size)
  )
  free = icp.align(clouds[0], clouds[1], place, 1.0, no_rounds).free_motions
  if has_end_wall {
    expect free.is_empty()
  } else {
    expect is_only_slide(free, place.rotation.apply(along_x))
  }
}

type Stop = even_wall | wall_in_lines | brace

// Returns something that keeps a corridor from sliding, at x = -0.5.
fn Stop.points(self) -> List<Point> {
  match self {
    :even_wall => end_wall(4)
    :wall_in_lines => List
      .filled_by(15, i => 0.2 * F64(i))
      .flat_map(z => { line_between(vec3(-0.5, -1.2, z), vec3(-0.5, 1.2, z)) })
    :brace => fine_line(vec3(-0.5, -1.2, 0.0), vec3(-0.5, 1.2, 2.8))
  }
}

test "wherever the search pulls its sections, a corridor is held if both scans have a stop" (
  seed: FewSeeds,
  stop: Stop,
) {
  var rng = random.new(seed)
  (count, gap, has_stop) = (4 + rng.below(8), 0.3 + 0.5 * rng.float(), rng.chance(0.7))
  var source = rng.sample(sections(count - 1, gap, gap * rng.float()), 300)
  if has_stop { source += rng.sample(stop.points(), 100) }
  place = random_pose(edit rng)
  target = moved(sections(count, gap) + stop.points(), place)
  expect icp.align(source, target, place, 1.0).free_motions.size == if has_stop { 0 } else { 1 }
}

test "an end wall holds a corridor, however many sections it has and however far apart" (
  seed: FewSeeds,
) {
  var rng = random.new(seed)
  (count, gap) = (3 + rng.below(80), 0.2 + 0.95 * rng.float())
  (corridor, wall) = (sections(count, gap, 0.0, 1 + rng.below(4)), end_wall(2 + 2 * rng.below(2)))
  (source, place) = (rng.sample(corridor, 200) + rng.sample(wall, 100), random_pose(edit rng))
  expect icp.align(source, moved(corridor + wall, place), place, 1.0).free_motions.is_empty()
}

test "wherever its lines fall, a surface has just the free motions of its symmetry" (
  seed: FewSeeds,
  pattern: Pattern,
) {
  var rng = random.new(seed)
  form = Form.draw_surface(edit rng)
  lines = 16 + rng.below(4)
  source = rng.sample(form.in_lines(pattern, lines + rng.below(3), 0.01 + 0.2 * rng.float()), 300)
  free = icp.align(source, form.in_lines(pattern, lines, 0.5), Pose {}, 1.0, no_rounds).free_motions
  form.expect_counts(free)
  for motion in free { expect form.departure(motion, Pose {}) < 0.1 }
}
