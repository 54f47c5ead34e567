// Tests of the warning for corridors and tunnels that are scanned in cross-sections.
import icp { Point, Pose }
import math { tau }
import random
import vectors { vec3 }
import ./corridors { around_corridor, end_wall, line_between, sections, with_range_noise }
import ./motions {
  expect_held, expect_only_slide, expect_slide_and_turn, is_only_slide, is_turn_about_x,
  three_degrees,
}
import ./shapes { along_x, hills, is_parallel, moved, random_point, random_pose, up }

fn circles(count: Size, first: F64 = 0.0) -> List<Point> {
  List.filled_by(count * 1000, i => {
    angle = tau * F64(i % 1000) / 1000.0
    vec3(first + 0.5 * F64(i / 1000), 2.5 * angle.cos(), 2.5 * angle.sin())
  })
}

test "a corridor that's scanned in sections can slide" {
  (count, gap, shift) = each((20, 0.5, 0.2), (40, 0.25, 0.1), (10, 1.0, 0.4))
  expect_only_slide(sections(count, gap, shift), sections(count, gap))
}

test "a corridor can slide although its sections are noisy" {
  var rng = random.new(1)
  source = sections(20, 0.5, 0.2).map(point => point + random_point(edit rng) * 0.002)
  target = sections(20, 0.5).map(point => point + random_point(edit rng) * 0.002)
  expect_only_slide(source, target)
}

test "a coarse section isn't taken for a wall, although all its noise is in its own plane" {
  var rng = random.new(each(0..3))
  (gap, spacing) = each((0.3, 10), (0.6, 16), (0.6, 23), (0.8, 23))
  clouds = [0.3 * gap, 0.0].map(first => {
    sections(10, gap, first, spacing).map(point => with_range_noise(edit rng, point, gap / 31.0))
  })

  expect_only_slide(rng.sample(clouds[0], 300), clouds[1])
}

test "an even scan of a corridor can slide over its sections" {
  var rng = random.new(2)
  source = List.filled_by(20_000, _ => around_corridor(9.5 * rng.float(), 1040.0 * rng.float()))
  expect_only_slide(source, sections(20, 0.5))
}

test "a few sections don't hold a corridor that's mostly scanned evenly" {
  var rng = random.new(3)
  even = List.filled_by(8000, _ => around_corridor(-1.0 - 9.0 * rng.float(), 1040.0 * rng.float()))
  source = rng.sample(even, 300) + rng.sample(sections(4, 1.0), 200)
  expect_only_slide(source, even + sections(4, 1.0))
}

test "a tunnel that's scanned in circles can slide and turn" {
  expect_slide_and_turn(icp.align(circles(40, 0.2), circles(40), Pose {}, 0.9))
}

test "an end wall holds a corridor that's scanned in sections" {
  expect_held(sections(20, 0.5) + end_wall())
}

test "an end wall holds a long corridor, although its sections are flat layers as terraces are" {
  expect_held(sections(40, 1.0) + end_wall())
}

test "hills that are scanned in lines are held" {
  expect_held(
    List.filled_by(21 * 1001, i => hills(0.1 * F64(i / 1001) - 1.0, 0.002 * F64(i % 1001) - 1.0))
  )
}

test "a lone ring can only turn" {
  found = icp.align(circles(1), circles(1), Pose {}, 1.0)
  expect found.free_motions is [turn] and is_turn_about_x(turn)
}

test "a lone straight wire can slide and turn" {
  wire = List.filled_by(1001, i => along_x * (F64(i) / 1000.0))
  expect_slide_and_turn(icp.align(wire, wire, Pose {}, 1.0))
}

fn outline(corners: [Point]) -> List<Point> {
  List
    .filled_by(corners.size, i => line_between(corners[i], corners[(i + 1) % corners.size]))
    .flat_map(side => side)
}

// Draws a straight corridor of three to six walls, which is over 1 wide, and scans it in sections
// that may lean, be unevenly spaced and have noise. An end wall is scanned in lines too.
fn drawn_corridor(edit rng: random.Rng, has_end_wall: Bool) -> List<Point> {
  (walls, lean, noise) = (3 + rng.below(4), 0.6 * rng.float(), 0.004 * F64(rng.below(2)))
  section = outline(List.filled_by(walls, i => {
    angle = tau * (F64(i) + 0.2 * rng.float()) / F64(walls)
    vec3(lean * angle.cos(), angle.cos(), 1.3 * angle.sin())
  }))

  var cloud = List<Point>()
  gap = 0.3 + 0.5 * rng.float()
  for i in 1..=3 + rng.below(8) {
    x = gap * (F64(i) + 0.25 * rng.float())
    cloud += section.map(point => point + along_x * x)
  }

  if has_end_wall {
    for ring in 1..=5 { cloud += section.map(point => point * (F64(ring) / 5.0)) }
  }

  cloud.map(point => point + random_point(edit rng) * noise)
}

test "any corridor in sections slides along itself, unless it has an end wall" (
  seed: u32,
  has_end_wall: Bool,
) {
  var rng = random.new(seed)
  size = [1e-90, 1.0, 1e90][rng.below(3)]
  place = Pose { rotation: random_pose(edit rng).rotation }
  corridor = drawn_corridor(edit rng, has_end_wall).map(point => point * size)
  free = icp.align(rng.sample(corridor, 500), moved(corridor, place), place, 1.0).free_motions
  if has_end_wall {
    expect free.is_empty()
  } else {
    expect is_only_slide(free, place.rotation.apply(along_x), three_degrees)
  }
}

test "wires that aren't three in a row hold as wires do" {
  square = [vec3(0.0, 0.0, 0.0), vec3(0.0, 1.0, 0.0), vec3(0.0, 1.0, 1.0), vec3(0.0, 0.0, 1.0)]
  rails = square.map(corner => line_between(corner, corner + along_x))
  pair = rails[0] + rails[1]
  expect is_only_slide(icp.align(pair, pair, Pose {}, 1.0).free_motions, along_x)

  far_square = square.map(corner => corner + along_x)
  expect_held(outline(square) + outline(far_square) + rails.flat_map(rail => rail))
  expect_held(sections(1, 0.0))
}

test "a pole holds a floor that's scanned in lines" {
  floor = List.filled_by(9, i => {
    line_between(vec3(0.25 * F64(i), 0.0, 0.0), vec3(0.25 * F64(i), 2.0, 0.0))
  })

  cloud = floor.flat_map(line => line) + line_between(vec3(0.6, 0.7, 0.0), vec3(0.6, 0.7, 2.0))
  expect icp.align(cloud, cloud, Pose {}, 1.0).free_motions is [:turn(turn)]
    and is_parallel(turn.axis, up, three_degrees)
}

test "a ledge doesn't hold a corridor, although it's in a row with the floor and the ceiling" {
  profile = [
    (-1.2, 0.0),
    (1.2, 0.0),
    (1.2, 0.9),
    (0.8, 0.9),
    (0.8, 1.1),
    (1.2, 1.1),
    (1.2, 2.8),
    (-1.2, 2.8),
  ]
  cloud = List
    .filled_by(6, i => outline(profile.map(((y, z)) => vec3(0.7 * F64(i), y, z))))
    .flat_map(section => section)
  expect_only_slide(cloud, cloud)
}
