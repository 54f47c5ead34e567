// Tests that a clean surface that's aligned with itself comes back, along every motion that isn't
// warned of. They use grids, where a search is likeliest to get caught between the samples.
import icp { Alignment, Options, Point, Pose, Rotation }
import math { tau }
import random { Rng }
import vectors { vec3 }
import ./corridors { sections }
import ./motions { is_only_slide }
import ./shapes {
  along_x, bumpy_ground, disagreement, grid, moved, nudge, random_point, random_pose,
}

// An oval duct along x, whose width swells and shrinks. Its rings are 2.5 cm apart.
fn duct(rings: Size) -> List<Point> {
  List.filled_by(rings * 100, i => {
    (x, angle) = (F64(i / 100) / 40.0, tau * F64(i % 100) / 100.0)
    size = 1.0 + 0.2 * (4.0 * x).sin()
    vec3(x, 0.5 * size * angle.cos(), 0.35 * size * angle.sin())
  })
}

fn roll(degrees: F64, through: Point = Point.zero()) -> Pose {
  rotation = Rotation.about(along_x, degrees.to_radians())
  Pose { rotation, shift: through - rotation.apply(through) }
}

fn expect_back(found: Alignment, cloud: [Point]) {
  expect disagreement(found.pose, Pose {}, cloud) < 0.001
  expect found.warning() is none
}

test "a long duct doesn't stay rolled" {
  (rings, degrees, least, most) = each(
    (240, 10.0, 0.9, 0.9),
    (240, 3.0, 0.9, 0.9),
    (240, 10.0, 1.0, 1.0),
    (240, 10.0, 0.3, 1.0),
    (800, 10.0, 0.9, 0.9),
  )

  cloud = duct(rings)
  expect_back(icp.align_between(cloud, cloud, roll(degrees), least, most), cloud)
}

test "a long corridor doesn't stay rolled, and can only slide" {
  set_time_limit(120s)
  cloud = sections(1200, 0.05, 0.0, 5)
  found = icp.align(cloud, cloud, roll(3.0, vec3(0.0, 0.0, 1.4)), 0.9)
  expect disagreement(found.pose, Pose { shift: along_x * found.pose.shift.x }, cloud) < 0.001
  expect is_only_slide(found.free_motions, along_x)
}

// Puts the cloud anywhere, in any unit of length, and aligns some of its points with it.
fn align_anywhere(edit rng: Rng, cloud: [Point], start: Pose, options: Options) -> Alignment {
  (place, unit) = (random_pose(edit rng), [0.001, 1.0, 1000.0][rng.below(3)])
  scaled = cloud.map(point => point * unit)
  rough = Pose { ..start, shift: start.shift * unit }.then(place)
  overlap = 0.85 + 0.15 * rng.float()
  found = icp.align(rng.sample(scaled, 300), moved(scaled, place), rough, overlap, options)
  pose = found.pose.then(place.inverse())
  Alignment { ..found, pose: Pose { ..pose, shift: pose.shift / unit } }
}

test "a duct of any length comes back from any nearby start" (seed: u32) {
  var rng = random.new(seed)

  // Only its ends and its middle are scanned, so that it can be up to 2 km long.
  half = 1000.0.pow(rng.float())
  cloud = [-half, 0.0, half].flat_map(x => moved(duct(40), Pose { shift: along_x * x }))
  skew = Pose {
    rotation: Rotation.about(random_point(edit rng), 0.02 / half),
    shift: random_point(edit rng) * 0.02,
  }

  start = roll(20.0 * rng.float() - 10.0).then(skew)
  expect_back(align_anywhere(edit rng, cloud, start, Options {}), cloud)
}

// README.md's bumpy ground, with its heights multiplied by `steepness`.
fn slope(steepness: F64, cells: Size = 80) -> List<Point> {
  grid(cells, (x, y) => bumpy_ground(x, y) * vec3(1.0, 1.0, steepness))
}

const off_slope = Pose { shift: vec3(0.06, 0.04, 0.0) }

test "a gentle slope comes back once min_grip lets it hold" {
  (steepness, min_grip) = each((0.1, 0.04), (0.05, 0.01))
  (least, most) = each((0.9, 0.9), (0.3, 1.0))
  cloud = slope(steepness)
  expect_back(icp.align_between(cloud, cloud, off_slope, least, most, Options { min_grip }), cloud)
}

test "by default, a gentle slope can slide and turn" {
  cloud = slope(each(0.1, 0.05))
  expect icp.align(cloud, cloud, off_slope, 0.9).free_motions is [:slide(_), :slide(_), :turn(_)]
}

test "a slope comes back or is warned of, however gentle it is and whatever min_grip" (seed: u32) {
  var rng = random.new(seed)
  (steepness, min_grip) = (0.001.pow(rng.float()), 1e-6.pow(rng.float()))
  cloud = slope(steepness, 50)
  found = align_anywhere(edit rng, cloud, nudge(edit rng, 0.06), Options { min_grip })

  // Its least grip is about half its steepness.
  if found.warning() is none or min_grip < 0.2 * steepness { expect_back(found, cloud) }
}

test "a corridor that starts midway between its sections doesn't end askew" {
  (source, target) = (sections(20, 0.1, -0.95, 10), sections(40, 0.1, -2.0, 10))
  start = Pose { rotation: Rotation.about(vec3(0.0, 0.0, 1.0), 0.02) }
  pose = icp.align(source, target, start, 0.9).pose
  expect disagreement(pose, Pose { shift: along_x * pose.shift.x }, source) < 0.001
}

test "a corridor comes back, and isn't thrown along its slide, whatever min_grip" (seed: u32) {
  var rng = random.new(seed)
  (source, target) = (rng.sample(sections(20, 0.1, -1.0, 10), 300), sections(40, 0.1, -2.0, 10))
  options = Options { min_grip: 1e-6.pow(rng.float()) }

  // Half of the starts are midway between two sections.
  rough = nudge(edit rng, 0.04)
  along = if rng.chance(0.5) { 0.05 } else { rough.shift.x }
  start = Pose { ..rough, shift: vec3(along, rough.shift.y, rough.shift.z) }
  pose = icp.align(source, target, start, 0.9, options).pose
  expect disagreement(pose, Pose { shift: along_x * pose.shift.x }, source) < 0.001
  expect pose.shift.x.abs() < 0.25
}
