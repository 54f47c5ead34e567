// Points, poses and scans that the tests share.
import math { pi }
import random { Rng }
import vectors { vec3 }
import extra/space { Quat }
import /src/pose { Point, Pose, Rotation, renormalized }

pub const along_x = vec3(1.0, 0.0, 0.0)
pub const along_y = vec3(0.0, 1.0, 0.0)
pub const up = vec3(0.0, 0.0, 1.0)

pub fn is_close(a: Point, b: Point, tolerance: F64 = 1e-9) -> Bool { (a - b).length() <= tolerance }

pub fn random_point(edit rng: Rng) -> Point { vec3(rng.normal(), rng.normal(), rng.normal()) }

// Any point whose coordinates are from -1 to 1 is as likely as any other.
pub fn in_cube(edit rng: Rng) -> Point {
  vec3(rng.float(), rng.float(), rng.float()) * 2.0 - vec3(1.0, 1.0, 1.0)
}

// Any rotation is as likely as any other.
pub fn random_pose(edit rng: Rng) -> Pose {
  parts = [rng.normal(), rng.normal(), rng.normal(), rng.normal()]
  Pose { rotation: renormalized(Quat { parts }), shift: random_point(edit rng) }
}

// One of only 64 points, so that a cloud of them is full of repeats and ties.
pub fn lattice_point(edit rng: Rng) -> Point {
  vec3(F64(rng.below(4)), F64(rng.below(4)), F64(rng.below(4)))
}

// A small mistake in a pose: a turn about the origin and a shift, each of about this size.
pub fn nudge(edit rng: Rng, size: F64) -> Pose {
  rotation = Rotation.about(random_point(edit rng), size) catch _ { panic("an axis of length 0") }
  Pose { rotation, shift: random_point(edit rng) * (size / 2.0) }
}

// Samples a surface at random. Its function takes two numbers from -1 to 1.
pub fn scan(edit rng: Rng, size: Size, noise: F64, surface: fn(F64, F64) -> Point) -> List<Point> {
  List.filled_by(size, _ => {
    surface(2.0 * rng.float() - 1.0, 2.0 * rng.float() - 1.0) + random_point(edit rng) * noise
  })
}

// Samples a surface at the corners of a grid that has this many cells on a side.
pub fn grid(cells: Size, surface: fn(F64, F64) -> Point) -> List<Point> {
  side = cells + 1
  List.filled_by(side * side, i => {
    surface(2.0 * F64(i / side) / F64(cells) - 1.0, 2.0 * F64(i % side) / F64(cells) - 1.0)
  })
}

// A landscape that fits itself in only one way.
pub fn hills(u: F64, v: F64) -> Point {
  vec3(u, v, 0.3 * (3.0 * u).sin() * (2.0 * v + 0.5).cos() + 0.2 * (4.0 * v + u).sin())
}

// The ground of README.md's example.
pub fn bumpy_ground(x: F64, y: F64) -> Point {
  vec3(x, y, 0.2 * (5.0 * x).sin() * (4.0 * y + 0.5).cos() + 0.15 * (4.0 * y + 3.0 * x).sin())
}

pub fn moved(points: [Point], pose: Pose) -> List<Point> { points.map(point => pose.apply(point)) }

// Returns the farthest that the two poses put any of the points apart.
pub fn disagreement(a: Pose, b: Pose, points: [Point]) -> F64 {
  points.map(point => (a.apply(point) - b.apply(point)).length()).max() else 0.0
}

pub fn plane(u: F64, v: F64) -> Point { vec3(u, v, 0.0) }

// These have a radius of 1, and are round about the z axis.
pub fn cylinder(u: F64, v: F64) -> Point { vec3((pi * u).cos(), (pi * u).sin(), v) }

pub fn sphere(u: F64, v: F64) -> Point {
  radius = (1.0 - v * v).sqrt()
  vec3(radius * (pi * u).cos(), radius * (pi * u).sin(), v)
}

// Whether two unit vectors are within an angle of being the same or opposite.
pub fn is_parallel(a: Point, b: Point, radians: F64) -> Bool { a.cross(b).length() <= radians }

pub fn cone(u: F64, v: F64) -> Point {
  radius = 0.6 + 0.4 * v
  vec3(radius * (pi * u).cos(), radius * (pi * u).sin(), v)
}

// Corrugated iron, whose ridges run along y.
pub fn ridges(u: F64, v: F64) -> Point { vec3(u, v, 0.15 * (6.0 * u).sin()) }

// A spiral ramp about the z axis, which rises by 0.3 for each radian.
pub fn ramp(u: F64, v: F64) -> Point {
  radius = 0.7 + 0.4 * v
  vec3(radius * (pi * u).cos(), radius * (pi * u).sin(), 0.3 * pi * u)
}

// The floor and two walls of a room.
pub fn corner(u: F64, v: F64) -> Point {
  (across, along) = ((1.5 * (u + 1.0)).floor_mod(1.0), (v + 1.0) / 2.0)
  if u < -1.0 / 3.0 {
    vec3(across, along, 0.0)
  } else if u < 1.0 / 3.0 {
    vec3(across, 0.0, along)
  } else {
    vec3(0.0, across, along)
  }
}

// A floor, a ceiling and two walls, which run along y.
pub fn corridor(u: F64, v: F64) -> Point {
  (side, across) = (if u < 0.0 { -1.0 } else { 1.0 }, (4.0 * u).floor_mod(2.0) - 1.0)
  if u.abs() < 0.5 { vec3(side, 4.0 * v, across) } else { vec3(across, 4.0 * v, side) }
}
