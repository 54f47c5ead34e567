// Points, rotations and poses. Only this module can make a Rotation, so none can mirror or scale.
import vectors { Vec3 }
import extra/space { Mat3, Quat }

pub type Point = Vec3<F64>

// Two points have the same key just if their coordinates are equal.
pub type PointKey = (u64, u64, u64)

pub fn key_of(point: Point) -> PointKey {
  // Adding 0 turns -0 into 0.
  Point { x, y, z } = point + Point.zero()
  (x.bits(), y.bits(), z.bits())
}

pub proof fn keys_match(a: Point, b: Point) {
  require a == a
  claim (key_of(a) == key_of(b)) == (a == b)

  // Each coordinate has its own part of the key.
  bits_match(a.x, b.x)
  bits_match(a.y, b.y)
  bits_match(a.z, b.z)
}

proof fn bits_match(a: F64, b: F64) {
  claim if not a.is_nan() { ((a + 0.0).bits() == (b + 0.0).bits()) == (a == b) }
}

// The numbers that were given don't describe a rotation.
pub data NotARotation {}

NotARotation is Shown {
  fn text(self) -> Text { "that isn't a rotation" }
}

// A rotation about the origin. Points are moved by the matrix, and rotations are combined by their
// quaternions, which are easy to keep from drifting.
pub type Rotation { pub readonly quaternion: Quat<F64>, pub readonly matrix: Mat3<F64> }
  claim is_proper(@matrix)
  claim is_unit(@quaternion) and @matrix == Mat3.from_quat(@quaternion)

Rotation is Equal

// Whether the columns have a length of 1, are at right angles and are right-handed, up to rounding.
pub spec fn is_proper(matrix: Mat3<F64>) -> Bool {
  Mat3 { x, y, z } = matrix
  is_about(x.dot(x), 1.0)
    and is_about(y.dot(y), 1.0)
    and is_about(z.dot(z), 1.0)
    and is_about(x.dot(y), 0.0)
    and is_about(y.dot(z), 0.0)
    and is_about(z.dot(x), 0.0)
    and is_about(x.dot(y.cross(z)), 1.0)
}

spec fn is_about(value: F64, exact: F64) -> Bool { (value - exact).abs() <= 1e-12 }

// The quaternion's parts are x, y, z and then the real part. It may have any length but 0.
pub fn Rotation.from_quaternion(quaternion: Quat<F64>) -> Rotation fails NotARotation {
  // Dividing by the largest part first keeps the squares from overflowing or vanishing.
  [x, y, z, w] = quaternion.parts
  largest = max(max(x.abs(), y.abs()), max(z.abs(), w.abs()))
  unit = normalized(x / largest, y / largest, z / largest, w / largest) else fail NotARotation {}
  Rotation { quaternion: unit, matrix: matrix_of(unit) }
}

// Takes parts of which the largest is 1 or -1, and returns none if there's a NaN instead.
fn normalized(x: F64, y: F64, z: F64, w: F64) -> Quat<F64>? {
  claim if result is some(unit) { is_unit(unit) }

  if not (x.abs() <= 1.0 and y.abs() <= 1.0 and z.abs() <= 1.0 and w.abs() <= 1.0) { return none }
  length = (x * x + y * y + z * z + w * w).sqrt()
  if length < 1.0 { return none }
  Quat { parts: [x / length, y / length, z / length, w / length] }
}

fn matrix_of(unit: Quat<F64>) -> Mat3<F64> {
  proved require is_unit(unit)
  claim is_proper(result)

  Mat3.from_quat(unit)
}

spec fn is_unit(quaternion: Quat<F64>) -> Bool {
  [x, y, z, w] = quaternion.parts
  x.abs() <= 1.0
    and y.abs() <= 1.0
    and z.abs() <= 1.0
    and w.abs() <= 1.0
    and (x * x + y * y + z * z + w * w - 1.0).abs() <= 1e-14
}

pub fn Rotation.identity() -> Rotation {
  Rotation { quaternion: Quat.identity(), matrix: Mat3.identity() }
}

// Turns counterclockwise as seen from the tip of the axis, which may have any length but 0.
pub fn Rotation.about(axis: Point, radians: F64) -> Rotation fails NotARotation {
  // As with a quaternion, dividing by the largest part keeps the squares in range.
  scaled = axis / axis.max_abs_component()
  Rotation.from_quaternion(Quat.from_axis_angle(scaled, radians) else fail NotARotation {})
}

// Accepts a matrix that has been rounded to four places or so, but not one that mirrors or scales.
pub fn Rotation.from_matrix(matrix: Mat3<F64>) -> Rotation fails NotARotation {
  Rotation.from_quaternion(Quat.from_mat3(matrix) else fail NotARotation {})
}

pub fn Rotation.apply(self, point: Point) -> Point { @matrix.apply(point) }

// Returns the rotation that does this one and then `next`.
pub fn Rotation.then(self, next: Rotation) -> Rotation {
  renormalized(next.quaternion.times(@quaternion))
}

pub fn Rotation.inverse(self) -> Rotation { renormalized(@quaternion.inverse()) }

// Returns the angle of the rotation, from 0 to pi.
pub fn Rotation.radians(self) -> F64 { @quaternion.to_rotation_vector().length() }

// Makes a rotation from a quaternion that's known to be finite and not 0.
pub fn renormalized(quaternion: Quat<F64>) -> Rotation {
  Rotation.from_quaternion(quaternion) catch _ { panic("the quaternion is finite and not 0") }
}

// A rigid motion. It rotates a point about the origin, and then shifts it.
pub data Pose { rotation: Rotation = Rotation.identity(), shift: Point = Vec3.zero() }

pub fn Pose.apply(self, point: Point) -> Point {
  // A point is moved by the matrix that's proved to be proper and by the shift, and by nothing
  // else.
  spec matrix = @rotation.matrix
  claim identical(result.x, times_row(point, matrix.x.x, matrix.y.x, matrix.z.x) + @shift.x)
  claim identical(result.y, times_row(point, matrix.x.y, matrix.y.y, matrix.z.y) + @shift.y)
  claim identical(result.z, times_row(point, matrix.x.z, matrix.y.z, matrix.z.z) + @shift.z)

  @rotation.apply(point) + @shift
}

spec fn times_row(point: Point, x: F64, y: F64, z: F64) -> F64 {
  x * point.x + y * point.y + z * point.z
}

// Returns the motion that does this one and then `next`.
pub fn Pose.then(self, next: Pose) -> Pose {
  Pose { rotation: @rotation.then(next.rotation), shift: next.apply(@shift) }
}

pub fn Pose.inverse(self) -> Pose {
  rotation = @rotation.inverse()
  Pose { rotation, shift: -rotation.apply(@shift) }
}
