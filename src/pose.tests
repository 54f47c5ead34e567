import math { pi }
import random
import vectors { vec3 }
import /tests/shapes { is_close, random_point, random_pose }

test "a quarter turn about z takes x to y, and the shift comes after it" {
  pose = Pose {
    rotation: Rotation.about(vec3(0.0, 0.0, 5.0), pi / 2.0),
    shift: vec3(10.0, 0.0, 0.0),
  }

  expect is_close(pose.apply(vec3(1.0, 0.0, 0.0)), vec3(10.0, 1.0, 0.0))
  expect pose.rotation.radians().is_near(pi / 2.0, 1e-12)
}

test "poses combine in order, and can be undone" (seed: u32) {
  var rng = random.new(seed)
  (first, second, point) = (random_pose(edit rng), random_pose(edit rng), random_point(edit rng))
  expect is_close(first.then(second).apply(point), second.apply(first.apply(point)))
  expect is_close(first.inverse().apply(first.apply(point)), point)
}

test "a quaternion of any length gives the same rotation" {
  size = each(5e-324, 1e-200, 1.0, 1e200, F64.max_value())
  rotation = Rotation.from_quaternion(Quat { parts: [0.0, 0.0, size, size] })
  expect is_close(rotation.apply(vec3(1.0, 0.0, 0.0)), vec3(0.0, 1.0, 0.0))
}

test "a tiny or huge axis gives a rotation too" {
  size = each(5e-324, 1e-200, 1e-160, 1e200, F64.max_value())
  expect Rotation.about(vec3(size, size, 0.0), 1.0).radians().is_near(1.0, 1e-12)
}

type Exponent = Int where -1000 <= it <= 1000

test "an axis's length makes no difference to its rotation" (seed: u32, exponent: Exponent) {
  var rng = random.new(seed)
  (axis, radians) = (random_point(edit rng), rng.normal())
  expect Rotation.about(axis * 2.0.pow(F64(exponent)), radians) == Rotation.about(axis, radians)
}

test "numbers that describe no rotation are refused" {
  part = each(0.0, F64.nan(), F64.infinity())
  expect Rotation.from_quaternion(Quat { parts: [0.0, part, 0.0, 0.0] }) fails NotARotation {}
  expect Rotation.about(vec3(part, 0.0, 0.0), 1.0) fails NotARotation {}
  expect Rotation.about(vec3(1.0, 0.0, 0.0), F64.nan()) fails NotARotation {}
}

test "a matrix that mirrors or scales is refused" {
  scale = each(vec3(1.0, 1.0, -1.0), vec3(-1.0, -1.0, -1.0), vec3(1.01, 1.01, 1.01))
  expect Rotation.from_matrix(Mat3.from_scale(scale)) fails NotARotation {}
}

test "a rounded matrix becomes an exact rotation" {
  rounded = Mat3 { x: vec3(0.866, 0.5, 0.0), y: vec3(-0.5, 0.866, 0.0), z: vec3(0.0, 0.0, 1.0) }
  rotation = Rotation.from_matrix(rounded)
  expect rotation.radians().is_near(pi / 6.0, 1e-4)
  expect rotation.matrix.determinant().is_near(1.0, 1e-14)
}
