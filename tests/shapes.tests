// Points, poses and scans that the tests share.
import random { Rng }
import vectors { vec3 }
import extra/space { Quat }
import /src/pose { Point, Pose, Rotation, renormalized }

pub fn is_close(a: Point, b: Point, tolerance: F64 = 1e-9) -> Bool { (a - b).length() <= tolerance }

pub fn random_point(edit rng: Rng) -> Point { vec3(rng.normal(), rng.normal(), rng.normal()) }

// Any rotation is as likely as any other.
pub fn random_pose(edit rng: Rng) -> Pose {
  parts = [rng.normal(), rng.normal(), rng.normal(), rng.normal()]
  Pose { rotation: renormalized(Quat { parts }), shift: random_point(edit rng) }
}

// One of only 64 points, so that a cloud of them is full of repeats and ties.
pub fn lattice_point(edit rng: Rng) -> Point {
  vec3(F64(rng.below(4)), F64(rng.below(4)), F64(rng.below(4)))
}
