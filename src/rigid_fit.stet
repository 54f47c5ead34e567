// Solves for the rigid motion that best lays points on their partners, by Horn's method. It works
// with quaternions, so unlike a singular value decomposition it can't come up with a mirror.
import math
import extra/space { Mat3, Quat }
import ./pose { Point, Pose, Rotation, renormalized }
import ./symmetric { Symmetric }

// Two rotations fit equally well if their scores differ by less than this share of the points'
// spread.
const tie_tolerance = 1e-12

// Returns the motion that minimizes the sum of the squared distances from each point to its
// partner. If several do, as for points on a line, it returns the one that turns least.
pub fn best_motion(points: [Point], partners: [Point]) -> Pose {
  require not points.is_empty(), partners.size == points.size

  (center, partner_center) = (centroid(points), centroid(partners))
  var covariance = Mat3.from_scale(Point.zero()), spread = 0.0
  for i, point in points {
    (from, to) = (point - center, partners[i] - partner_center)
    covariance += Mat3 { x: to * from.x, y: to * from.y, z: to * from.z }
    spread += from.length_squared() + to.length_squared()
  }

  rotation = best_rotation(horn_matrix(covariance), tie_tolerance * spread)
  Pose { rotation, shift: partner_center - rotation.apply(center) }
}

// Measuring from the first point keeps the digits of a cloud that's far from the origin.
pub fn centroid(points: [Point]) -> Point {
  require not points.is_empty()

  var total = Point.zero()
  for point in points { total += point - points[0] }
  points[0] + total / F64(points.size)
}

// For a unit quaternion q, the product q'Mq scores how well its rotation fits.
fn horn_matrix(covariance: Mat3<F64>) -> Symmetric<4> {
  Mat3 { x, y, z } = covariance
  Symmetric {
    rows: [
      [x.x - y.y - z.z, x.y + y.x, z.x + x.z, y.z - z.y],
      [x.y + y.x, y.y - x.x - z.z, y.z + z.y, z.x - x.z],
      [z.x + x.z, y.z + z.y, z.z - x.x - y.y, x.y - y.x],
      [y.z - z.y, z.x - x.z, x.y - y.x, x.x + y.y + z.z],
    ],
  }
}

// Any mix of the eigenvectors that tie for the top score is as good as another. Weighting each by
// its real part gives the mix that's nearest to no rotation.
fn best_rotation(scores: Symmetric<4>, tolerance: F64) -> Rotation {
  eigens = scores.eigens()
  best = eigens[3]
  var parts = [0.0; 4]
  for eigen in eigens {
    if eigen.value < best.value - tolerance { continue }
    for i in 0..4 { parts[i] += eigen.vector[i] * eigen.vector[3] }
  }

  // Only half turns have no real part, and none of them turns less than another.
  renormalized(Quat { parts: if math.dot(parts, parts) > 0.0 { parts } else { best.vector } })
}
