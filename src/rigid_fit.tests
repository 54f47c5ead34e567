import random
import vectors { vec3 }
import /tests/shapes { is_close, random_point, random_pose }

fn misfit(points: [Point], partners: [Point], motion: Pose) -> F64 {
  math.sum_of_pairs(
    points,
    partners,
    (point, partner) => (motion.apply(point) - partner).length_squared(),
  )
}

test "it recovers any motion, from one point or many" (seed: u32) {
  var rng = random.new(seed)
  truth = random_pose(edit rng)
  points = List.filled_by(1 + rng.below(8), _ => random_point(edit rng))
  partners = points.map(point => truth.apply(point))
  expect misfit(points, partners, best_motion(points, partners)) < 1e-18
}

test "no other motion fits unrelated points better" (seed: u32) {
  var rng = random.new(seed)
  points = List.filled_by(1 + rng.below(8), _ => random_point(edit rng))
  partners = points.map(_ => random_point(edit rng))
  best = best_motion(points, partners)
  least = misfit(points, partners, best) - 1e-12
  for _ in 0..10 {
    nudge = Pose {
      rotation: Rotation.about(random_point(edit rng), 1e-3),
      shift: random_point(edit rng) * 1e-3,
    }

    expect misfit(points, partners, best.then(nudge)) >= least
    expect misfit(points, partners, random_pose(edit rng)) >= least
  }
}

const corner = [vec3(0.0, 0.0, 0.0), vec3(3.0, 0.0, 0.0), vec3(0.0, 2.0, 0.0), vec3(0.0, 0.0, 1.0)]

test "it recovers an exact half turn" {
  partners = corner.map(point => vec3(-point.x, -point.y, point.z))
  expect misfit(corner, partners, best_motion(corner, partners)) < 1e-18
}

test "a mirror image isn't matched by mirroring" {
  partners = corner.map(point => vec3(point.x, point.y, -point.z))
  motion = best_motion(corner, partners)
  expect motion.rotation.matrix.determinant().is_near(1.0, 1e-12)
  expect misfit(corner, partners, motion) > 0.1
}

test "points on a line aren't spun about it" (seed: u32) {
  var rng = random.new(seed)
  (along, shift) = (random_point(edit rng), random_point(edit rng))
  points = List.filled_by(1 + rng.below(5), _ => along * rng.normal())
  motion = best_motion(points, points.map(point => point + shift))
  expect motion.rotation.radians() < 1e-9 and is_close(motion.shift, shift)
}

test "points that share one partner aren't turned" {
  motion = best_motion(corner[..3], List.filled(3, vec3(0.1, 0.7, 1e6 / 3.0)))
  expect motion.rotation.radians() == 0.0
}
