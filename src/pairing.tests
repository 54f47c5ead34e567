import random
import vectors { vec3 }
import /tests/plain
import /tests/shapes { lattice_point, random_point, random_pose }

fn points_at_x(xs: [F64]) -> List<Point> { xs.map(x => vec3(x, 0.0, 0.0)) }

test "the closest pairs are kept, closest first" {
  pose = Pose { shift: vec3(1.0, 0.0, 0.0) }
  pairing = pair_up(
    points_at_x([6.0, 99.0, -2.0]),
    Tree(points_at_x([0.0, 14.0, 30.0])),
    pose,
    Quota.exactly(2),
  )
  expect pairing.pairs.map(pair => (pair.source, pair.distance())) == [(2, 1.0), (0, 7.0)]
  expect pairing.error == 5.0
}

test "a tie at the cutoff goes to the earlier point, and doesn't change the count" {
  pairing =
    pair_up(points_at_x([1.0, -1.0, 0.0, 1.0]), Tree(points_at_x([0.0])), Pose {}, Quota.exactly(3))
  expect pairing.pairs.map(pair => pair.source) == [2, 0, 1]
}

test "it agrees with the plain version" (seed: u32, has_ties: Bool) {
  var rng = random.new(seed)
  sizes = [1 + rng.below(200), 1 + rng.below(60)]
  clouds = sizes.map(size => {
    List.filled_by(size, _ => if has_ties {
      lattice_point(edit rng)
    } else {
      random_point(edit rng)
    })
  })

  pose = if has_ties { Pose {} } else { random_pose(edit rng) }
  expect_plain_answer(clouds[0], clouds[1], pose, 1 + rng.below(sizes[0]))
}

test "a source that's large enough for a guessed reach agrees too" {
  var rng = random.new(1)
  has_ties = each(false, true)
  source = List.filled_by(5000, _ => if has_ties {
    lattice_point(edit rng)
  } else {
    random_point(edit rng)
  })

  target = List.filled_by(40, _ => lattice_point(edit rng))
  squared_reach = guess_squared_reach(source, Tree(target), Pose {}, Quota.exactly(2500))
  expect closest_pairs(source, Tree(target), Pose {}, Quota.exactly(2500), squared_reach)
    is not none
  expect_plain_answer(source, target, Pose {}, 2500)
}

test "a reach that was guessed too short doesn't change the answer" {
  source = points_at_x(List.filled_by(5000, i => if i % probe_stride == 0 { 1.0 } else { F64(i) }))
  target = points_at_x([-1.0, 0.0])
  expect guess_squared_reach(source, Tree(target), Pose {}, Quota.exactly(2500)) < 1.01
  expect_plain_answer(source, target, Pose {}, 2500)
}

test "no reach changes the best number of pairs" (seed: u32, has_ties: Bool) {
  var rng = random.new(seed)
  clouds = [1 + rng.below(100), 1 + rng.below(30)].map(size => {
    List.filled_by(size, _ => if has_ties {
      lattice_point(edit rng)
    } else {
      random_point(edit rng)
    })
  })

  (source, target, most) = (clouds[0], clouds[1], 1 + rng.below(clouds[0].size))
  quota = Quota { least: 1 + rng.below(most), most, precision: F64(rng.below(2)) }
  best = plain.best_count(plain.scores(source, target, Pose {}, quota.precision), quota.least, most)
  last_gap = plain.nearest_gaps(source, target, Pose {}).sorted()[best - 1]

  squared_reach = 0.25 * F64(1 + rng.below(12))
  found = closest_pairs(source, Tree(target), Pose {}, quota, squared_reach)
  if found is some(pairs) { expect pairs.size == best and last_gap < squared_reach }
}

test "the reach for a range leaves out most of the far points, and is still enough" {
  var rng = random.new(1)
  source =
    points_at_x(List.filled_by(20_000, _ => rng.float() + if rng.chance(0.4) { 0.0 } else { 50.0 }))
  (target, quota) = (Tree(points_at_x([0.0])), Quota { least: 6000, most: 20_000, precision: 0.0 })
  squared_reach = guess_squared_reach(source, target, Pose {}, quota)
  expect squared_reach.sqrt() < 50.5
  expect closest_pairs(source, target, Pose {}, quota, squared_reach)?.size
    == source.count(point => point.x < 1.0)
}

fn expect_plain_answer(source: [Point], target: [Point], pose: Pose, count: Size) {
  pairing = pair_up(source, Tree(target), pose, Quota.exactly(count))
  gaps = plain.nearest_gaps(source, target, pose)
  closest_first = List.filled_by(source.size, index => index).sorted_by(index => gaps[index])
  expect pairing.pairs.map(pair => pair.source) == closest_first[..count]
  expect pairing.error == plain.trimmed_error(source, target, pose, count)
  for pair in pairing.pairs {
    expect pair.squared_distance == gaps[pair.source]
    expect pair.squared_distance
      == plain.squared_gap(source[pair.source], pose, target[pair.target])
  }
}
