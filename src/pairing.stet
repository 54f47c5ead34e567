// Pairs each point with its nearest counterpart, and keeps the closest pairs.
part ranks

import parallel
import ./float_order { is_at_most, quotients_keep_order, roots_keep_order, sums_keep_order }
import ./kd_tree { Tree, is_least, squared_distance }
import ./pose { Point, Pose }
import ./scoring { Quota, overlap_of, score_of, scores_keep_order }

// This is a prime, so that the probes seldom line up with a grid's columns.
const probe_stride = 61

// A point of the source and its nearest point of the target, by their indexes.
pub data Pair { source: Size, target: Size, squared_distance: F64 }

pub fn Pair.distance(self) -> F64 { @squared_distance.sqrt() }

// The pairs that are kept at a pose, closest first, their root mean square distance and its score.
pub data Pairing { pose: Pose, pairs: List<Pair>, error: F64, score: F64 }

// Keeps the allowed number of pairs that scores best. Of pairs that are equally close, those that
// come first in the source are kept.
pub fn pair_up(source: [Point], target: Tree, pose: Pose, quota: Quota) -> Pairing {
  require quota.most <= source.size
  claim identical(result.pose, pose) and is_best(result, source, target.points, quota)

  guess = guess_squared_reach(source, target, pose, quota)
  pairs = closest_pairs(source, target, pose, quota, guess)
    else closest_pairs(source, target, pose, quota, F64.infinity())
    else panic("every point is within an endless reach")
  error = root_mean_square(pairs)
  score = score_of(error, overlap_of(pairs.size, source.size), quota.precision)
  Pairing { pose, pairs, error, score }
}

// Returns none if a point that would be kept has no counterpart within the reach.
fn closest_pairs(
  source: [Point],
  target: Tree,
  pose: Pose,
  quota: Quota,
  squared_reach: F64,
) -> List<Pair>? {
  require quota.most <= source.size, not squared_reach < 0.0
  claim if squared_reach == F64.infinity() { result is not none }
  claim if result is some(pairs) {
    quota.least <= pairs.size <= quota.most and are_closest(pairs, source, target.points, pose)
  }

  claim if result is some(pairs) { are_unbeaten(pairs, source, target.points, pose, quota) }

  // A point that's out of reach is put at the reach. That flatters just the numbers that would keep
  // it, so a number that wins without it is truly the best.
  var pairs =
    parallel.filled_by(source.size, index => pair_of(index, source, target, pose, squared_reach))
  parallel.sort_with(edit pairs, is_closer)
  proof sorted_pairs_flatter(pairs, source, target.points, pose, quota)

  count = best_count(pairs, quota)
  pairs.truncate(count)
  if squared_reach < F64.infinity() and not pairs[count - 1].squared_distance < squared_reach {
    return none
  }

  pairs
}

fn pair_of(index: Size, source: [Point], target: Tree, pose: Pose, squared_reach: F64) -> Pair {
  claim result.source == index
  claim if not squared_reach < 0.0 { is_within_gap(result, source, target.points, pose) }
  claim is_nearest(result, source, target.points, pose)
    or result.squared_distance == squared_reach < F64.infinity()

  nearest = target.nearest(pose.apply(source[index]), squared_reach)
  Pair { source: index, target: nearest.index, squared_distance: nearest.squared_distance }
}

// Given a pair for every point, returns how many of the first ones score best. Of numbers that tie,
// it's the largest.
fn best_count(pairs: [Pair], quota: Quota) -> Size {
  require quota.most <= pairs.size
  claim quota.least <= result <= quota.most
  claim every count in quota.least..quota.most + 1 {
    not beats(pairs[..count], pairs[..result], pairs.size, quota)
  }

  if quota.least == quota.most { return quota.most }

  var best = quota.least, lowest = F64.infinity(), total = 0.0
  for count in 1..quota.most + 1 {
    invariant identical(total, sum_of_squares(pairs[..count - 1]))
    invariant quota.least <= best <= quota.most and (best == quota.least or best < count)
    invariant lowest == F64.infinity() or lowest == score_for(pairs[..best], pairs.size, quota)
    invariant every earlier in quota.least..count {
      not score_for(pairs[..earlier], pairs.size, quota) < lowest
        and if earlier > best { score_for(pairs[..earlier], pairs.size, quota) != lowest }
    }

    total += pairs[count - 1].squared_distance
    if count < quota.least { continue }
    score = score_of((total / F64(count)).sqrt(), overlap_of(count, pairs.size), quota.precision)
    if score <= lowest { (best, lowest) = (count, score) }
  }

  best
}

// The points that are farthest from the target take longest to pair, and are then dropped. So this
// guesses a squared distance that's a little past the last pair to be kept, from a few of the
// points.
fn guess_squared_reach(source: [Point], target: Tree, pose: Pose, quota: Quota) -> F64 {
  // The margin is at least four standard deviations of the cutoff's rank among the probes.
  size = source.size / probe_stride
  margin = 2 * size.isqrt()
  (least, most) = (quota.least / probe_stride, quota.most / probe_stride)
  if least + margin >= size { return F64.infinity() }

  var probes =
    parallel.filled_by(size, i => pair_of(i * probe_stride, source, target, pose, F64.infinity()))
  probes.sort_with(is_closer)

  // From twice the best score on, a pair can't help a higher number to win.
  best = best_count(probes, Quota { ..quota, least: least + 1, most: min(most + 1, size) })
  score = score_of(root_mean_square(probes[..best]), overlap_of(best, size), quota.precision)
  enough = max(just_past(probes, best + margin), (2.0 * score).powi(2))
  min(enough, just_past(probes, most + margin))
}

fn just_past(probes: [Pair], rank: Size) -> F64 {
  probe = probes.get(rank) else return F64.infinity()
  probe.squared_distance.nextafter(F64.infinity())
}

// A NaN goes last, which makes this a valid order for any pairs.
fn is_closer(a: Pair, b: Pair) -> Bool {
  not (a.squared_distance >= b.squared_distance or a.squared_distance.is_nan())
}

fn root_mean_square(pairs: [Pair]) -> F64 {
  claim identical(result, (sum_of_squares(pairs) / F64(pairs.size)).sqrt())

  var total = 0.0
  for at, pair in pairs {
    invariant identical(total, sum_of_squares(pairs[..at]))

    total += pair.squared_distance
  }

  (total / F64(pairs.size)).sqrt()
}

spec fn sum_of_squares(pairs: [Pair]) -> F64 {
  claim not identical(result, -0.0)

  last = pairs.last() else return 0.0
  sum_of_squares(pairs[..pairs.size - 1]) + last.squared_distance
}

// What the package promises of the pairs and the error that it returns with a pose.
pub spec fn are_trimmed(
  pairs: [Pair],
  error: F64,
  source: [Point],
  target: [Point],
  pose: Pose,
) -> Bool {
  are_closest(pairs, source, target, pose) and identical(error, root_mean_square(pairs))
}

pub spec fn are_closest(pairs: [Pair], source: [Point], target: [Point], pose: Pose) -> Bool {
  (every pair in pairs { is_nearest(pair, source, target, pose) })
    and are_distinct(pairs)
    and are_closest_first(pairs)
    and none_closer_is_dropped(pairs, source, target, pose)
}

// The pair joins a point of the source to a nearest point of the target, and has their distance.
spec fn is_nearest(pair: Pair, source: [Point], target: [Point], pose: Pose) -> Bool {
  pair.source < source.size
    and pair.target < target.size
    and identical(
      pair.squared_distance,
      squared_distance(pose.apply(source[pair.source]), target[pair.target]),
    )
    and is_least(pair.squared_distance, pose.apply(source[pair.source]), target)
}

spec fn are_distinct(pairs: [Pair]) -> Bool {
  every j in 0..pairs.size {
    every i in 0..j { pairs[i].source != pairs[j].source }
  }
}

spec fn are_closest_first(pairs: [Pair]) -> Bool {
  every j in 0..pairs.size {
    every i in 0..j + 1 { is_no_farther(pairs[i], pairs[j]) }
  }
}

// A point that was dropped isn't closer to any point of the target than a kept pair is.
spec fn none_closer_is_dropped(
  pairs: [Pair],
  source: [Point],
  target: [Point],
  pose: Pose,
) -> Bool {
  every index in 0..source.size {
    (any kept in pairs { kept.source == index })
      or is_no_closer(pose.apply(source[index]), target, pairs)
  }
}

spec fn is_no_closer(point: Point, target: [Point], pairs: [Pair]) -> Bool {
  every other in target {
    every kept in pairs {
      is_at_most(kept.squared_distance, squared_distance(point, other))
    }
  }
}
