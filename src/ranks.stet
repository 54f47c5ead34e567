// Proves that the closest pairs at a pose have the same distances, rank by rank, however they were
// found. So one sorted list has the error and the score of every number of pairs.
part of pairing

// The pairing has the closest pairs at its pose, in the best number, with their error and score.
pub spec fn is_best(pairing: Pairing, source: [Point], target: [Point], quota: Quota) -> Bool {
  quota.least <= pairing.pairs.size <= quota.most <= source.size
    and are_trimmed(pairing.pairs, pairing.error, source, target, pairing.pose)
    and are_unbeaten(pairing.pairs, source, target, pairing.pose, quota)
    and identical(pairing.score, score_for(pairing.pairs, source.size, quota))
}

// No allowed number of pairs scores better at this pose, and no higher one scores as well.
spec fn are_unbeaten(
  pairs: [Pair],
  source: [Point],
  target: [Point],
  pose: Pose,
  quota: Quota,
) -> Bool {
  every rival: List<Pair> {
    if quota.least <= rival.size <= quota.most and are_closest(rival, source, target, pose) {
      not beats(rival, pairs, source.size, quota)
    }
  }
}

spec fn beats(rival: [Pair], pairs: [Pair], size: Int, quota: Quota) -> Bool {
  (theirs, ours) = (score_for(rival, size, quota), score_for(pairs, size, quota))
  theirs < ours or (theirs == ours and rival.size > pairs.size)
}

pub spec fn score_for(pairs: [Pair], size: Int, quota: Quota) -> F64 {
  score_of(error_for(pairs), F64(pairs.size) / F64(size), quota.precision)
}

pub spec fn error_for(pairs: [Pair]) -> F64 { (sum_of_squares(pairs) / F64(pairs.size)).sqrt() }

// The list has this pair's point, at no more than its distance, or else has nothing that's farther.
spec fn accounts_for(pairs: [Pair], other: Pair) -> Bool {
  (any pair in pairs { pair.source == other.source and is_no_farther(pair, other) })
    or every pair in pairs { is_no_farther(pair, other) }
}

spec fn is_no_farther(a: Pair, b: Pair) -> Bool {
  is_at_most(a.squared_distance, b.squared_distance)
}

// Both lists are sorted, and the floor leaves out no point that's closer than one of its own.
spec fn is_floor(floor: [Pair], pairs: [Pair]) -> Bool {
  pairs.size <= floor.size
    and are_closest_first(floor)
    and are_closest_first(pairs)
    and are_distinct(pairs)
    and every pair in pairs { accounts_for(floor, pair) }
}

proof fn rank_is_no_farther(floor: [Pair], pairs: [Pair], rank: Int) {
  require is_floor(floor, pairs), 0 <= rank < pairs.size
  claim is_no_farther(floor[rank], pairs[rank])

  // Otherwise the points up to this rank would all be earlier in the floor, which has no room.
  if not is_no_farther(floor[rank], pairs[rank]) {
    earlier = floor[..rank].map(pair => Int(pair.source))
    prove every i in 0..rank + 1 { earlier.has(pairs[i].source) } by {
      prove is_no_farther(pairs[i], pairs[rank])
      prove accounts_for(floor, pairs[i])
      prove not is_no_farther(floor[rank], pairs[i])
      prove every j in 0..floor.size {
        if floor[j].source == pairs[i].source and is_no_farther(floor[j], pairs[i]) {
          j < rank and earlier[j] == pairs[i].source
        }
      }
    }

    pigeonhole(pairs[..rank + 1], pair => Int(pair.source), earlier)
  }
}

proof fn sum_is_no_higher(floor: [Pair], pairs: [Pair], count: Int) {
  require is_floor(floor, pairs), 0 <= count <= pairs.size
  decreases count
  claim is_at_most(sum_of_squares(floor[..count]), sum_of_squares(pairs[..count]))

  if count > 0 {
    last = count - 1
    sum_is_no_higher(floor, pairs, last)
    rank_is_no_farther(floor, pairs, last)
    sums_keep_order(
      sum_of_squares(floor[..last]),
      sum_of_squares(pairs[..last]),
      floor[last].squared_distance,
      pairs[last].squared_distance,
    )
  }
}

proof fn score_is_no_higher(floor: [Pair], pairs: [Pair], quota: Quota) {
  require is_floor(floor, pairs), 1 <= pairs.size, floor.size <= 1 << 48
  claim is_at_most(
    score_for(floor[..pairs.size], floor.size, quota),
    score_for(pairs, floor.size, quota),
  )

  (low, high, count) = (sum_of_squares(floor[..pairs.size]), sum_of_squares(pairs), F64(pairs.size))
  sum_is_no_higher(floor, pairs, pairs.size)
  quotients_keep_order(low, high, count)
  roots_keep_order(low / count, high / count)
  scores_keep_order(
    (low / count).sqrt(),
    (high / count).sqrt(),
    pairs.size,
    floor.size,
    quota.precision,
  )
}

// The pair's distance is at most that from its point to the target.
spec fn is_within_gap(pair: Pair, source: [Point], target: [Point], pose: Pose) -> Bool {
  pair.source < source.size
    and not pair.squared_distance < 0.0
    and is_least(pair.squared_distance, pose.apply(source[pair.source]), target)
}

// Cutting distances short at a reach can only lower a score.
proof fn sorted_pairs_flatter(
  all: [Pair],
  source: [Point],
  target: [Point],
  pose: Pose,
  quota: Quota,
) {
  require all.size == source.size <= 1 << 48, are_closest_first(all)
  require every pair in all { is_within_gap(pair, source, target, pose) }
  require every index in 0..source.size {
    any pair in all { pair.source == index }
  }

  claim every rival: List<Pair> {
    if 1 <= rival.size <= all.size and are_closest(rival, source, target, pose) {
      is_at_most(score_for(all[..rival.size], all.size, quota), score_for(rival, all.size, quota))
    }
  } by {
    score_is_no_higher(all, rival, quota)
  }
}

proof fn closest_are_floor(
  floor: [Pair],
  pairs: [Pair],
  source: [Point],
  target: [Point],
  pose: Pose,
) {
  require are_closest(floor, source, target, pose), are_closest(pairs, source, target, pose)
  require pairs.size <= floor.size
  claim is_floor(floor, pairs)
}

pub proof fn errors_agree(pairs: [Pair], source: [Point], target: [Point], pose: Pose) {
  require are_closest(pairs, source, target, pose)
  claim every other: List<Pair> {
    if other.size == pairs.size and are_closest(other, source, target, pose) {
      identical(sum_of_squares(other), sum_of_squares(pairs))
    }
  } by {
    // Neither sum is higher than the other.
    closest_are_floor(pairs, other, source, target, pose)
    closest_are_floor(other, pairs, source, target, pose)
    sum_is_no_higher(pairs, other, pairs.size)
    sum_is_no_higher(other, pairs, pairs.size)
  }
}
