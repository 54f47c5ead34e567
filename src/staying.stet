// Takes back out whatever the search moved the source along its free slides.
import ./freedom { Motion }
import ./kd_tree { Tree }
import ./pairing {
  Pair, Pairing, are_closest, error_for, errors_agree, is_best, pair_up, score_for,
}
import ./pose { Point, Pose }
import ./refining { beats_start, improves_on }
import ./rigid_fit { centroid }
import ./scoring { Quota }

// `fell_back` says that the start was given in place of the shifted pose.
pub data Stayed { best: Pairing, fell_back: Bool = false }

// Returns the pairing at the pose that was found, once that's been shifted back along its slides.
// No answer may fit worse than the start, so if that one would, this returns the start's.
pub fn stay(
  source: [Point],
  target: Tree,
  start: Pose,
  take found: Pairing,
  free_motions: [Motion],
  quota: Quota,
) -> Stayed {
  proved require is_best(found, source, target.points, quota)
  proved require improves_on(found, start, source, target.points, quota)
  claim is_best(result.best, source, target.points, quota)
  claim improves_on(result.best, start, source, target.points, quota)
    or is_as_good_as(result.best, start, source, target.points, quota)
  claim if (old found).pose == start or not free_motions.any(motion => motion is :slide(_)) {
    identical(result.best, old found) and not result.fell_back
  } else if result.fell_back {
    identical(result.best.pose, start)
  } else {
    identical(
      result.best.pose,
      shifted_back(source, start, (old found).pose, (old found).pairs, free_motions),
    )
  }

  if found.pose == start or not free_motions.any(motion => motion is :slide(_)) {
    return Stayed { best: found }
  }

  pose = shifted_back(source, start, found.pose, found.pairs, free_motions)
  shifted = pair_up(source, target, pose, quota)
  at_start = pair_up(source, target, start, quota)
  proof beats_start(at_start, source, target.points, quota)
  if shifted.score < at_start.score { return Stayed { best: shifted } }
  if shifted.score != at_start.score { return Stayed { best: at_start, fell_back: true } }

  // Scores can tie although the errors differ, as they do under the precision.
  as_many = pair_up(source, target, start, Quota.exactly(shifted.pairs.size))
  proof errors_agree(as_many.pairs, source, target.points, start)
  if shifted.error <= as_many.error {
    Stayed { best: shifted }
  } else {
    Stayed { best: at_start, fell_back: true }
  }
}

// Puts the middle of the kept points as far along each slide as the start does. The slides are at
// right angles to each other, so a shift along one doesn't undo another.
pub fn shifted_back(
  source: [Point],
  start: Pose,
  found: Pose,
  pairs: [Pair],
  free_motions: [Motion],
) -> Pose {
  middle = centroid(pairs.map(pair => source[pair.source]))
  way_back = start.apply(middle) - found.apply(middle)
  var shift = found.shift
  for motion in free_motions {
    if motion is :slide(slide) { shift += slide.direction * slide.direction.dot(way_back) }
  }

  Pose { ..found, shift }
}

// No allowed number of pairs scores better at the start, nor has the start a lower error with as
// many.
spec fn is_as_good_as(
  found: Pairing,
  start: Pose,
  source: [Point],
  target: [Point],
  quota: Quota,
) -> Bool {
  every rival: List<Pair> {
    if quota.least <= rival.size <= quota.most and are_closest(rival, source, target, start) {
      not score_for(rival, source.size, quota) < found.score
        and if rival.size == found.pairs.size { found.error <= error_for(rival) }
    }
  }
}
