// Takes back out whatever the search moved the source along its free slides.
import ./freedom { FreeMotion }
import ./kd_tree { Tree }
import ./pairing { Pairing, pair_up }
import ./pose { Point, Pose }
import ./rigid_fit { centroid }
import ./scoring { Quota }

// Returns the pairing at the pose that was found, once that's been shifted back along its slides.
// No answer may fit worse than the start, so if that one would, this returns the start's.
pub fn stay(
  source: [Point],
  target: Tree,
  start: Pose,
  take found: Pairing,
  free_motions: [FreeMotion],
  quota: Quota,
) -> Pairing {
  if found.pose == start or not free_motions.any(motion => motion is :slide(_)) { return found }

  shifted = pair_up(source, target, shifted_back(source, start, found, free_motions), quota)
  at_start = pair_up(source, target, start, quota)
  if at_start.score < shifted.score { return at_start }
  if shifted.score < at_start.score { return shifted }

  // Scores can tie although the errors differ, as they do under the precision.
  as_many = pair_up(source, target, start, Quota.exactly(shifted.pairs.size))
  if as_many.error < shifted.error { at_start } else { shifted }
}

// Puts the middle of the kept points as far along each slide as the start does. The slides are at
// right angles to each other, so a shift along one doesn't undo another.
fn shifted_back(source: [Point], start: Pose, found: Pairing, free_motions: [FreeMotion]) -> Pose {
  middle = centroid(found.pairs.map(pair => source[pair.source]))
  way_back = start.apply(middle) - found.pose.apply(middle)
  var shift = found.pose.shift
  for motion in free_motions {
    if motion is :slide(slide) { shift += slide.direction * slide.direction.dot(way_back) }
  }

  Pose { ..found.pose, shift }
}
