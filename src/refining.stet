// The iteration: pair the points, solve for the motion that fits the pairs, and repeat.
import random
import ./contacts
import ./gliding
import ./kd_tree { Tree }
import ./pairing { Pairing, are_trimmed, pair_up }
import ./pose { Point, Pose }
import ./rigid_fit
import ./scoring { Quota }
import ./surface { Surface }

// A search for more pairs than this begins on a sample, which has one in `thinning` of the points.
const max_direct_pairs = 8000
const thinning = 8

// Gliding converges in a few rounds where it works at all.
const max_glides = 12

// A stage ends after this many rounds, or once a round lowers the score by no more than this share.
pub data Limits { rounds: Size, tolerance: F64 }

pub data Refined { best: Pairing, is_converged: Bool }

// allow(may-not-terminate): each sample has an eighth of the points of the last.
pub fn refine(
  source: [Point],
  target: Surface,
  start: Pose,
  quota: Quota,
  limits: Limits,
) -> Refined {
  require quota.most <= source.size
  claim is_genuine(result.best, source, target.tree, quota)
  claim is_no_worse(result.best, pair_up(source, target.tree, start, quota))
  claim if limits.rounds == 0 {
    identical(result.best.pose, start) and not result.is_converged
  }

  at_start = pair_up(source, target.tree, start, quota)
  if quota.most > max_direct_pairs {
    ahead = pair_up(source, target.tree, head_start(source, target, start, quota, limits), quota)
    first = if is_better(ahead, at_start) { ahead } else { at_start }
    return settle(source, target.tree, first, quota, limits)
  }

  settled = settle(source, target.tree, at_start, quota, limits)

  // Gliding can go astray on a cloud that isn't a surface, so it's only kept if it ends up better.
  glided = glide(source, target, settled.best, quota, min(max_glides, limits.rounds))
  resettled = settle(source, target.tree, glided, quota, limits)
  if is_better(resettled.best, settled.best) { resettled } else { settled }
}

// With as many pairs, the error decides, so that the search goes on below the precision.
fn is_better(a: Pairing, b: Pairing) -> Bool {
  if a.pairs.size == b.pairs.size { a.error < b.error } else { a.score < b.score }
}

// Whether a round lowered what `is_better` goes by, by no more than this share.
fn has_stalled(after: Pairing, before: Pairing, tolerance: F64) -> Bool {
  if after.pairs.size == before.pairs.size {
    after.error >= before.error * (1.0 - tolerance)
  } else {
    after.score >= before.score * (1.0 - tolerance)
  }
}

// Aligns a sample of the source. That does most of the rounds at a fraction of their cost.
fn head_start(source: [Point], target: Surface, start: Pose, quota: Quota, limits: Limits) -> Pose {
  require thinning <= quota.most <= source.size

  // One point is picked from each run, which keeps a scan's order but can't pick out one column.
  var rng = random.new(0)
  sample =
    List.filled_by(source.size / thinning, run => source[run * thinning + rng.below(thinning)])
  thinned = Quota { ..quota, least: max(quota.least / thinning, 1), most: quota.most / thinning }
  refine(sample, target, start, thinned, limits).best.pose
}

// Pulls each point toward its partner, until that no longer helps.
fn settle(
  source: [Point],
  target: Tree,
  take first: Pairing,
  quota: Quota,
  limits: Limits,
) -> Refined {
  proved require is_genuine(first, source, target, quota)
  claim is_genuine(result.best, source, target, quota)
  claim is_no_worse(result.best, old first)
  claim if limits.rounds == 0 {
    identical(result.best, old first) and not result.is_converged
  }

  var best = first
  for _ in 0..limits.rounds {
    next = pair_up(source, target, fitted_pose(source, target, best), quota)
    is_converged = has_stalled(next, best, limits.tolerance)

    // With exact numbers a round could never raise the score, but rounding can.
    if is_better(next, best) { best = next }
    if is_converged { return Refined { best, is_converged } }
  }

  Refined { best, is_converged: false }
}

// Solving for a change to the current pose leaves alone whatever the pairs don't determine.
fn fitted_pose(source: [Point], target: Tree, current: Pairing) -> Pose {
  points = current.pairs.map(pair => current.pose.apply(source[pair.source]))
  partners = current.pairs.map(pair => target.points[pair.target])
  current.pose.then(rigid_fit.best_motion(points, partners))
}

// Lets the points glide along the surface, until a round moves them by little compared with the
// error. The error may rise on the way.
fn glide(
  source: [Point],
  target: Surface,
  take first: Pairing,
  quota: Quota,
  rounds: Size,
) -> Pairing {
  proved require is_genuine(first, source, target.tree, quota)
  claim is_genuine(result, source, target.tree, quota)
  claim if rounds == 0 { identical(result, old first) }

  var current = first
  for _ in 0..rounds {
    touching = contacts.sample(source, target, current)
    motion = gliding.best_motion(touching)
    current = pair_up(source, target.tree, current.pose.then(motion), quota)
    is_still = touching.all(
      contact => (motion.apply(contact.point) - contact.point).length() <= 0.2 * current.error
    )
    if is_still { break }
  }

  current
}

// The pairs and the error are those of the pairing's own pose, and not left over from another
// round.
pub spec fn is_genuine(pairing: Pairing, source: [Point], target: Tree, quota: Quota) -> Bool {
  quota.least <= pairing.pairs.size <= quota.most <= source.size
    and are_trimmed(pairing.pairs, pairing.error, source, target.points, pairing.pose)
    and identical(pairing, pair_up(source, target, pairing.pose, quota))
}

pub spec fn is_no_worse(after: Pairing, before: Pairing) -> Bool {
  identical(after, before) or is_better(after, before)
}
