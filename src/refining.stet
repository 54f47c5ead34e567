// The iteration: pair the points, solve for the motion that fits the pairs, and repeat.
import random
import ./contacts
import ./gliding
import ./kd_tree { Tree }
import ./pairing { Pairing, are_trimmed, pair_up }
import ./pose { Point, Pose }
import ./rigid_fit
import ./surface { Surface }

// A search for more pairs than this begins on a sample, which has one in `thinning` of the points.
const max_direct_pairs = 8000
const thinning = 8

// Gliding converges in a few rounds where it works at all.
const max_glides = 12

// A stage ends after this many rounds, or once a round lowers the error by no more than this share.
pub data Limits { rounds: Size, tolerance: F64 }

pub data Refined { best: Pairing, is_converged: Bool }

// allow(may-not-terminate): each sample has an eighth of the points of the last.
pub fn refine(
  source: [Point],
  target: Surface,
  start: Pose,
  count: Size,
  limits: Limits,
) -> Refined {
  require 1 <= count <= source.size
  claim is_genuine(result.best, source, target.tree, count)
  claim is_no_worse(result.best, pair_up(source, target.tree, start, count))
  claim if limits.rounds == 0 {
    identical(result.best.pose, start) and not result.is_converged
  }

  at_start = pair_up(source, target.tree, start, count)
  if count > max_direct_pairs {
    ahead = pair_up(source, target.tree, head_start(source, target, start, count, limits), count)
    return settle(
      source,
      target.tree,
      if ahead.error < at_start.error { ahead } else { at_start },
      limits,
    )
  }

  settled = settle(source, target.tree, at_start, limits)

  // Gliding can go astray on a cloud that isn't a surface, so it's only kept if it ends up better.
  glided = glide(source, target, settled.best, min(max_glides, limits.rounds))
  resettled = settle(source, target.tree, glided, limits)
  if resettled.best.error < settled.best.error { resettled } else { settled }
}

// Aligns a sample of the source. That does most of the rounds at a fraction of their cost.
fn head_start(source: [Point], target: Surface, start: Pose, count: Size, limits: Limits) -> Pose {
  require thinning <= count <= source.size

  // One point is picked from each run, which keeps a scan's order but can't pick out one column.
  var rng = random.new(0)
  sample =
    List.filled_by(source.size / thinning, run => source[run * thinning + rng.below(thinning)])
  refine(sample, target, start, count / thinning, limits).best.pose
}

// Pulls each point toward its partner, until that no longer helps.
fn settle(source: [Point], target: Tree, take first: Pairing, limits: Limits) -> Refined {
  require 1 <= first.pairs.size <= source.size
  proved require is_genuine(first, source, target, first.pairs.size)
  claim is_genuine(result.best, source, target, old first.pairs.size)
  claim is_no_worse(result.best, old first)
  claim if limits.rounds == 0 {
    identical(result.best, old first) and not result.is_converged
  }

  var best = first
  for _ in 0..limits.rounds {
    next = pair_up(source, target, fitted_pose(source, target, best), best.pairs.size)
    is_converged = next.error >= best.error * (1.0 - limits.tolerance)

    // With exact numbers a round could never raise the error, but rounding can.
    if next.error < best.error { best = next }
    if is_converged { return Refined { best, is_converged } }
  }

  Refined { best, is_converged: false }
}

// Solving for a change to the current pose leaves alone whatever the pairs don't determine.
fn fitted_pose(source: [Point], target: Tree, current: Pairing) -> Pose {
  points = current.pairs.map(pair => current.pose.apply(source[pair.source]))
  partners = current.pairs.map(pair => target.points[pair.target])
  current.pose.then(rigid_fit.best_motion(points, partners))
}

// Lets the points glide along the surface, until a round moves them by little compared with the
// error. The error may rise on the way.
fn glide(source: [Point], target: Surface, take first: Pairing, rounds: Size) -> Pairing {
  require 1 <= first.pairs.size <= source.size
  proved require is_genuine(first, source, target.tree, first.pairs.size)
  claim is_genuine(result, source, target.tree, old first.pairs.size)
  claim if rounds == 0 { identical(result, old first) }

  var current = first
  for _ in 0..rounds {
    touching = contacts.sample(source, target, current)
    motion = gliding.best_motion(touching)
    current = pair_up(source, target.tree, current.pose.then(motion), current.pairs.size)
    is_still = touching.all(
      contact => (motion.apply(contact.point) - contact.point).length() <= 0.2 * current.error
    )
    if is_still { break }
  }

  current
}

// The pairs and the error are those of the pairing's own pose, and not left over from another
// round.
pub spec fn is_genuine(pairing: Pairing, source: [Point], target: Tree, count: Size) -> Bool {
  1 <= count <= source.size
    and pairing.pairs.size == count
    and are_trimmed(pairing.pairs, pairing.error, source, target.points, pairing.pose)
    and identical(pairing, pair_up(source, target, pairing.pose, count))
}

pub spec fn is_no_worse(after: Pairing, before: Pairing) -> Bool {
  identical(after, before) or after.error < before.error
}
