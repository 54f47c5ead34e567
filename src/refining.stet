// The iteration: pair the points, solve for the motion that fits the pairs, and repeat.
import ./kd_tree { Tree }
import ./pairing { Pairing, pair_up }
import ./pose { Point, Pose }
import ./rigid_fit

pub data Refined { best: Pairing, is_converged: Bool }

pub fn refine(
  source: [Point],
  target: Tree,
  start: Pose,
  count: Size,
  max_iterations: Size,
  tolerance: F64,
) -> Refined {
  require 1 <= count <= source.size

  var best = pair_up(source, target, start, count)
  for _ in 0..max_iterations {
    next = pair_up(source, target, fitted_pose(source, target, best), count)
    is_converged = next.error >= best.error * (1.0 - tolerance)

    // With exact numbers a round could never raise the error, but rounding can.
    if next.error < best.error { best = next }
    if is_converged { return Refined { best, is_converged } }
  }

  Refined { best, is_converged: false }
}

// Solving for a change to the current pose leaves alone whatever the pairs don't determine.
fn fitted_pose(source: [Point], target: Tree, current: Pairing) -> Pose {
  points = current.pairs.map(pair => current.pose.apply(source[pair.source]))
  partners = current.pairs.map(pair => target.points[pair.target])
  current.pose.then(rigid_fit.best_motion(points, partners))
}
