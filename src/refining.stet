// The search for the pose. `Search.directly` and `Search.from_sample` give the order of its stages.
//
// The stages are made of two kinds of rounds. *Settling* pulls each point toward its partner, which
// never makes the fit worse but can get caught between the target's samples. *Gliding* lets the
// points move along the surface, which frees them but can go astray.
import parallel
import random
import ./contacts { Contact }
import ./gliding { Scope }
import ./kd_tree { Tree }
import ./pairing {
  Pair, Pairing, are_closest, error_for, errors_agree, is_best, pair_up, score_for,
}
import ./pose { Point, Pose }
import ./rigid_fit
import ./scoring { Quota, score_of, scores_keep_order }
import ./surface { Surface }

// A search for more pairs than this begins on a sample, which has one in `thinning` of the points.
const max_direct_pairs = 8000
const thinning = 8

// A few pairs of a sample can fit well by luck, as their share of the whole source never would.
const min_sample_pairs = 25

// A sweep tries this many numbers of pairs. Each trial only has to come near the pose, so it's
// short, and is on a sample that has about `trial_pairs` at the highest of them.
const trials = 12
const trial_pairs = 400
const max_trial_rounds = 10

// Gliding converges in a few rounds where it works at all.
const max_glides = 12

// A stage ends after `rounds`. Settling also ends once a round lowers the error by no more than
// `tolerance` as a share, or the score if the round changed the number of pairs. The search has to
// make every motion that holds by `min_grip`.
pub data Limits { rounds: Size, tolerance: F64, min_grip: F64 }

pub data Refined { best: Pairing, is_converged: Bool }

// What stays the same through the stages of one search.
type Search { source: [Point], target: read Surface, quota: Quota, limits: Limits }

// Where gliding ended, and the contacts of its last round.
type Glided { last: Pairing, touching: List<Contact> }

// allow(may-not-terminate): each sample has an eighth of the points of the last.
pub fn refine(
  source: [Point],
  target: Surface,
  start: Pose,
  quota: Quota,
  limits: Limits,
) -> Refined {
  require quota.most <= source.size
  claim is_best(result.best, source, target.tree.points, quota)
  claim improves_on(result.best, start, source, target.tree.points, quota)
  claim if limits.rounds == 0 {
    identical(result.best.pose, start) and not result.is_converged
  }

  search = Search { source, target, quota, limits }
  at_start = search.pairing_at(start)
  proof beats_start(at_start, source, target.tree.points, quota)

  if quota.most > max_direct_pairs {
    search.from_sample(at_start)
  } else {
    search.directly(at_start)
  }
}

// The search for a small source, or for a large one's sample.
fn Search.directly(self, take start: Pairing) -> Refined {
  proved require @is_valid(start)
  claim @can_follow(result.best, old start)
  claim if @limits.rounds == 0 {
    identical(result.best, old start) and not result.is_converged
  }

  swept = if @has_range() and @limits.rounds > 0 { @sweep_range(start) } else { start }
  settled = @settle(swept)
  (glided, has_weak_motion) = @make_firm_motions(settled)

  // The weak motions come last, so that if they go astray, what the firm ones found isn't lost.
  if has_weak_motion { @make_weak_motions(glided) } else { glided }
}

// The search for a large source.
fn Search.from_sample(self, take start: Pairing) -> Refined {
  proved require @is_valid(start)
  claim @can_follow(result.best, old start)
  claim if @limits.rounds == 0 {
    identical(result.best.pose, (old start).pose) and not result.is_converged
  }

  ahead = @head_start(start)

  // With a range, the trial that wins has fitted some of its sample's noise, and settling can take
  // many slow rounds to creep back from there.
  @settle(if @has_range() { @glide_if_better(ahead, min(1, @limits.rounds)) } else { ahead })
}

// Aligns a sample of the source. That does most of the rounds at a fraction of their cost.
fn Search.head_start(self, take start: Pairing) -> Pairing {
  proved require @is_valid(start)
  claim @can_follow(result, old start)
  claim if @limits.rounds == 0 { identical(result.pose, (old start).pose) }

  (sample, quota) = (sample_of(@source, thinning), quota_for_sample(@quota, thinning))
  ahead = @pairing_at(refine(sample, @target, start.pose, quota, @limits).best.pose)
  if is_better(ahead, start) { ahead } else { start }
}

fn Search.sweep_range(self, take start: Pairing) -> Pairing {
  proved require @is_valid(start)
  claim @can_follow(result, old start)

  rough = @sweep(start, @quota)

  // The walls that hold a pose may be only a few more pairs, which the first sweep steps over.
  found = rough.pairs.size
  a_few_more = Quota { ..@quota, least: found, most: min(found + found.ceil_div(2), @quota.most) }
  @sweep(rough, a_few_more)
}

// At a rough pose, the best number of pairs can leave out just the walls that would correct it, or
// take in points that drag it away. So each trial holds to one of the `tried` numbers at first, and
// only then lets the score choose.
fn Search.sweep(self, take start: Pairing, tried: Quota) -> Pairing {
  proved require @is_valid(start)
  claim @can_follow(result, old start)

  run = max(tried.most / trial_pairs, 1)
  sample = sample_of(@source, run)
  trial = Search {
    source: sample,
    target: @target,
    quota: quota_for_sample(@quota, run),
    limits: Limits { ..@limits, rounds: min(@limits.rounds, max_trial_rounds) },
  }

  poses = parallel.map(trial_counts(quota_for_sample(tried, run)), count => {
    near = Search { ..trial, quota: Quota.exactly(count) }.approach(start.pose)
    trial.approach(near)
  })

  var best = start
  for pose in poses {
    next = @pairing_at(pose)
    if is_better(next, best) { best = next }
  }

  best
}

fn Search.approach(self, start: Pose) -> Pose {
  @glide_if_better(@settle(@pairing_at(start)).best, @limits.rounds).pose
}

// Glides along the firm motions and settles again. It also returns whether the glide left out a
// weak motion that has to be made.
fn Search.make_firm_motions(self, take start: Refined) -> (Refined, Bool) {
  proved require @is_valid(start.best)
  claim @can_follow(result.0.best, (old start).best)
  claim if @limits.rounds == 0 { identical(result.0, old start) }

  Glided { last, touching } = take @glide(start.best, min(max_glides, @limits.rounds), :firm_only)
  settled = @settle(last)

  // Gliding can go astray on a cloud that isn't a surface, so it's only kept if it ends up better.
  best = if is_better(settled.best, start.best) { settled } else { start }
  (best, gliding.has_weak_motion(touching, @limits.min_grip))
}

// Glides along the weak motions too, and settles again only if that alone has helped.
fn Search.make_weak_motions(self, take start: Refined) -> Refined {
  proved require @is_valid(start.best)
  claim @can_follow(result.best, (old start).best)
  claim if @limits.rounds == 0 { identical(result, old start) }

  rounds = min(max_glides, @limits.rounds)
  glided = @glide(start.best, rounds, :firm_and_weak(@limits.min_grip)).last
  if is_better(glided, start.best) { @settle(glided) } else { start }
}

fn Search.glide_if_better(self, take start: Pairing, rounds: Size) -> Pairing {
  proved require @is_valid(start)
  claim @can_follow(result, old start)
  claim if rounds == 0 { identical(result, old start) }

  glided = @glide(start, rounds, :firm_and_weak(@limits.min_grip)).last
  if is_better(glided, start) { glided } else { start }
}

// Pulls each point toward its partner, until that no longer helps.
fn Search.settle(self, take start: Pairing) -> Refined {
  proved require @is_valid(start)
  claim @can_follow(result.best, old start)
  claim if @limits.rounds == 0 {
    identical(result.best, old start) and not result.is_converged
  }

  var best = start
  for _ in 0..@limits.rounds {
    next = @pairing_at(fitted_pose(@source, @target.tree, best))
    is_converged = has_stalled(next, best, @limits.tolerance)

    // With exact numbers a round could never raise the score, but rounding can.
    if is_better(next, best) { best = next }
    if is_converged { return Refined { best, is_converged } }
  }

  Refined { best, is_converged: false }
}

// Solving for a change to the current pose leaves alone whatever the pairs don't determine.
fn fitted_pose(source: [Point], target: Tree, current: Pairing) -> Pose {
  points = current.pairs.map(pair => current.pose.apply(source[pair.source]))
  partners = current.pairs.map(pair => target.points[pair.target])
  current.pose.then(rigid_fit.best_motion(points, partners))
}

// Lets the points glide along the surface, until a round moves them by little compared with the
// error. The error may rise on the way.
fn Search.glide(self, take start: Pairing, rounds: Size, scope: Scope) -> Glided {
  proved require @is_valid(start)
  claim @is_valid(result.last)
  claim if rounds == 0 { identical(result.last, old start) }

  var current = start, touching = List<Contact>()
  for _ in 0..rounds {
    touching = contacts.sample(@source, @target, current)
    motion = gliding.best_motion(touching, scope)
    current = @pairing_at(current.pose.then(motion))
    is_still = touching.all(
      contact => (motion.apply(contact.point) - contact.point).length() <= 0.2 * current.error
    )
    if is_still { break }
  }

  Glided { last: current, touching }
}

fn Search.pairing_at(self, pose: Pose) -> Pairing { pair_up(@source, @target.tree, pose, @quota) }

fn Search.has_range(self) -> Bool { @quota.least < @quota.most }

// The error breaks a tie between as many pairs, so that the search goes on below the precision.
fn is_better(a: Pairing, b: Pairing) -> Bool {
  a.score < b.score or (a.score == b.score and a.pairs.size == b.pairs.size and a.error < b.error)
}

// Whether a round gained no more than this share. With as many pairs, that goes by the error too.
fn has_stalled(after: Pairing, before: Pairing, tolerance: F64) -> Bool {
  if after.pairs.size == before.pairs.size {
    after.error >= before.error * (1.0 - tolerance)
  } else {
    after.score >= before.score * (1.0 - tolerance)
  }
}

// One point is picked from each run, which keeps a scan's order but can't pick out one column.
fn sample_of(source: [Point], run: Size) -> List<Point> {
  var rng = random.new(0)
  List.filled_by(source.size / run, at => source[at * run + rng.below(run)])
}

// Returns the quota for a sample that has one in `run` of the points.
fn quota_for_sample(quota: Quota, run: Size) -> Quota {
  if run == 1 { return quota }
  Quota { ..quota, least: max(quota.least / run, min_sample_pairs), most: quota.most / run }
}

// Returns numbers from the least to the most, each larger than the last by the same factor.
fn trial_counts(quota: Quota) -> List<Size> {
  factor = (F64(quota.most) / F64(quota.least)).pow(1.0 / F64(trials - 1))
  var counts: List<Size> = List.filled_by(trials, at => {
    (F64(quota.least) * factor.powi(at)).round().to_int(quota.least, quota.most)
      else panic("the last number rounds to the most")
  })

  counts.dedup()
  counts
}

spec fn Search.is_valid(self, pairing: Pairing) -> Bool {
  is_best(pairing, @source, @target.tree.points, @quota)
}

// What each stage promises of the pairing that it ends with.
spec fn Search.can_follow(self, after: Pairing, before: Pairing) -> Bool {
  @is_valid(after) and is_no_worse(after, before)
}

spec fn is_no_worse(after: Pairing, before: Pairing) -> Bool {
  identical(after, before) or is_better(after, before)
}

// No allowed number of pairs scores better at the start. And unless the pose is the start, its
// error is lower than the start's with as many pairs.
pub spec fn improves_on(
  found: Pairing,
  start: Pose,
  source: [Point],
  target: [Point],
  quota: Quota,
) -> Bool {
  every rival: List<Pair> {
    if quota.least <= rival.size <= quota.most and are_closest(rival, source, target, start) {
      not score_for(rival, source.size, quota) < found.score
        and if rival.size == found.pairs.size and not identical(found.pose, start) {
          has_lower_error(found, rival, quota)
        }
    }
  }
}

// The proofs don't rule out a NaN, which another number of pairs could leave out.
spec fn has_lower_error(found: Pairing, rival: [Pair], quota: Quota) -> Bool {
  found.error < error_for(rival) or (error_for(rival).is_nan() and quota.least < quota.most)
}

// The search only compares with the start's best number of pairs, which is enough.
pub proof fn beats_start(start: Pairing, source: [Point], target: [Point], quota: Quota) {
  require is_best(start, source, target, quota), source.size <= 1 << 48
  claim every found: Pairing {
    if is_best(found, source, target, quota) and is_no_worse(found, start) {
      improves_on(found, start.pose, source, target, quota)
    }
  } by {
    prove every rival: List<Pair> {
      if is_better(found, start)
          and rival.size == found.pairs.size
          and are_closest(rival, source, target, start.pose) {
        has_lower_error(found, rival, quota)
      }
    } by {
      errors_agree(start.pairs, source, target, start.pose)
      beats_rival(found, start, rival, source.size, quota)
    }
  }
}

proof fn beats_rival(found: Pairing, start: Pairing, rival: [Pair], size: Int, quota: Quota) {
  require is_better(found, start),
    rival.size == found.pairs.size,
    1 <= rival.size <= size <= 1 << 48
  require identical(
    found.score,
    score_of(found.error, F64(rival.size) / F64(size), quota.precision),
  )
  require not score_for(rival, size, quota) < start.score
  require if rival.size == start.pairs.size {
    identical(error_for(rival), start.error)
      and identical(score_for(rival, size, quota), start.score)
  } else {
    quota.least < quota.most
  }

  claim has_lower_error(found, rival, quota)

  if error_for(rival) <= found.error {
    scores_keep_order(error_for(rival), found.error, rival.size, size, quota.precision)
  }
}
