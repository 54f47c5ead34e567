// Lays one cloud of points over another, by trimmed iterative closest points.

pub module

import ./src/freedom
import ./src/judging
import ./src/kd_tree { Tree }
import ./src/pairing { pair_up }
import ./src/piles
import ./src/pose
import ./src/refining
import ./src/scoring { Quota, overlap_of }
import ./src/staying { Stayed }
import ./src/surface { Surface }

pub type Point = pose.Point

// Every Rotation is proved to be a proper one, which neither mirrors nor scales.
pub type Rotation = pose.Rotation
pub type NotARotation = pose.NotARotation
pub type Pose = pose.Pose
pub type Pair = pairing.Pair
pub type Pile = piles.Pile

// A motion that the data can't determine.
pub type FreeMotion = freedom.Motion
pub type Slide = freedom.Slide
pub type Turn = freedom.Turn

// This leaves room to add up squared distances without overflowing an F64.
pub const max_coordinate = 1e100

pub data Options {
  // Each stage of the search stops after this many rounds of pairing and solving, even if it hasn't
  // converged.
  max_iterations: Size = 200,
  // A stage has converged once a round lowers the error by no more than this share of it. If the
  // round changed the number of pairs, that goes by the score.
  tolerance: F64 = 1e-5,
  // A motion is reported as free if less than this share of it goes across the surface. The
  // search goes along all the others.
  min_grip: F64 = 0.12,
  // In the score, an error under this counts as this, so that rounding doesn't choose among exact
  // matches.
  precision: F64 = 1e-6,
  // Shifts the pose back along each free slide, until the middle of the kept points is as far along
  // it as the start puts it.
  stay_on_slides: Bool = false,
}

pub data Alignment {
  // Moves a point of the source onto the target.
  pose: Pose,
  // The pairs that are kept at that pose, closest first.
  pairs: List<Pair>,
  // The root mean square distance of those pairs.
  error: F64,
  // The share of the source's points that are in those pairs.
  overlap: F64,
  // The error, or the precision if that's more, over the overlap to the power 1.5. Lower is better.
  score: F64,
  // The motions that the search's pairs can't determine. Along these, the pose is only a guess.
  free_motions: List<FreeMotion>,
  is_converged: Bool,
  // The source point that the most pairs have, if that's 20 or more and over a twentieth of them.
  // It may be a placeholder for a missed ray, and have pinned the pose.
  pile: Pile? = none,
  // Whether the range allowed several numbers of pairs, and the lowest won.
  may_overlap_less: Bool = false,
  // Whether the search moved the pose, but staying on slides gave the start in its place, since the
  // shifted pose would have fitted worse.
  fell_back_to_start: Bool = false,
}

// Says in words why the pose shouldn't be taken as it is, or returns none if there's no such
// reason.
pub fn Alignment.warning(self) -> Text? {
  claim (result is none)
    == (@free_motions.is_empty()
      and @is_converged
      and @pile is none
      and not @may_overlap_less
      and not @fell_back_to_start)

  var reasons = @free_motions.map(motion => "it can {motion}")
  if not @is_converged {
    reasons.push("it was still moving after max_iterations rounds")
  }

  if @pile is some(pile) { reasons.push("{pile}") }
  if @may_overlap_less {
    reasons.push("the clouds may overlap less than the range allows")
  }

  if @fell_back_to_start {
    reasons.push(
      "the pose is your start, uncorrected, because staying on slides would have fitted worse"
    )
  }

  if reasons.is_empty() { none } else { "the pose isn't certain: {reasons.join("; ")}" }
}

pub type Problem =
  | empty_source
  | empty_target
  | bad_source_point(Size)
  | bad_target_point(Size)
  | bad_shift
  | bad_overlap
  | no_pairs
  | least_over_most
  | bad_tolerance
  | bad_min_grip
  | bad_precision

Problem is Shown {
  fn text(self) -> Text {
    out_of_range = "has a coordinate that isn't a number from -1e100 to 1e100"
    match self {
      :empty_source => "the source has no points"
      :empty_target => "the target has no points"
      :bad_source_point(index) => "point {index} of the source {out_of_range}"
      :bad_target_point(index) => "point {index} of the target {out_of_range}"
      :bad_shift => "the pose's shift {out_of_range}"
      :bad_overlap => "the overlap has to be over 0 and at most 1"
      :no_pairs => "the overlap is too small to keep even one pair"
      :least_over_most => "the least overlap is over the most"
      :bad_tolerance => "the tolerance has to be from 0 to 1"
      :bad_min_grip => "min_grip has to be from 0.000001 to 1"
      :bad_precision => "the precision has to be from 0 to 1e100"
    }
  }
}

// Finds the pose near `start` that best lays the source over the target. `overlap` is the share of
// the source's points that are expected to have a counterpart, and sets how many pairs are kept.
pub fn align(
  source: [Point],
  target: [Point],
  start: Pose,
  overlap: F64,
  options: Options = Options {},
) -> Alignment fails Problem {
  claim succeeds == (is_usable(source, target, start, overlap) and are_in_range(options))

  // The pose is either the start or has a lower error, and the error that's reported is its own.
  // Staying on slides may also leave it with the same error.
  claim if succeeds {
    if trimmed_error(source, target, start, overlap) returns before {
      identical(result.pose, start)
        or result.error < before
        or (options.stay_on_slides and result.error == before)
    }
  }

  claim if succeeds {
    if trimmed_error(source, target, result.pose, overlap) returns after {
      identical(result.error, after)
    }
  }

  // The requested number of pairs is kept, and they're the closest ones.
  claim if succeeds {
    F64(result.pairs.size) == (overlap * F64(source.size)).round()
  }

  claim if succeeds {
    pairing.are_trimmed(result.pairs, result.error, source, target, result.pose)
  }

  claim if succeeds { piles.is_largest(result.pile, source, result.pairs) }

  // No one point of the source can pin the pose without a warning.
  claim if succeeds and result.warning() is none {
    every point in source { not piles.is_large_pile(point, source, result.pairs) }
  }

  // With no rounds, the start is only measured.
  claim if succeeds and options.max_iterations == 0 {
    identical(result.pose, start) and not result.is_converged
  }

  align_between(source, target, start, overlap, overlap, options)
}

// Finds the overlap too, given the least and the most that it may be. Of the numbers of pairs that
// those allow, it keeps the one that scores best at the pose that it finds.
pub fn align_between(
  source: [Point],
  target: [Point],
  start: Pose,
  least: F64,
  most: F64,
  options: Options = Options {},
) -> Alignment fails Problem {
  spec size = F64(source.size)
  spec lowest = (least * size).round()
  spec highest = (most * size).round()

  claim succeeds
    == (is_usable(source, target, start, least)
      and is_usable(source, target, start, most)
      and least <= most
      and are_in_range(options))

  // An allowed number of pairs is kept. They're the closest ones, and give the overlap and the
  // score.
  claim if succeeds {
    lowest <= F64(result.pairs.size) <= highest
      and pairing.are_trimmed(result.pairs, result.error, source, target, result.pose)
      and result.overlap == F64(result.pairs.size) / size
      and identical(result.score, stated_score(result.error, result.overlap, options))
  }

  // That overlap asks for as many pairs again. With it, the pose has the error that's reported, and
  // is either the start or has a lower error, or the same one if it stays on slides.
  claim if succeeds {
    keeps_a_pair(result.overlap, source)
      and (result.overlap * size).round() == F64(result.pairs.size)
  }

  claim if succeeds {
    if trimmed_error(source, target, result.pose, result.overlap) returns after {
      identical(result.error, after)
    }
  }

  claim if succeeds {
    if trimmed_error(source, target, start, result.overlap) returns before {
      identical(result.pose, start)
        or result.error < before
        or (options.stay_on_slides and result.error == before)
        or (before.is_nan() and lowest < highest)
    }
  }

  // No allowed number scores better at that pose, and no higher one scores as well.
  claim if succeeds {
    every rival: List<Pair> {
      if lowest <= F64(rival.size) <= highest
          and pairing.are_closest(rival, source, target, result.pose) {
        score = stated_score(pairing.error_for(rival), F64(rival.size) / size, options)
        not score < result.score and if rival.size > result.pairs.size { score != result.score }
      }
    }
  }

  // Nor does any score better at the start.
  claim if succeeds {
    every rival: List<Pair> {
      if lowest <= F64(rival.size) <= highest
          and pairing.are_closest(rival, source, target, start) {
        not stated_score(pairing.error_for(rival), F64(rival.size) / size, options) < result.score
      }
    }
  }

  claim if succeeds {
    result.may_overlap_less == (F64(result.pairs.size) == lowest < highest)
  }

  claim if succeeds { piles.is_largest(result.pile, source, result.pairs) }

  // No one point of the source can pin the pose without a warning.
  claim if succeeds and result.warning() is none {
    every point in source { not piles.is_large_pile(point, source, result.pairs) }
  }

  claim if succeeds and options.max_iterations == 0 {
    identical(result.pose, start) and not result.is_converged
  }

  check_input(source, target, start)
  (least_count, most_count) = (pair_count(least, source), pair_count(most, source))
  if least > most { fail :least_over_most }
  check_options(options)

  quota = Quota { least: least_count, most: most_count, precision: options.precision }
  limits = refining.Limits {
    rounds: options.max_iterations,
    tolerance: options.tolerance,
    min_grip: options.min_grip,
  }

  surface = Surface(target)
  refined = refining.refine(source, surface, start, quota, limits)

  // The search's claims are about the tree's points, which are the target's.
  prove identical(surface.tree.points, target)

  free_motions = judging.free_motions(source, surface, refined.best, options.min_grip)
  Stayed { best, fell_back } = if options.stay_on_slides {
    staying.stay(source, surface.tree, start, refined.best, free_motions, quota)
  } else {
    Stayed { best: refined.best }
  }

  proof scoring.overlap_rounds_back(best.pairs.size, source.size)
  proof pairing.errors_agree(best.pairs, source, target, best.pose)
  Alignment {
    pose: best.pose,
    pairs: best.pairs,
    error: best.error,
    overlap: overlap_of(best.pairs.size, source.size),
    score: best.score,
    free_motions,
    is_converged: refined.is_converged,
    pile: piles.largest(source, best.pairs),
    may_overlap_less: best.pairs.size == least_count < most_count,
    fell_back_to_start: fell_back,
  }
}

// A range that allows just one number of pairs gives the same answer as that single overlap.
pub proof fn one_number_is_a_single_overlap(
  source: [Point],
  target: [Point],
  start: Pose,
  least: F64,
  most: F64,
  options: Options,
) {
  require (least * F64(source.size)).round() == (most * F64(source.size)).round()
  claim if align_between(source, target, start, least, most, options) returns ranged {
    if align(source, target, start, least, options) returns single { identical(ranged, single) }
  }
}

// Staying on slides keeps the free motions and the convergence, and the rotation unless it gives
// the start. With no free slide, it keeps the whole answer.
pub proof fn staying_only_shifts(
  source: [Point],
  target: [Point],
  start: Pose,
  least: F64,
  most: F64,
  options: Options,
) {
  spec off = Options { ..options, stay_on_slides: false }
  claim if align_between(source, target, start, least, most, options) returns stayed {
    if align_between(source, target, start, least, most, off) returns free {
      identical(stayed.free_motions, free.free_motions)
        and stayed.is_converged == free.is_converged
        and (identical(stayed.pose, start) or identical(stayed.pose.rotation, free.pose.rotation))
        and if not free.free_motions.any(motion => motion is :slide(_)) { identical(stayed, free) }
    }
  }
}

// The search's correction is never thrown away without the flag, nor is the flag raised without
// that.
pub proof fn falling_back_is_flagged(
  source: [Point],
  target: [Point],
  start: Pose,
  least: F64,
  most: F64,
  options: Options,
) {
  spec off = Options { ..options, stay_on_slides: false }
  claim if align_between(source, target, start, least, most, options) returns stayed {
    if align_between(source, target, start, least, most, off) returns free {
      is_shifted = options.stay_on_slides
        and free.pose != start
        and free.free_motions.any(motion => motion is :slide(_))
      if stayed.fell_back_to_start {
        is_shifted and identical(stayed.pose, start)
      } else if is_shifted {
        identical(
          stayed.pose,
          staying.shifted_back(source, start, free.pose, free.pairs, free.free_motions),
        )
      } else {
        identical(stayed.pose, free.pose)
      }
    }
  }
}

// Returns the error that `align` minimizes, for any pose.
pub fn trimmed_error(source: [Point], target: [Point], at: Pose, overlap: F64) -> F64
    fails Problem {
  claim succeeds == is_usable(source, target, at, overlap)

  // `align` is judged by this error, so it has to be that of the closest pairs at any pose.
  claim if succeeds {
    any pairs: List<Pair> {
      F64(pairs.size) == (overlap * F64(source.size)).round()
        and pairing.are_trimmed(pairs, result, source, target, at)
    }
  }

  check_input(source, target, at)
  quota = Quota.exactly(pair_count(overlap, source))
  pair_up(source, Tree(target), at, quota).error
}

fn check_input(source: [Point], target: [Point], start: Pose) fails Problem {
  claim succeeds == can_be_paired(source, target, start)

  if source.is_empty() { fail :empty_source }
  if target.is_empty() { fail :empty_target }
  if source.find_where(point => not is_in_range(point)) is some(index) {
    fail :bad_source_point(index)
  }

  if target.find_where(point => not is_in_range(point)) is some(index) {
    fail :bad_target_point(index)
  }

  if not is_in_range(start.shift) { fail :bad_shift }
}

fn check_options(options: Options) fails Problem {
  claim succeeds == are_in_range(options)

  if not 0.0 <= options.tolerance <= 1.0 { fail :bad_tolerance }

  // Rounding alone can give a motion a grip of about 1e-8.
  if not 1e-6 <= options.min_grip <= 1.0 { fail :bad_min_grip }
  if not 0.0 <= options.precision <= max_coordinate { fail :bad_precision }
}

fn pair_count(overlap: F64, source: [Point]) -> Size fails Problem {
  claim succeeds == keeps_a_pair(overlap, source)
  claim if succeeds {
    1 <= result <= source.size and F64(result) == (overlap * F64(source.size)).round()
  }

  if not 0.0 < overlap <= 1.0 { fail :bad_overlap }
  share = (overlap * F64(source.size)).round()
  if share < 1.0 { fail :no_pairs }
  share.to_int(1, source.size) else panic("an overlap of 1 keeps every point, and no more")
}

fn is_in_range(point: Point) -> Bool {
  point.x.abs() <= max_coordinate
    and point.y.abs() <= max_coordinate
    and point.z.abs() <= max_coordinate
}

// The limit is written out as README.md gives it, so that a slip in `is_in_range` can't move it.
spec fn is_measurable(point: Point) -> Bool {
  -1e100 <= point.x <= 1e100 and -1e100 <= point.y <= 1e100 and -1e100 <= point.z <= 1e100
}

spec fn is_usable(source: [Point], target: [Point], start: Pose, overlap: F64) -> Bool {
  can_be_paired(source, target, start) and keeps_a_pair(overlap, source)
}

spec fn are_in_range(options: Options) -> Bool {
  0.0 <= options.tolerance <= 1.0
    and 1e-6 <= options.min_grip <= 1.0
    and 0.0 <= options.precision <= 1e100
}

// The score is written out as README.md gives it. A power of 1.5 is a number times its root.
spec fn stated_score(error: F64, overlap: F64, options: Options) -> F64 {
  counted = if error < options.precision { options.precision } else { error }
  counted / (overlap * overlap.sqrt())
}

spec fn can_be_paired(source: [Point], target: [Point], start: Pose) -> Bool {
  not source.is_empty()
    and not target.is_empty()
    and (every point in source { is_measurable(point) })
    and (every point in target { is_measurable(point) })
    and is_measurable(start.shift)
}

spec fn keeps_a_pair(overlap: F64, source: [Point]) -> Bool {
  0.0 < overlap <= 1.0 and (overlap * F64(source.size)).round() >= 1.0
}
