// Tests of the package as its users see it.
import icp { Alignment, Options, Pile, Point, Pose, Slide }
import random
import vectors { vec3 }
import ./forms { Form }
import ./plain
import ./shapes {
  disagreement, grid, hills, is_close, lattice_point, moved, nudge, random_point, random_pose, scan,
}

test "a moved copy is laid back exactly, at any size" {
  size = each(1e-90, 1.0, 1e90)
  var rng = random.new(1)
  target = scan(edit rng, 300, 0.0, (u, v) => hills(u, v) * size)
  truth = Pose { ..random_pose(edit rng), shift: vec3(size, 0.0, -size) }
  source = moved(target, truth.inverse())
  start = truth.then(Pose { rotation: nudge(edit rng, 0.15).rotation })

  found = icp.align(source, target, start, 1.0)
  expect found.is_converged and found.error < 1e-12 * size
  expect disagreement(found.pose, truth, source) < 1e-12 * size
  expect found.pairs.all(pair => pair.source == pair.target)
}

test "a survey that's far from the origin keeps its precision" {
  var rng = random.new(2)
  far = Pose { shift: vec3(500_000.0, 5_000_000.0, 100.0) }
  local = scan(edit rng, 300, 0.0, hills)
  (source, target) = (moved(local, nudge(edit rng, 0.1).then(far)), moved(local, far))
  expect icp.align(source, target, Pose {}, 1.0).error < 1e-8
}

test "scans that share no points and only partly overlap are aligned, despite outliers" {
  var rng = random.new(each(0..3))

  // The pose with the least error is only right to about the target's spacing, which is 0.02.
  target = scan(edit rng, 12_000, 0.002, hills)

  // A quarter of this scan is past the target's edge, and the outliers are above it.
  surface = scan(edit rng, 900, 0.002, (u, v) => hills(u + 0.5, v))
  outliers = scan(edit rng, 100, 0.2, (u, v) => vec3(u, v, 1.5))
  truth = random_pose(edit rng)
  source = moved(surface + outliers, truth.inverse())

  found = icp.align(source, target, truth.then(nudge(edit rng, 0.1)), 0.65)
  expect found.is_converged and disagreement(found.pose, truth, source) < 0.02
  expect found.pairs.size == 650 and found.pairs.all(pair => pair.source < surface.size)
}

test "scans on a regular grid don't lock together some cells from the right pose" {
  var rng = random.new(each(0..3))
  target = grid(50, hills)
  source = grid(30, (u, v) => hills(0.6 * u, 0.6 * v))
  found = icp.align(source, target, nudge(edit rng, 0.15), 1.0)
  expect found.error < 1e-9 and disagreement(found.pose, Pose {}, source) < 1e-9
}

type Kind = scattered | lattice | line | scan_lines | one_place

fn cloud(edit rng: random.Rng, kind: Kind) -> List<Point> {
  List.filled_by(1 + rng.below(60), _ => match kind {
    :scattered => random_point(edit rng)
    :lattice => lattice_point(edit rng)
    :line => vec3(1.0, 2.0, 3.0) * rng.normal()
    :scan_lines => vec3(F64(rng.below(3)), rng.float(), 0.0)
    :one_place => vec3(0.1, 0.2, 0.3)
  })
}

test "the rules hold even for clouds that don't match" (
  seed: u32,
  from: Kind,
  to: Kind,
  rounds: u8,
) {
  var rng = random.new(seed)
  (source, target) = (cloud(edit rng, from), cloud(edit rng, to))
  start = if rng.chance(0.5) { Pose {} } else { random_pose(edit rng) }
  count = 1 + rng.below(source.size)
  _ = checked_pose(source, target, start, count, rounds)
}

test "the rules hold for a source that's first aligned by a sample, even from the best start" {
  var rng = random.new(4)
  (source, target) = (scan(edit rng, 20_000, 0.01, hills), scan(edit rng, 40, 0.0, hills))
  best = checked_pose(source, target, nudge(edit rng, 0.2), 17_001, 200)
  _ = checked_pose(source, target, best, 17_001, 1)
}

// Aligns the clouds, and checks the answer against the plain version.
fn checked_pose(source: [Point], target: [Point], start: Pose, count: Size, rounds: Size) -> Pose {
  overlap = F64(count) / F64(source.size)
  found = icp.align(source, target, start, overlap, Options { max_iterations: rounds })
  expect found.pairs.size == count
  expect_trimmed(found, source, target, start)
  found.pose
}

test "the rules hold for any range" (seed: u32, from: Kind, to: Kind, rounds: u8) {
  var rng = random.new(seed)
  (source, target) = (cloud(edit rng, from), cloud(edit rng, to))
  start = if rng.chance(0.5) { Pose {} } else { random_pose(edit rng) }
  most = 1 + rng.below(source.size)
  options = Options { max_iterations: rounds, precision: [0.0, 1e-6, 0.5, 1e100][rng.below(4)] }
  check_range(source, target, start, 1 + rng.below(most), most, options)
}

test "the rules hold for a range that's first tried on a sample, even if its least is one pair" {
  var rng = random.new(5)
  (source, target) = (scan(edit rng, 9000, 0.01, hills), scan(edit rng, 40, 0.0, hills))
  options = Options { max_iterations: each(0, 1, 200) }
  check_range(source, target, nudge(edit rng, 0.2), each(1, 8500), 8501, options)
}

test "the rules hold when staying on slides" (seed: u32, from: Kind, to: Kind, rounds: u8) {
  var rng = random.new(seed)
  (source, target) = (cloud(edit rng, from), cloud(edit rng, to))
  start = if rng.chance(0.5) { nudge(edit rng, 0.1) } else { random_pose(edit rng) }
  most = 1 + rng.below(source.size)
  least = if rng.chance(0.5) { most } else { 1 + rng.below(most) }
  precision = [0.0, 1e-6, 0.5, 1e100][rng.below(4)]
  options = Options { max_iterations: rounds, precision, stay_on_slides: true }
  check_range(source, target, start, least, most, options)
  check_staying(source, target, start, least, most, options)
}

test "each form stays on its slides wherever it's put, despite noise, strays and an overhang" {
  var rng = random.new(each(0..2))
  (form, place) = (each(Form.all), random_pose(edit rng))
  target = moved(scan(edit rng, 1000, 0.003, (u, v) => form.at(u, 0.8 * v)), place)
  source = form.scan(edit rng, 200, 0.003) + form.strays(edit rng, 20)
  start = nudge(edit rng, 0.05).then(place)
  check_staying(source, target, start, each(66, 160), 160, Options { stay_on_slides: true })
}

// Aligns the clouds with and without staying on slides, and compares the two with the plain
// version.
fn check_staying(
  source: [Point],
  target: [Point],
  start: Pose,
  least: Size,
  most: Size,
  options: Options,
) {
  (low, high) = (F64(least) / F64(source.size), F64(most) / F64(source.size))
  found = icp.align_between(source, target, start, low, high, options)
  free = icp.align_between(source, target, start, low, high, Options {
    ..options,
    stay_on_slides: false,
  })

  expect found.free_motions == free.free_motions and found.is_converged == free.is_converged

  slides = free.free_motions.filter_map(motion => if motion is :slide(slide) {
    some(slide.direction)
  } else {
    none
  })

  expect not free.fell_back_to_start
  if slides.is_empty() or free.pose == start {
    expect found == free
    return
  }

  middle = plain.middle(source, free.pairs.map(pair => pair.source))
  for slide in slides {
    expect (found.pose.apply(middle) - start.apply(middle)).dot(slide).abs() < 1e-12
  }

  shifted = plain.stayed(free.pose, start, middle, slides)
  if not found.fell_back_to_start {
    expect found.pose.rotation == free.pose.rotation
      and is_close(found.pose.shift, shifted.shift, 1e-12)
    return
  }

  // The start is only given if the shifted pose fits no better, up to rounding.
  expect found.pose == start
  scores = plain.scores(source, target, shifted, options.precision)
  count = plain.best_count(scores, least, most)
  expect found.score < scores[count - 1]
    or plain.trimmed_error(source, target, start, count)
      < plain.trimmed_error(source, target, shifted, count) + 1e-12
}

// Aligns the clouds with a range of numbers of pairs, and checks each against the plain version.
fn check_range(
  source: [Point],
  target: [Point],
  start: Pose,
  least: Size,
  most: Size,
  options: Options,
) {
  size = F64(source.size)
  found = icp.align_between(source, target, start, F64(least) / size, F64(most) / size, options)
  expect_trimmed(found, source, target, start)

  at_start = plain.scores(source, target, start, options.precision)
  at_pose = plain.scores(source, target, found.pose, options.precision)
  expect found.pairs.size == plain.best_count(at_pose, least, most)
  expect found.score == at_pose[found.pairs.size - 1]
  for count in least..=most { expect found.score <= at_start[count - 1] }
  expect found.may_overlap_less == (least < most and found.pairs.size == least)
}

fn expect_trimmed(found: Alignment, source: [Point], target: [Point], start: Pose) {
  count = found.pairs.size
  expect found.overlap == F64(count) / F64(source.size)
  expect found.pose.rotation.matrix.determinant().is_near(1.0, 1e-12)
  expect found.error == plain.trimmed_error(source, target, found.pose, count)
  expect found.error <= plain.trimmed_error(source, target, start, count)
  expect found.error == icp.trimmed_error(source, target, found.pose, found.overlap)

  kept = Set.of(found.pairs.map(pair => pair.source))
  expect kept.size == count
  gaps = plain.nearest_gaps(source, target, found.pose)
  for pair in found.pairs {
    gap = plain.squared_gap(source[pair.source], found.pose, target[pair.target])
    expect pair.squared_distance == gap and gap == gaps[pair.source]
  }

  farthest_kept = found.pairs.map(pair => pair.squared_distance).max() else panic("no pairs")
  for index, gap in gaps { expect kept.has(index) or gap >= farthest_kept }
}

test "any mix of huge and tiny coordinates gives finite numbers" (seed: u32, from: Kind, to: Kind) {
  expect_finite_answer(seed, from, to)
}

test "a cloud so small that its squares underflow gives finite numbers" {
  expect_finite_answer(each(11, 749_358_817), :scattered, :one_place)
}

fn expect_finite_answer(seed: u32, from: Kind, to: Kind) {
  var rng = random.new(seed)
  sizes = [1e-320, 1e-162, 1e-150, 1e-8, 1.0, 1e98]
  clouds = [from, to].map(kind => {
    stretch = vec3(sizes[rng.below(6)], sizes[rng.below(6)], sizes[rng.below(6)])
    cloud(edit rng, kind)
      .map(point => point * if rng.chance(0.1) { vec3(1.0, 1.0, 1.0) } else { stretch })
  })

  start = Pose { shift: random_point(edit rng) * sizes[rng.below(6)] }
  overlap = 0.5 + 0.5 * rng.float()
  expect_finite(icp.align(clouds[0], clouds[1], start, overlap))
  expect_finite(icp.align_between(clouds[0], clouds[1], start, overlap, 1.0))
  expect_finite(icp.align(clouds[0], clouds[1], start, overlap, Options { min_grip: 1e-6 }))
  staying = Options { stay_on_slides: true }
  expect_finite(icp.align_between(clouds[0], clouds[1], start, overlap, 1.0, staying))
}

fn expect_finite(found: Alignment) {
  expect found.error.is_finite() and found.score.is_finite() and found.pose.shift.is_finite()
  for motion in found.free_motions {
    expect match motion {
      :slide(slide) => slide.direction.length().is_near(1.0, 1e-9)
      :turn(turn) => turn.axis.length().is_near(1.0, 1e-9) and turn.through.is_finite()
    }
  }
}

fn kept_of(size: Size, overlap: F64) -> Size {
  points = List.filled_by(size, i => vec3(F64(i), 0.0, 0.0))
  icp.align(points, points, Pose {}, overlap).pairs.size
}

test kept_of {
  10, 1.0   => 10
  10, 0.25  => 3
  10, 0.24  => 2
  10, 0.05  => 1
  100, 0.07 => 7
  100, 0.29 => 29
  45, 0.7   => 31
  45, 0.5   => 23
}

test "a search that's cut short says so" {
  var rng = random.new(3)
  target = scan(edit rng, 200, 0.0, hills)
  rounds = each(0, 1)
  found = icp.align(target, target, nudge(edit rng, 0.3), 1.0, Options { max_iterations: rounds })
  expect not found.is_converged
  expect found.warning()
    == "the pose isn't certain: it was still moving after max_iterations rounds"
}

test "a search with a range hasn't converged while the score is still falling" {
  var rng = random.new(3)
  target = scan(edit rng, 2000, 0.0, hills)
  source = scan(edit rng, 200, 0.01, (u, v) => hills(u + 0.5, v))
  (start, rounds) = (nudge(edit rng, 0.3), each(0, 1, 200))
  found = icp.align_between(source, target, start, 0.3, 1.0, Options { max_iterations: rounds })
  expect found.is_converged == (rounds == 200)
}

test "the search goes on below the precision" {
  var rng = random.new(3)
  target = scan(edit rng, 200, 0.0, hills)
  options = Options { precision: 10.0 }
  found = icp.align_between(target, target, nudge(edit rng, 0.1), each(0.3, 1.0), 1.0, options)
  expect found.error < 1e-12 and found.score == 10.0 and found.is_converged
}

test "a looser tolerance ends the search sooner" {
  var rng = random.new(3)
  target = scan(edit rng, 200, 0.0, hills)
  options = Options { max_iterations: 1, tolerance: 1.0 }
  expect icp.align(target, target, nudge(edit rng, 0.3), 1.0, options).is_converged
}

const origin = vec3(0.0, 0.0, 0.0)

test "a cloud or a pose that can't be measured is refused" {
  bad = vec3(0.0, each(F64.nan(), F64.infinity(), -2e100), 0.0)
  expect icp.align([], [origin], Pose {}, 1.0) fails :empty_source
  expect icp.align([origin], [], Pose {}, 1.0) fails :empty_target
  expect icp.align([origin, bad], [origin], Pose {}, 1.0) fails :bad_source_point(1)
  expect icp.align([origin], [bad, origin], Pose {}, 1.0) fails :bad_target_point(0)
  expect icp.align([origin], [origin], Pose { shift: bad }, 1.0) fails :bad_shift
}

test "an overlap or an option that's out of range is refused" {
  bad = each(F64.nan(), -0.5, 70.0)
  expect icp.align([origin], [origin], Pose {}, bad) fails :bad_overlap
  expect icp.align([origin], [origin], Pose {}, 0.0) fails :bad_overlap
  expect icp.align([origin], [origin], Pose {}, 0.4) fails :no_pairs
  expect icp.align([origin], [origin], Pose {}, 1.0, Options {
    tolerance: bad,
  }) fails :bad_tolerance
}

// The arguments of `align_between`.
data Call {
  source: List<Point> = [],
  target: List<Point> = [],
  start: Pose,
  least: F64,
  most: F64,
  options: Options,
}

fn Call.refusal(self) -> Text? {
  _ = icp.align_between(@source, @target, @start, @least, @most, @options) catch problem {
    return "{problem}"
  }

  none
}

test "of several problems, a refusal names the first" {
  far = vec3(2e100, 0.0, 0.0)
  out_of_range = "has a coordinate that isn't a number from -1e100 to 1e100"
  options = Options { tolerance: 2.0, min_grip: 0.0000009, precision: -1.0 }
  var call = Call { start: Pose { shift: far }, least: 0.0, most: 0.5, options }
  expect call.refusal() == "the source has no points"
  call.source = [origin, far]
  expect call.refusal() == "the target has no points"
  call.target = [far]
  expect call.refusal() == "point 1 of the source {out_of_range}"
  call.source = [origin, origin]
  expect call.refusal() == "point 0 of the target {out_of_range}"
  call.target = [origin]
  expect call.refusal() == "the pose's shift {out_of_range}"
  call.start = Pose {}
  expect call.refusal() == "the overlap has to be over 0 and at most 1"
  call.least = 0.2
  expect call.refusal() == "the overlap is too small to keep even one pair"
  call.least = 1.0
  expect call.refusal() == "the least overlap is over the most"
  call.least = 0.5
  expect call.refusal() == "the tolerance has to be from 0 to 1"
  call.options.tolerance = 0.0
  expect call.refusal() == "min_grip has to be from 0.000001 to 1"
  call.options.min_grip = 1.0
  expect call.refusal() == "the precision has to be from 0 to 1e100"
  call.options.precision = 0.0
  expect call.refusal() is none
}

test "clouds at opposite ends of the range give a shift that's too large to measure again" {
  (source, target) = ([vec3(1e100, 0.0, 0.0)], [vec3(-1e100, 0.0, 0.0)])
  found = icp.align(source, target, Pose {}, 1.0)
  expect found.pose == Pose { shift: vec3(-2e100, 0.0, 0.0) } and found.error == 0.0
  expect icp.trimmed_error(source, target, found.pose, 1.0) fails :bad_shift
}

test "trimmed_error measures the closest pairs, and refuses to measure none" {
  source = [vec3(1.0, 0.0, 0.0), vec3(0.0, 7.0, 0.0), vec3(0.0, 0.0, 50.0)]
  expect icp.trimmed_error(source, [origin], Pose {}, 0.6) == 5.0
  expect icp.trimmed_error(source, [origin], Pose {}, 0.1) fails :no_pairs
  expect icp.trimmed_error(source, [], Pose {}, 0.6) fails :empty_target
}

test "a warning gives all of its reasons, in order" {
  found = Alignment {
    pose: Pose {},
    pairs: [],
    error: 0.0,
    overlap: 1.0,
    score: 0.0,
    free_motions: [:slide(Slide { direction: vec3(1.0, 0.0, 0.0), grip: 0.0 })],
    is_converged: false,
    pile: Pile { point: origin, size: 20 },
    may_overlap_less: true,
    fell_back_to_start: true,
  }

  expect found.warning()
    == "the pose isn't certain: it can slide along (1, 0, 0); it was still moving after max_iterations rounds; 20 of the pairs have the same source point, (0, 0, 0), which may be a placeholder; the clouds may overlap less than the range allows; the pose is your start, uncorrected, because staying on slides would have fitted worse"
}
