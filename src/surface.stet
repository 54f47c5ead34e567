// Estimates the surface that a cloud was sampled from, one small patch at a time.
//
// Noise tilts the normals of a flat wall, which then seems to hold a scan in place when it doesn't.
// So a patch is widened until its normal can be trusted, by looking in ever thinner samples of the
// cloud.
import math
import random
import vectors { vec3 }
import ./depth_steps { Layers, layers_of }
import ./kd_tree { Tree }
import ./patch_points { axes_around, line_ratio, patch_size, radius_about }
import ./pose { Point }
import ./repeats { nearest_spots, without_repeats }
import ./rigid_fit { centroid }
import ./symmetric { Symmetric }

// Each sample has a quarter of the points of the last, so its patches are twice as wide.
const thinning = 4

// A normal is trusted if its standard error is at most this many radians.
pub const trusted_tilt_error = 0.05

// A scan line looks like a curve until the patch reaches the next line. So a curve is doubted as
// much as a sheet with this error, and loses to any fair one.
const curve_doubt = 0.15

// A patch with too few points for a curved fit counts as flat if its variance across the plane is
// under this share of its least variance within it.
const flat_ratio = 0.01

// What the cloud looks like near a point. A `sheet` has its normal, and a `curve` has two normals
// at right angles. A `spot` is a landmark that isn't part of either.
pub type Shape = sheet(Point) | curve(Point, Point) | spot

// `spread` is the variance of the patch along its longest side, and `tilt_error` is the standard
// error of its normals.
pub data Patch { shape: Shape, spread: F64, tilt_error: F64 = F64.infinity() }

fn Patch.doubt(self) -> F64 {
  if @shape is :curve(_, _) { curve_doubt } else { @tilt_error }
}

// Returns the directions in which a point can't move without leaving the shape.
pub fn Shape.normals(self) -> List<Point> {
  match self {
    :sheet(normal) => [normal]
    :curve(first, second) => [first, second]
    :spot => [vec3(1.0, 0.0, 0.0), vec3(0.0, 1.0, 0.0), vec3(0.0, 0.0, 1.0)]
  }
}

// `tree` has all of the cloud's points. `merged` has them without their repeats, if there are any.
// `layers` has the steps that their depths were rounded to, if they were.
pub type Surface { pub readonly tree: Tree, merged: Tree?, samples: List<Tree>, layers: Layers? }

pub fn Surface.new(points: [Point]) -> Surface {
  require not points.is_empty()
  claim identical(result.tree, Tree(points))

  tree = Tree(points)
  merged = without_repeats(tree)
  spots = merged else tree
  samples = samples_of(spots.points)
  layers = layers_of(spots)
  Surface { tree, merged, samples, layers }
}

// Every fourth point of a scan could be a few of its columns, so the samples are random. The seed
// is fixed, so that a call always gives the same answer.
fn samples_of(points: [Point]) -> List<Tree> {
  var rng = random.new(0), samples = List<Tree>(), size = points.size / thinning
  while size >= patch_size {
    samples.push(Tree(rng.sample(points, size)))
    size /= thinning
  }

  samples
}

// The points that patches are made of, one for each spot that was recorded.
pub fn Surface.spots(self) -> read Tree { @merged else @tree }

// Returns the smallest patch that can be trusted, or else the one with the least error.
pub fn Surface.patch_at(self, point: Point) -> Patch {
  step = @layers?.step_at(point) else Point.zero()
  var best = fit_near(@spots(), point, step)
  is_terrace = best.shape is :sheet(normal) and is_along(normal, step)
  for sample in @samples {
    if best.doubt() <= trusted_tilt_error { break }
    wider = fit_near(sample, point, step)

    // A corridor's sections are flat layers too, so its end wall is doubted as a terrace. From far
    // enough the whole corridor looks like a wire, which says nothing of that wall.
    if is_terrace and wider.shape is :curve(first, second) and is_along(first.cross(second), step) {
      continue
    }

    if wider.doubt() < best.doubt() { best = wider }
  }

  best
}

// Whether a direction is within 45 degrees of the step. With no step, none is.
fn is_along(direction: Point, step: Point) -> Bool {
  direction.dot(step).abs() > direction.cross(step).length()
}

// Returns the points of the smallest patch, nearest first.
pub fn Surface.smallest_patch(self, point: Point) -> List<Point> { nearest_spots(@spots(), point) }

// Returns how far the surface is taken to reach from one of its points. That's half of the smallest
// patch's radius, or a few spacings.
pub fn Surface.reach_at(self, point: Point) -> F64 {
  0.5 * radius_about(point, @smallest_patch(point))
}

// Returns the points of the patch that's been widened so many times, nearest first.
pub fn Surface.points_near(self, point: Point, widenings: Size) -> List<Point>? {
  if widenings == 0 { return @smallest_patch(point) }
  nearest_spots(try @samples.get(widenings - 1), point)
}

fn fit_near(tree: Tree, point: Point, step: Point) -> Patch {
  neighbors = nearest_spots(tree, point)
  [thin, middle, long] = axes_around(neighbors)
  spread = long.value / F64(neighbors.size)

  if spread <= 0.0 { return Patch { shape: :spot, spread } }
  if middle.value < line_ratio * long.value {
    variance = max(thin.value + middle.value, 0.0) / F64(max(neighbors.size - 2, 1))
    return Patch {
      shape: :curve(thin.direction, middle.direction),
      spread,
      tilt_error: (variance / long.value).sqrt(),
    }
  }

  // Rounding moves a point by up to half a step, even where the patch doesn't show it.
  min_noise = 0.5 * step.dot(thin.direction).abs() / spread.sqrt()
  frame = Frame { x: long.direction, y: middle.direction, z: thin.direction }
  if sheet_at(point, neighbors, frame, spread, min_noise) is some(sheet) { return sheet }

  is_flat = thin.value <= flat_ratio * middle.value
  Patch { shape: if is_flat { :sheet(thin.direction) } else { :spot }, spread }
}

// Three directions of length 1 at right angles, of which z is roughly a sheet's normal.
pub data Frame { x: Point, y: Point, z: Point }

// The normal of the best plane is right at the neighbors' center, which on a curved surface may be
// some way from the point. So this fits a curved sheet, or returns none if they don't pin one down.
// Its error is that of at least `min_noise`, which is a share of the square root of `spread`.
pub fn sheet_at(
  point: Point,
  neighbors: [Point],
  frame: Frame,
  spread: F64,
  min_noise: F64 = 0.0,
) -> Patch? {
  center = centroid(neighbors)
  local = neighbors.map(neighbor => {
    (offset, height) = (neighbor - point, (neighbor - center).dot(frame.z))
    vec3(offset.dot(frame.x), offset.dot(frame.y), height) / spread.sqrt()
  })

  slope = try slope_at_origin(local, min_noise)
  normal = frame.z - frame.x * slope.x - frame.y * slope.y
  Patch { shape: :sheet(normal / normal.length()), spread, tilt_error: slope.error }
}

// The slope along x and along y, and their combined standard error.
type Slope { x: F64, y: F64, error: F64 }

// Fits z as a quadratic in x and y, by least squares. Returns none if the points don't pin one
// down.
fn slope_at_origin(points: [Point], min_noise: F64) -> Slope? {
  // With few more points than terms, a close fit could be luck.
  if points.size < 12 { return none }

  var gram = Symmetric<6>.zero(), moments = [0.0; 6]
  for point in points {
    terms = quadratic_terms(point)
    gram.add_square(terms)
    for i in 0..6 { moments[i] += terms[i] * point.z }
  }

  factored = try gram.factored()
  weights = factored.solve(moments)
  misfit =
    math.sum_of(points, point => (math.dot(weights, quadratic_terms(point)) - point.z).powi(2))
  leverage = factored.solve([0.0, 1.0, 0.0, 0.0, 0.0, 0.0])[1]
    + factored.solve([0.0, 0.0, 1.0, 0.0, 0.0, 0.0])[2]
  variance = max(misfit / F64(points.size - 6), min_noise * min_noise)
  Slope { x: weights[1], y: weights[2], error: (leverage * variance).sqrt() }
}

fn quadratic_terms(point: Point) -> [F64; 6] {
  [1.0, point.x, point.y, point.x * point.x, point.x * point.y, point.y * point.y]
}
