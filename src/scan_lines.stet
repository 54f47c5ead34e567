// Treats the gaps between a scanner's lines as more of the surface.
//
// A patch that doesn't reach the next line looks like a wire, or at a bend like a wall that faces
// along the scan, and either would hold a pose that nothing holds. So a line that's in a row of
// three is given the sheet that goes through all of them. Two aren't enough, since the two sides of
// a lone ring also run side by side.
part gaps

import math
import parallel
import random
import ./contacts { Contact }
import ./kd_tree { Tree }
import ./patch_points { axes_around, line_ratio }
import ./pose { Point }
import ./repeats { first_spots }
import ./rigid_fit { centroid }
import ./strays { fair_tilt_error, surface_patch }
import ./surface { Frame, Patch, Surface, sheet_at, trusted_tilt_error }

// Lines run side by side if their directions differ by at most this much.
const max_skew = 30.0.to_radians()

// Three lines make a row if it bends by at most this much. The edges of a wire cube don't.
const max_bend = 50.0.to_radians()

// A row is even if its two gaps differ by at most this share of its width.
const even_ratio = 0.4

// Only this many of the nearest lines are tried. From far enough along a wall, a pole in front of
// it would seem to continue the wall's row.
const max_neighbors = 10

// A noisy line only shows in a wider patch. In a much wider one, a whole pipe would look like one.
const max_widenings = 2

// A tiny cloud has a patch with fewer points. Under this many could meet `line_ratio` by chance.
const min_patch_size = 12

// Where lines are close together, only part of a patch is on one. Each row has a number of points
// and their `line_ratio`, which an even scan meets by chance about once in a thousand tries.
const short_strokes = [(8, 0.03), (5, 0.002)]

// Two or three spots with their repeats would pass for so short a stroke. So its points have to be
// this share of the patch's radius apart, as they are when a line runs right through a patch.
const min_stroke_spacing = 1.0 / 13.0

// A stroke is looked for at one in this many of a patch's points. Each try gathers up to three
// patches of its own, and points that are side by side would gather nearly the same ones.
const stroke_stride = 3

// Neighboring lines are looked for at one in `thinning` of the points, or at least this many.
const min_sample_size = 4096
const thinning = 64

// A short, straight piece of a line. `spread` is the variance of its points along it.
type Stroke { points: List<Point>, center: Point, direction: Point, spread: F64 }
pub type Strokes { all: List<Stroke>, centers: Tree }

// Three strokes side by side. `across` has a length of 1, and goes from the first to the last.
// `neighbor` is the one that's nearest to the stroke whose row this is.
type Row { points: List<Point>, neighbor: Stroke, across: Point, width: F64, unevenness: F64 }

// Returns a sample of the target's lines, or none if hardly any of the contacts are on one.
pub fn find(contacts: [Contact], target: Surface) -> Strokes? {
  // An even scan is spared the search. A percent of the contacts is too few to lift a warning.
  if count_on_lines(contacts, target) * 100 < contacts.size { none } else { sample_strokes(target) }
}

fn count_on_lines(contacts: [Contact], target: Surface) -> Size {
  parallel
    .map(contacts, contact => stroke_at(target, contact.partner))
    .count(stroke => stroke is not none)
}

// Gives each contact that's on a scan line the patch of the surface that was scanned.
pub fn bridge(take contacts: List<Contact>, target: Surface, lines: Strokes?) -> List<Contact> {
  strokes = lines else return contacts
  on_lines = count_on_lines(contacts, target)
  sheets = parallel.map(contacts, contact => scanned_sheet(contact, target, strokes))

  // A winding wire makes a row here and there by chance, but scan lines do all along.
  if sheets.count(sheet => sheet is not none) * 3 < on_lines { return contacts }

  for i, edit contact in contacts {
    if sheets[i] is some(sheet) and not is_finer(contact.patch, sheet) { contact.patch = sheet }
  }

  contacts
}

// Whether a patch found the same sheet by itself, and with less error. Where the lines are close, a
// patch spans more of them than a row's three, and so averages out more of their noise.
fn is_finer(patch: Patch, sheet: Patch) -> Bool {
  patch.shape is :sheet(first)
    and sheet.shape is :sheet(second)
    and first.dot(second).abs() >= max_skew.cos()
    and patch.tilt_error < sheet.tilt_error
}

// Returns none unless the contact is on a line that's in a row.
fn scanned_sheet(contact: Contact, target: Surface, strokes: Strokes) -> Patch? {
  own = try stroke_within_length(target, contact.partner)
  row = try strokes.row_with(own)

  // A point that's out in the gap belongs to something else, such as an end wall.
  if (contact.partner - own.center).dot(row.across).abs() > row.width / 4.0 { return none }

  if spreads_past(contact.patch, own, target) { return contact.patch }
  row.sheet(own, contact.point)
}

fn Row.sheet(self, own: Stroke, point: Point) -> Patch? {
  frame = Frame { x: @across, y: own.direction, z: @across.cross(own.direction) }
  sheet_at(point, @points, frame, own.spread)
}

// Whether a trusted sheet has more of the cloud on both sides of the stroke. The stroke is then a
// streak on that sheet, such as a narrow terrace. A section's own plane has nothing outside it.
fn spreads_past(patch: Patch, stroke: Stroke, target: Surface) -> Bool {
  :sheet(normal) = patch.shape else return false
  sideways = normal.cross(stroke.direction) * stroke.length()
  patch.tilt_error <= trusted_tilt_error
    and [stroke.center + sideways, stroke.center - sideways].all(side => {
      target.spots().nearest(side).squared_distance < sideways.length_squared() / 4.0
    })
}

// Returns a stroke of the line that a point of the target is on. A line has none at a corner, so
// this takes one that's up to its own length away, even if only a wider patch reaches it.
fn stroke_within_length(target: Surface, point: Point) -> Stroke? {
  for widenings in 0..=max_widenings {
    points = try target.points_near(point, widenings)
    found =
      first_stroke(target, points, stroke => (stroke.center - point).length() <= stroke.length())
    if found is not none { return found }
  }

  none
}

// Returns a stroke of the line that's nearest to a point of the source, which may be far out in a
// gap. A few strays or a corner may be nearer than the first point that has one.
fn stroke_at_any_distance(target: Surface, point: Point) -> Stroke? {
  first_stroke(target, target.smallest_patch(point), _ => true)
}

fn first_stroke(target: Surface, points: [Point], is_wanted: fn(Stroke) -> Bool) -> Stroke? {
  for i in 0..points.size by stroke_stride {
    if stroke_at(target, points[i]) is some(stroke) and is_wanted(stroke) { return stroke }
  }

  none
}

// Returns none unless the point's own neighbors lie along a line.
fn stroke_at(target: Surface, point: Point) -> Stroke? {
  for widenings in 0..=max_widenings {
    points = try target.points_near(point, widenings)
    if points.size >= min_patch_size and stroke_of(points, line_ratio) is some(stroke) {
      return stroke
    }

    if widenings > 0 { continue }
    spots = first_spots(points, short_strokes[0].0, min_stroke_spacing)
    for (size, ratio) in short_strokes {
      if spots.size >= size and stroke_of(spots[..size], ratio) is some(stroke) { return stroke }
    }
  }

  none
}

fn stroke_of(points: [Point], ratio: F64) -> Stroke? {
  [_, middle, long] = axes_around(points)
  if middle.value >= ratio * long.value { return none }
  spread = long.value / F64(points.size)
  Stroke { points, center: centroid(points), direction: long.direction, spread }
}

fn sample_strokes(target: Surface) -> Strokes? {
  var rng = random.new(0)
  points = target.spots().points
  sample = rng.sample(points, max(min_sample_size, points.size / thinning))
  all = parallel.map(sample, point => stroke_at(target, point)).filter_map(stroke => stroke)
  if all.is_empty() { return none }
  Strokes { centers: Tree(all.map(stroke => stroke.center)), all }
}

// Returns the nearest even row that has this stroke, or else the least uneven. Parts of one
// section, such as a floor, a ledge and a ceiling, can make a row too, but seldom an even one.
fn Strokes.row_with(self, own: Stroke) -> Row? {
  var neighbors = List<Stroke>(), rows = List<Row>()
  while neighbors.size < max_neighbors and not rows.any(row => row.unevenness <= even_ratio) {
    if neighbors is [first] and @fan_from(own, first) is some(row) { rows.push(row) }
    nearest = @centers.nearest_where(own.center, index => {
      other = @all[index]
      own.runs_beside(other) and neighbors.all(neighbor => neighbor.is_apart_from(other))
    })

    next = @all[nearest else break]
    rows.append(neighbors.filter_map(neighbor => row_of(own, neighbor, next)))
    neighbors.push(next)
  }

  rows.min_by(row => row.unevenness)
}

// Where lines fan out, the outermost runs beside the next, but may be too skew to the one after it.
fn Strokes.fan_from(self, own: Stroke, next: Stroke) -> Row? {
  third = try @centers.nearest_where(next.center, index => {
    next.runs_beside(@all[index]) and own.is_apart_from(@all[index])
  })

  if own.runs_beside(@all[third]) { none } else { row_of(own, next, @all[third]) }
}

// Evenly spaced points span about 3.5 standard deviations, so this has a little to spare.
fn Stroke.length(self) -> F64 { 4.0 * @spread.sqrt() }

fn Stroke.runs_beside(self, other: Stroke) -> Bool {
  @direction.dot(other.direction).abs() >= max_skew.cos() and @is_apart_from(other)
}

// Whether the other is too far to the side to be more of the same line, given its bends and noise.
fn Stroke.is_apart_from(self, other: Stroke) -> Bool {
  by_bending = (other.center - @center).length_squared() * max_skew.sin().powi(2)
  @sideways_to(other).length_squared() > max(by_bending, max(@spread, other.spread))
}

fn Stroke.sideways_to(self, other: Stroke) -> Point {
  offset = other.center - @center
  offset - @direction * offset.dot(@direction)
}

// Seen along the lines, the three are the corners of a triangle. Its two short sides are the gaps.
fn row_of(own: Stroke, first: Stroke, second: Stroke) -> Row? {
  (to_first, to_second) = (own.sideways_to(first), own.sideways_to(second))
  var sides = [to_first, to_second - to_first, -to_second]
  sides.sort_by(side => side.length_squared())
  [gap, next_gap, span] = sides
  if (try gap.normalize()).dot(try next_gap.normalize()) < max_bend.cos() { return none }

  Row {
    points: own.points + first.points + second.points,
    neighbor: first,
    across: try span.normalize(),
    width: span.length(),
    unevenness: (gap - next_gap).length() / span.length(),
  }
}
