// Finds the kept points that are on the target's surface, although its lines leave them far from
// any of its points.
//
// Some are in the gaps between the lines. Others have been lifted, since the search pulls the
// source's lines toward the target's, and that takes an end wall or a pole off its counterpart.
part of scan_lines

// Between two lines, the surface may be this share of their row's width from the plane through
// both. That's an eighth of a gap, which covers a row's sharpest bend or its lines' worst noise.
const bulge_ratio = 1.0 / 16.0

// How far the lines can pull is judged from this many strokes.
const pull_probes = 32

// For each of some strokes, a gap of its row, from one line to the next. A wire's has no length.
type Pull { gaps: List<Point> }

// Gives a height to each contact that's only far from its partner because of the lines.
pub fn fill_gaps(take contacts: List<Contact>, target: Surface, lines: Strokes?) -> List<Contact> {
  strokes = lines else return contacts
  pull = strokes.pull()
  parallel.map(contacts, contact => {
    in_gap(contact, target, strokes, pull) else lifted(contact, target, strokes, pull) else contact
  })
}

// Returns none unless the point is on the surface between a line that's in a row and the next one.
fn in_gap(contact: Contact, target: Surface, strokes: Strokes, pull: Pull) -> Contact? {
  point = contact.point
  own = try stroke_at_any_distance(target, point)

  // The partner may be a stray, so a point of the line takes its place.
  partner = target.spots().points[target.spots().nearest(own.center).index]
  reach = target.reach_at(partner)
  if contact.distance() <= reach { return none }

  row = try strokes.shared_row(own)

  // A stroke's ends are 1.7 standard deviations from its center, and a line has none at a corner.
  (offset, bulge) = (point - own.center, bulge_ratio * row.width)
  is_past_end = offset.dot(own.direction).abs() > 3.5 * own.spread.sqrt() + bulge
  if is_past_end { return none }

  next = try strokes.beyond(point, own, row)
  across = try own.sideways_to(next).normalize()
  height = offset.dot(across.cross(own.direction)).abs()

  // A point that's nearer to its partner is on something else, such as a step between the lines.
  if height > contact.distance() { return none }
  if height > max(reach, bulge)
      and pull.lift(point, own.center, [across, own.direction], row.width / 2.0, target) is none {
    return none
  }

  patch = try row.sheet(own, point)
  if patch.tilt_error <= fair_tilt_error { Contact { point, partner, patch, height } } else { none }
}

// A wire can make a row by chance with parts of other lines, such as a section's corners. In a real
// row, the next line's own row goes the same way, and is wider than the gap between the two.
fn Strokes.shared_row(self, own: Stroke) -> Row? {
  row = try @row_with(own)
  other = try @row_with(row.neighbor)
  is_shared = row.across.dot(other.across).abs() >= max_bend.cos()
    and own.sideways_to(row.neighbor).length() < other.width
  if is_shared { row } else { none }
}

// Returns the nearest line that carries the row on past the point. After a wide gap, that may not
// be one of the row's own three.
fn Strokes.beyond(self, point: Point, own: Stroke, row: Row) -> Stroke? {
  aside = (point - own.center).dot(row.across)
  outward = row.across * 1.0.copysign(aside)
  next = try @centers.nearest_where(own.center, index => {
    sideways = own.sideways_to(@all[index])
    own.runs_beside(@all[index])
      and sideways.dot(outward) > max(aside.abs(), sideways.length() * max_bend.cos())
  })

  @all[next]
}

// Returns none unless the point has been lifted off a wire, or off a face that's scanned evenly.
fn lifted(contact: Contact, target: Surface, strokes: Strokes, pull: Pull) -> Contact? {
  Contact { point, partner, .. } = contact
  reach = target.reach_at(partner)
  if contact.distance() <= reach { return none }

  own = stroke_within_length(target, partner)
  if own is some(stroke) and strokes.shared_row(stroke) is not none { return none }

  at_partner = Contact { point: partner, partner, patch: target.patch_at(partner) }
  patch = try surface_patch(at_partner, target)

  // A stray that's beside a line can have a stroke too, but is far from its center.
  tangents: List<Point> = if own is some(wire) and (wire.center - partner).length() <= reach {
    [wire.direction]
  } else {
    :sheet(normal) = patch.shape else return none
    first = try normal.unit_perpendicular()
    [first, normal.cross(first)]
  }

  height = try pull.lift(point, partner, tangents, 4.0 * reach, target)
  Contact { point, partner, patch, height }
}

fn Strokes.pull(self) -> Pull {
  gaps = parallel.map(@all.first_items(pull_probes), stroke => {
    if @row_with(stroke) is some(row) { row.across * (row.width / 2.0) } else { Point.zero() }
  })

  Pull { gaps }
}

// Returns the point's height above a face or a wire that goes through `base` along the tangents, if
// the pull can explain it. The point has to be well inside that shape's edges, or else a floor's
// points would seem to have been lifted off the wall at its end. `min_radius` is how wide a circle
// it takes to see the shape, which is a gap or a patch.
fn Pull.lift(
  self,
  point: Point,
  base: Point,
  tangents: [Point],
  min_radius: F64,
  target: Surface,
) -> F64? {
  var rise = point - base
  for tangent in tangents { rise -= tangent * rise.dot(tangent) }
  height = rise.length()
  if height > @farthest_along(try rise.normalize()) { return none }

  radius = max(2.0 * height, min_radius)
  for tangent in tangents {
    for side in [point - rise + tangent * radius, point - rise - tangent * radius] {
      if target.spots().nearest(side).squared_distance >= radius * radius / 4.0 { return none }
    }
  }

  height
}

// Lines pull only across themselves, and by half a gap. A whole one leaves room for uneven gaps.
fn Pull.farthest_along(self, direction: Point) -> F64 {
  (math.sum_of(@gaps, gap => gap.dot(direction).powi(2)) / F64(@gaps.size)).sqrt()
}
