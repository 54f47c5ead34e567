// Finds the kept points that are on the target's surface, although its lines leave them far from
// any of its points.
part of scan_lines

// Between two lines, the surface may be this share of their row's width from the plane through
// both. That's an eighth of a gap, which covers a row's sharpest bend or its lines' worst noise.
const bulge_ratio = 1.0 / 16.0

// Gives a height to each contact that's only far from its partner because of the lines.
pub fn fill_gaps(take contacts: List<Contact>, target: Surface, lines: Strokes?) -> List<Contact> {
  strokes = lines else return contacts
  parallel.map(contacts, contact => in_gap(contact, target, strokes) else contact)
}

// Returns none unless the point is on the surface between a line that's in a row and the next one.
fn in_gap(contact: Contact, target: Surface, strokes: Strokes) -> Contact? {
  point = contact.point
  own = try nearest_stroke(target, point)

  // The partner may be a stray, so a point of the line takes its place.
  partner = target.spots().points[target.spots().nearest(own.center).index]
  reach = target.reach_at(partner)
  if contact.distance() <= reach { return none }

  // A stroke's ends are 1.7 standard deviations from its center, and a line has none at a corner.
  row = try strokes.row_with(own)
  (offset, bulge) = (point - own.center, bulge_ratio * row.width)
  is_past_end = offset.dot(own.direction).abs() > 3.5 * own.spread.sqrt() + bulge
  if is_past_end { return none }

  next = try strokes.beyond(point, own, row)
  normal = try own.sideways_to(next).cross(own.direction).normalize()
  height = offset.dot(normal).abs()

  // A point that's nearer to its partner is on something else, such as a step between the lines.
  if height > contact.distance() { return none }
  if height > max(reach, bulge) { return none }

  patch = try row.sheet(own, point)
  if patch.tilt_error <= fair_tilt_error { Contact { point, partner, patch, height } } else { none }
}

// A few strays or a corner may be nearer than the first point that has a stroke.
fn nearest_stroke(target: Surface, point: Point) -> Stroke? {
  points = target.smallest_patch(point)
  for i in 0..points.size by 3 {
    if stroke_at(target, points[i]) is some(stroke) { return stroke }
  }

  none
}

// Returns the nearest line that carries the row on past the point. After a wide gap, that may not
// be one of the row's own three.
fn Strokes.beyond(self, point: Point, own: Stroke, row: Row) -> Stroke? {
  aside = (point - own.center).dot(row.across)
  outward = row.across * 1.0.copysign(aside)
  next = try @centers.nearest_where(own.center, index => {
    sideways = own.sideways_to(@all[index])
    own.runs_beside(@all[index])
      and sideways.dot(outward) > max(aside.abs(), sideways.length() * max_bend.cos())
  })

  @all[next]
}
