// Keeps stray points, such as dust or rain, from holding a pose that the surface doesn't hold.
//
// Trimming doesn't drop them all, since a stray may be near one of the other cloud's. And a stray
// in a patch tilts its normal by more than the fit can tell, as does the next wall at a corner.
import parallel
import random
import ./contacts { Contact }
import ./patch_points { axes_around, patch_size, radius_about_centroid, radius_about_first }
import ./pose { Point }
import ./surface { Frame, Patch, Surface, sheet_at }

// A patch with more error than this, in radians, may not be of a surface at all.
pub const fair_tilt_error = 0.1

// A face is half of a patch or more, and within this share of the patch's radius from a plane.
// Scattered points don't meet that by chance, and nor does the middle of a noisy sheet.
const min_face_size = patch_size / 2
const max_thickness = 0.03

// A face was picked for being thin, so its error is taken to be that of at least this much noise,
// as a share of its size. The bend of one scan line, which is flat but covers no area, then fails.
const min_noise = 0.06

// If half of a patch is on a face, this many triples all miss it about once in a hundred tries.
const trials = 40

// Scattered points are something solid, such as a bush, if their patch's radius is under this share
// of a typical one on the surface. Strays are seldom so dense, though a few may be by chance.
const solid_ratio = 0.8
const min_solid_size = 24

// Returns the contacts that aren't strays, with patches that leave the strays out.
pub fn sift(take contacts: List<Contact>, target: Surface) -> List<Contact> {
  // However many look like strays, enough are left to judge by.
  claim 5 * result.size >= old contacts.size

  patches = parallel.map(contacts, contact => surface_patch(contact, target))
  var on_surface = List<Contact>(), scattered = List<Contact>()
  for i, contact in contacts {
    if patches[i] is some(patch) {
      on_surface.push(Contact { ..contact, patch })
    } else {
      scattered.push(contact)
    }
  }

  // With hardly any surface, the cloud is a solid lump or a set of landmarks, and all of it holds.
  if on_surface.size * 5 < contacts.size { return contacts }
  if scattered.size < min_solid_size { return on_surface }

  radii = parallel.map(on_surface, contact => patch_radius(contact, target)).sorted()
  solid_radius = solid_ratio * radii[radii.size / 2]
  solid = parallel.filter(scattered, contact => patch_radius(contact, target) < solid_radius)
  if solid.size < min_solid_size { on_surface } else { on_surface + solid }
}

// Returns none if the contact doesn't seem to be on a sheet or a curve.
pub fn surface_patch(contact: Contact, target: Surface) -> Patch? {
  points = target.smallest_patch(contact.partner)
  if is_alone(points) { return none }

  // A fair patch is left alone. A ring whose noise is along the scanner's rays is thinner than the
  // wall that it's on, and would be taken for the face.
  patch = contact.patch
  if patch.shape is :curve(_, _) or patch.tilt_error <= fair_tilt_error { return patch }

  face = try face_among(points)
  [thin, middle, long] = axes_around(face)
  frame = Frame { x: long.direction, y: middle.direction, z: thin.direction }
  sheet = try sheet_at(contact.point, face, frame, long.value / F64(face.size), min_noise)
  if sheet.tilt_error <= fair_tilt_error { sheet } else { none }
}

// Whether the first point of a patch is over half as far from the next as from the last. On a
// sheet, that happens about once in a thousand. Such a stray could be fitted exactly with a scan
// line.
fn is_alone(points: [Point]) -> Bool {
  points.size == patch_size and (points[1] - points[0]).length() > 0.5 * radius_about_first(points)
}

// Returns the points that are on the thinnest face that's found, by least median of squares.
fn face_among(points: [Point]) -> List<Point>? {
  if points.size < patch_size { return none }

  // The seed is fixed, so that a call always gives the same answer.
  var rng = random.new(0), face: List<Point>? = none
  var thickness = max_thickness * radius_about_centroid(points)
  for _ in 0..trials {
    [a, b, c] = rng.sample(points, 3) else panic("a patch has more than three points")
    normal = normal_through(a, b, c) else continue
    if points.count(point => (point - a).dot(normal).abs() < thickness) < min_face_size { continue }

    thickness = points.map(point => (point - a).dot(normal).abs()).sorted()[min_face_size - 1]
    face = points.filter(point => (point - a).dot(normal).abs() <= 3.0 * thickness)
  }

  face
}

// Normalizing the sides first keeps their product's square from overflowing or vanishing.
fn normal_through(a: Point, b: Point, c: Point) -> Point? {
  (try (b - a).normalize()).cross(try (c - a).normalize()).normalize()
}

fn patch_radius(contact: Contact, target: Surface) -> F64 {
  radius_about_centroid(target.smallest_patch(contact.partner))
}
