// Finds the motions that the kept points could make without leaving the target's surface.
//
// A motion's grip is the share of it that goes across the surface and not along it, as a root mean
// square over the contacts. It's 1 for lifting a sheet off a table and 0 for sliding it, whatever
// the cloud's size or position.
import math
import extra/space { Mat3 }
import ./contacts { Contact }
import ./pose { Point }
import ./rigid_fit { centroid }
import ./surface { Patch, Shape }
import ./symmetric { Axis, Symmetric, axes_of, parts_of }

// Points count as lying on an axis if their mean squared distance from it is under this share of a
// patch's spread, which is finer than the target can resolve.
const on_axis_ratio = 0.2

// A way to move the source, in the target's coordinates. `direction` and `axis` have a length of 1,
// and either sign. A turn is about the line that goes along `axis` through `through`. It advances
// along that line by `pitch` for each radian, as a screw does.
pub type Motion = slide(Slide) | turn(Turn)
pub data Slide { direction: Point, grip: F64 }
pub data Turn { axis: Point, through: Point, pitch: F64, grip: F64 }

pub fn Motion.grip(self) -> F64 {
  match self {
    :slide(slide) => slide.grip
    :turn(turn) => turn.grip
  }
}

Motion is Shown {
  fn text(self) -> Text {
    match self {
      :slide(slide) => "slide along {rounded(slide.direction)}"
      :turn(turn) => {
        advance = if turn.pitch.round_to(3) == 0.0 {
          ""
        } else {
          ", advancing {turn.pitch.round_to(3)} a radian"
        }

        "turn about {rounded(turn.axis)} through {rounded(turn.through)}{advance}"
      }
    }
  }
}

fn rounded(point: Point) -> Text {
  // Adding 0 turns -0 into 0.
  Point { x, y, z } = point.map(part => part.round_to(3) + 0.0)
  "({x}, {y}, {z})"
}

// One direction in which one point is held. `arm` goes to the point from the contacts' center.
type Hold { arm: Point, normal: Point }

// Three slides and three turns in all, of which any motion is a mix. The held ones are independent,
// in that making one doesn't change how far the contacts call for another.
pub data Motions { free: List<Motion> = [], held: List<Motion> = [] }

// Returns up to three slides and then up to three turns. Any mix of them is free too.
pub fn free_motions(contacts: [Contact], min_grip: F64) -> List<Motion> {
  require not contacts.is_empty()

  placed = contacts.map(contact => Contact { ..contact, point: held_at(contact) })
  split_motions(placed, needed_grip(contacts, min_grip)).free
}

// Returns the least grip that isn't warned of.
pub fn needed_grip(contacts: [Contact], min_grip: F64) -> F64 {
  max(min_grip, false_grip(contacts))
}

// A motion is held if its grip is at least `needed`.
pub fn split_motions(contacts: [Contact], needed: F64) -> Motions {
  require not contacts.is_empty()

  center = centroid(contacts.map(contact => contact.point))
  holds = contacts.flat_map(contact => {
    contact.patch.shape.normals().map(normal => Hold { arm: contact.point - center, normal })
  })

  var stiffness = Symmetric<3>.zero()
  for hold in holds { stiffness.add_square(parts_of(hold.normal)) }

  var motions = Motions {}, held_axes = List<Axis>()
  for axis in axes_of(stiffness) {
    slide = Slide { direction: axis.direction, grip: root_of(axis.value / F64(contacts.size)) }
    if slide.grip < needed {
      motions.free.push(:slide(slide))
    } else {
      motions.held.push(:slide(slide))
      held_axes.push(axis)
    }
  }

  shifts = shifts_for_turns(holds, held_axes)
  for (axis, grip) in principal_turns(contacts, center, holds, shifts) {
    shift = shifts.apply(axis)
    turn = Turn { axis, through: center + axis.cross(shift), pitch: axis.dot(shift), grip }
    if grip >= needed { motions.held.push(:turn(turn)) } else { motions.free.push(:turn(turn)) }
  }

  motions
}

// A point that's beside a wire or a landmark can circle it, so it's held as its partner would be.
fn held_at(contact: Contact) -> Point {
  if contact.patch.shape is :sheet(_) { contact.point } else { contact.partner }
}

// Returns the grip that a free motion could seem to have, just from the errors in the normals.
fn false_grip(contacts: [Contact]) -> F64 {
  total = math.sum_of(contacts, contact => {
    Patch { shape, tilt_error, .. } = contact.patch

    // A motion meets about half of a sheet's error, which leaves a margin, but all of a curve's.
    margin = if shape is :curve(_, _) { 2.0 } else { 1.0 }

    // However wrong a normal is, it can't give a grip of more than 1.
    if tilt_error.is_finite() { min(margin * tilt_error * tilt_error, 1.0) } else { 0.0 }
  })

  (total / F64(contacts.size)).sqrt()
}

// A ball turns freely only about its own center, which isn't that of the contacts. So each turn
// goes with the shift that best keeps the points on the surface. This returns the matrix that takes
// a turn to that shift, which has no part along a free slide.
fn shifts_for_turns(holds: [Hold], held: [Axis]) -> Mat3<F64> {
  var shifts = Mat3.from_scale(Point.zero())
  for axis in held {
    var coupling = Point.zero()
    for hold in holds {
      coupling += hold.arm.cross(hold.normal) * hold.normal.dot(axis.direction)
    }

    undo = axis.direction / -axis.value
    shifts += Mat3 { x: undo * coupling.x, y: undo * coupling.y, z: undo * coupling.z }
  }

  shifts
}

// Returns the axis and the grip of three independent turns, which include those with the least
// grip.
fn principal_turns(
  contacts: [Contact],
  center: Point,
  holds: [Hold],
  shifts: Mat3<F64>,
) -> List<(Point, F64)> {
  // This measures how far each turn moves the points in any direction.
  var inertia = Symmetric<3>.zero()
  for direction in Shape.spot.normals() {
    for contact in contacts {
      inertia.add_square(
        parts_of(leverage(Hold { arm: contact.point - center, normal: direction }, shifts))
      )
    }
  }

  // Noise alone would give a wire some grip against rolling, so a turn that hardly moves the points
  // is free. The others are scaled to move them equally far.
  axes = axes_of(inertia)
  rounding = max(1e-12 * axes[2].value, F64.smallest_normal())
  unresolved = rounding + on_axis_ratio * math.sum_of(contacts, contact => contact.patch.spread)
  var turns = List<(Point, F64)>(), scaled = List<Point>()
  for axis in axes {
    if axis.value <= unresolved {
      turns.push((axis.direction, 0.0))
    } else {
      scaled.push(axis.direction / axis.value.sqrt())
    }
  }

  // The rows that are left over get a value that's over any grip, and so come last.
  var stiffness = Symmetric<3>.zero()
  for i in scaled.size..3 { stiffness.rows[i][i] = 2.0 }
  for hold in holds {
    var row = [0.0; 3]
    for i, turn in scaled { row[i] = turn.dot(leverage(hold, shifts)) }
    stiffness.add_square(row)
  }

  for eigen in stiffness.eigens()[..scaled.size] {
    var axis = Point.zero()
    for i, turn in scaled { axis += turn * eigen.vector[i] }
    turns.push(
      (axis.normalize() else panic("the scaled turns are independent"), root_of(eigen.value))
    )
  }

  turns
}

// The dot product of this with a turn is how far the turn and its shift move the point along the
// normal.
fn leverage(hold: Hold, shifts: Mat3<F64>) -> Point {
  hold.arm.cross(hold.normal) + shifts.transpose().apply(hold.normal)
}

// Rounding can leave an eigenvalue of 0 slightly negative.
fn root_of(eigenvalue: F64) -> F64 { max(eigenvalue, 0.0).sqrt() }
