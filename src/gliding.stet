// Solves for a motion that lets points glide along the target's surface (point-to-plane).
//
// Pulling each point to its partner also holds it back from moving along the surface, so a scan can
// settle between the target's samples, some way from the best pose. On a regular grid it nearly
// always does. Counting only the distance across the surface has no such traps.
import extra/space { Quat }
import ./contacts { Contact }
import ./freedom { Motion, split_motions }
import ./pose { Point, Pose, renormalized }
import ./rigid_fit { centroid }

// A motion is left out if it has less grip than this, since only noise would set its size. The grip
// is the one that the warning goes by, so that what's left out here is warned of there.
const firm_grip = 0.07

// `spin` is a turn about the contacts' center, as its axis times its radians.
type Step { spin: Point, shift: Point }

// The motion is exact only for small turns, so it has to be repeated.
pub fn best_motion(contacts: [Contact]) -> Pose {
  require not contacts.is_empty()

  center = centroid(contacts.map(contact => contact.point))
  Step { spin, shift } = step_along(split_motions(contacts, firm_grip).held, contacts, center)
  rotation = renormalized(Quat { parts: [spin.x, spin.y, spin.z, 2.0] })
  Pose { rotation, shift: center + shift - rotation.apply(center) }
}

// Returns the mix of these motions that best closes the gaps across the surface.
fn step_along(held: [Motion], contacts: [Contact], center: Point) -> Step {
  var pulls = [0.0; 6], stiffnesses = [0.0; 6]
  for contact in contacts {
    for normal in contact.patch.shape.normals() {
      gap = normal.dot(contact.partner - contact.point)
      for i, motion in held {
        across = normal.dot(velocity(motion, contact.point))
        pulls[i] += across * gap
        stiffnesses[i] += across * across
      }
    }
  }

  var step = Step { spin: Point.zero(), shift: Point.zero() }
  for i, motion in held {
    size = pulls[i] / stiffnesses[i]
    if motion is :turn(turn) { step.spin += turn.axis * size }
    step.shift += velocity(motion, center) * size
  }

  step
}

// Returns how a point moves for each length of a slide, or each radian of a turn.
fn velocity(motion: Motion, point: Point) -> Point {
  match motion {
    :slide(slide) => slide.direction
    :turn(turn) => turn.axis.cross(point - turn.through) + turn.axis * turn.pitch
  }
}
