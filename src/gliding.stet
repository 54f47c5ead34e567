// Solves for a motion that lets points glide along the target's surface (point-to-plane).
//
// Pulling each point to its partner also holds it back from moving along the surface, so a scan can
// settle between the target's samples, some way from the best pose. On a regular grid it nearly
// always does. Counting only the distance across the surface has no such traps.
import math
import extra/space { Quat }
import ./contacts { Contact }
import ./freedom { Motion, needed_grip, split_motions }
import ./pose { Point, Pose, renormalized }
import ./rigid_fit { centroid }
import ./surface { trusted_tilt_error }

// A motion that has this much grip is always made. The grip is the one that the warning goes by, so
// that what's left out here is warned of there.
const firm_grip = 0.07

// The warning is judged at other contacts, so this share of the grip that it needs is enough here.
const grip_share = 0.6

// Noise alone could call for a huge step along a weak motion. So ever weaker ones are added in
// stages, each only if it removes `min_gain` times as much misfit as one motion would by chance.
const stage_ratio = 3.0
const min_gain = 20.0

// With this many contacts, chance doesn't put their median pull half a deviation from their mean.
const tie_probes = 100

// `spin` is a turn about the contacts' center, as its axis times its radians. `misfit` is the sum
// of the squared gaps that the step leaves.
type Step { spin: Point = Point.zero(), shift: Point = Point.zero(), misfit: F64 = 0.0 }

// Which motions to make. `firm_and_weak` has a `min_grip`, and adds the weak motions that hold by
// it.
pub type Scope = firm_only | firm_and_weak(F64)

// The result is exact only for small turns, so it has to be repeated.
pub fn best_motion(contacts: [Contact], scope: Scope) -> Pose {
  require not contacts.is_empty()

  center = centroid(contacts.map(contact => contact.point))
  step = match scope {
    :firm_only => firm_step(contacts, center)
    :firm_and_weak(min_grip) =>
      weak_step(contacts, center, min_grip) else firm_step(contacts, center)
  }

  rotation = renormalized(Quat { parts: [step.spin.x, step.spin.y, step.spin.z, 2.0] })
  Pose { rotation, shift: center + step.shift - rotation.apply(center) }
}

fn firm_step(contacts: [Contact], center: Point) -> Step {
  motions = split_motions(contacts, firm_grip)
  var step = step_along(motions.held, contacts, center)
  for motion in motions.free {
    if tie_break(motion, contacts) is some(size) { step.add(motion, size, center) }
  }

  step
}

// A free motion can leave the points midway between a grid's samples. Half are then pulled each
// way, which would twist the pose. If that's so, this returns how far to go to one side.
fn tie_break(motion: Motion, contacts: [Contact]) -> F64? {
  pulls = contacts.first_items(tie_probes).filter_map(contact => {
    along = velocity(motion, contact.point)
    pull = along.dot(contact.partner - contact.point) / along.length_squared()
    if pull.is_finite() { some(pull) } else { none }
  })

  if pulls.size < tie_probes { return none }
  mean = math.sum_of(pulls, pull => pull) / F64(pulls.size)
  variance = math.sum_of(pulls, pull => (pull - mean).powi(2)) / F64(pulls.size)
  median = pulls.sorted()[pulls.size / 2]
  if (median - mean).abs() > 0.5 * variance.sqrt() { median } else { none }
}

// Whether some motion may be too weak to count as firm, and yet could go without a warning.
pub fn has_weak_motion(contacts: [Contact], min_grip: F64) -> Bool {
  (trusted, weakest) = weak_limits(contacts, min_grip) else return false
  split_motions(trusted, firm_grip / grip_share).free.any(motion => motion.grip() >= weakest)
}

// Returns the contacts that can show a weak motion, and the least grip that one needs. It's none if
// every weak motion is warned of.
fn weak_limits(contacts: [Contact], min_grip: F64) -> (List<Contact>, F64)? {
  if grip_share * min_grip >= firm_grip { return none }

  // The errors in the other normals, as at a corner, would outweigh so little grip.
  trusted = contacts.filter(contact => contact.patch.tilt_error <= trusted_tilt_error)
  if trusted.is_empty() { none } else { (trusted, grip_share * needed_grip(trusted, min_grip)) }
}

// Returns none unless the gaps clearly call for a weak motion.
fn weak_step(contacts: [Contact], center: Point, min_grip: F64) -> Step? {
  (trusted, weakest) = try weak_limits(contacts, min_grip)
  var needed = firm_grip, motions = split_motions(trusted, needed)
  var best: Step? = none, misfit = step_along(motions.held, trusted, center).misfit
  while needed > weakest and motions.free.any(motion => motion.grip() >= weakest) {
    needed = max(needed / stage_ratio, weakest)
    motions = split_motions(trusted, needed)
    next = step_along(motions.held, trusted, center)
    if misfit - next.misfit > min_gain * next.misfit / F64(trusted.size) {
      (best, misfit) = (next, next.misfit)
    }
  }

  best
}

// Returns the mix of these motions that best closes the gaps across the surface.
fn step_along(held: [Motion], contacts: [Contact], center: Point) -> Step {
  var step = Step {}, pulls = [0.0; 6], stiffnesses = [0.0; 6]
  for contact in contacts {
    for normal in contact.patch.shape.normals() {
      gap = normal.dot(contact.partner - contact.point)
      step.misfit += gap * gap
      for i, motion in held {
        across = normal.dot(velocity(motion, contact.point))
        pulls[i] += across * gap
        stiffnesses[i] += across * across
      }
    }
  }

  for i, motion in held {
    size = pulls[i] / stiffnesses[i]
    step.add(motion, size, center)
    step.misfit -= pulls[i] * size
  }

  step
}

fn Step.add(edit self, motion: Motion, size: F64, center: Point) {
  if motion is :turn(turn) { @spin += turn.axis * size }
  @shift += velocity(motion, center) * size
}

// Returns how a point moves for each length of a slide, or each radian of a turn.
fn velocity(motion: Motion, point: Point) -> Point {
  match motion {
    :slide(slide) => slide.direction
    :turn(turn) => turn.axis.cross(point - turn.through) + turn.axis * turn.pitch
  }
}
