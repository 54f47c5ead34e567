// Solves for a motion that lets points glide along the target's surface (point-to-plane).
//
// Pulling each point to its partner also holds it back from moving along the surface, so a scan can
// settle between the target's samples, some way from the best pose. On a regular grid it nearly
// always does. Counting only the distance across the surface has no such traps.
import math
import vectors { vec3 }
import extra/space { Quat }
import ./contacts { Contact }
import ./pose { Pose, renormalized }
import ./rigid_fit { centroid }
import ./symmetric { Symmetric }

// A motion is left out if less than this share of it is across the surface, since only noise would
// set its size.
const min_grip = 0.07

// The motion is exact only for small turns, so it has to be repeated.
pub fn best_motion(contacts: [Contact]) -> Pose {
  require not contacts.is_empty()

  // A turn is measured by how far it moves a typical point, so that it compares with a shift.
  center = centroid(contacts.map(contact => contact.point))
  total = math.sum_of(contacts, contact => (contact.point - center).length_squared())
  spread = total / F64(contacts.size)
  radius = if spread > 0.0 { spread.sqrt() } else { 1.0 }

  var stiffness = Symmetric<6>.zero(), pull = [0.0; 6]
  for contact in contacts {
    for normal in contact.patch.shape.normals() {
      lever = ((contact.point - center) / radius).cross(normal)
      row = [lever.x, lever.y, lever.z, normal.x, normal.y, normal.z]
      gap = normal.dot(contact.partner - contact.point)
      stiffness.add_square(row)
      for i in 0..6 { pull[i] += row[i] * gap }
    }
  }

  var step = [0.0; 6]
  for eigen in stiffness.eigens() {
    if eigen.value <= min_grip * min_grip * F64(contacts.size) { continue }
    size = math.dot(eigen.vector, pull) / eigen.value
    for i in 0..6 { step[i] += eigen.vector[i] * size }
  }

  rotation = renormalized(Quat { parts: [step[0], step[1], step[2], 2.0 * radius] })
  Pose { rotation, shift: center + vec3(step[3], step[4], step[5]) - rotation.apply(center) }
}
