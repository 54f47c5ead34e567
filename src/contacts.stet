// Where the kept points touch the target's surface, and which way it faces there.
import parallel
import random
import ./pairing { Pairing }
import ./pose { Point }
import ./surface { Patch, Surface }

// Enough to average out the noise in the normals. Using more would only take longer.
const sample_size = 1000

// A point of the source as it has been moved, its partner, and the target's surface near it.
// It has a `height` above that surface if only the target's scan lines keep it far from its
// partner.
pub data Contact { point: Point, partner: Point, patch: Patch, height: F64? = none }

// Returns the contacts of the kept pairs, or of a fixed random sample of them if there are many.
pub fn sample(source: [Point], target: Surface, pairing: Pairing) -> List<Contact> {
  var rng = random.new(0)
  parallel.map(rng.sample(pairing.pairs, sample_size), pair => {
    point = pairing.pose.apply(source[pair.source])
    Contact { point, partner: target.tree.points[pair.target], patch: target.patch_at(point) }
  })
}

// Leaves out the points that have no counterpart, which too high an overlap keeps. From past the
// target's edge, the nearest patch is a strip along that edge, which would hold like a wire.
pub fn on_target(contacts: [Contact], target: Surface) -> List<Contact> {
  // The closest fifth always stay, since a noisy source may be all around a fine target.
  claim 5 * result.size >= contacts.size

  closest_first = contacts.sorted_by(contact => contact.height else contact.distance())
  fifth = (contacts.size + 4) / 5
  closest_first[..fifth] + parallel.filter(closest_first[fifth..], contact => {
    contact.height is not none or contact.distance() <= target.reach_at(contact.partner)
  })
}

pub fn Contact.distance(self) -> F64 { (@point - @partner).length() }
