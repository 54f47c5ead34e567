// Where the kept points touch the target's surface, and which way it faces there.
import parallel
import random
import ./pairing { Pairing }
import ./pose { Point }
import ./surface { Patch, Surface }

// Enough to average out the noise in the normals. Using more would only take longer.
const sample_size = 1000

// A point of the source as it has been moved, its partner, and the target's surface near it.
pub data Contact { point: Point, partner: Point, patch: Patch }

// Returns the contacts of the kept pairs, or of a fixed random sample of them if there are many.
pub fn sample(source: [Point], target: Surface, pairing: Pairing) -> List<Contact> {
  var rng = random.new(0)
  parallel.map(rng.sample(pairing.pairs, sample_size), pair => {
    point = pairing.pose.apply(source[pair.source])
    Contact { point, partner: target.tree.points[pair.target], patch: target.patch_at(point) }
  })
}
