// Aligns two scans of a million points that partly overlap, and prints how long that took.
import icp { Point, Pose, Rotation }
import random { Rng }
import vectors { vec3 }

const size = 1_000_000

// The points are in random order, which is the worst for the processor's caches.
fn scan(edit rng: Rng, from: F64) -> List<Point> {
  List.filled_by(size, _ => {
    (u, v) = (from + 2.0 * rng.float(), 2.0 * rng.float() - 1.0)
    height = 0.3 * (3.0 * u).sin() * (2.0 * v).cos() + 0.2 * (4.0 * v + u).sin()
    vec3(u, v, height + 0.001 * rng.normal())
  })
}

fn main() -> u8 {
  var rng = random.new(1)
  (target, source) = (scan(edit rng, -1.0), scan(edit rng, -0.5))
  start = Pose {
    rotation: Rotation.about(vec3(1.0, 2.0, 3.0), 0.1),
    shift: vec3(0.05, -0.05, 0.02),
  }

  began = Clock.monotonic()
  found = icp.align(source, target, start, 0.7)
  elapsed = Clock.monotonic() - began

  // The right pose is the identity, and it should be found to within the points' spacing.
  miss = found.pose.rotation.radians() + found.pose.shift.length()
  Console.print(
    "{size} points in {elapsed.ms()} ms, error {found.error.to_fixed(6)}, missed by {miss.to_fixed(6)}"
  )
  if found.warning() is none and miss < 2.0 / F64(size).sqrt() { 0 } else { 1 }
}
