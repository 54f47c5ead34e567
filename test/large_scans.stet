// Aligns two scans of a million points that overlap by three quarters, with a single overlap and
// with a range, and prints how long each took.
import icp { Alignment, Point, Pose, Problem, Rotation }
import random { Rng }
import vectors { vec3 }

const size = 1_000_000

// The points are in random order, which is the worst for the processor's caches.
fn scan(edit rng: Rng, from: F64) -> List<Point> {
  List.filled_by(size, _ => {
    (u, v) = (from + 2.0 * rng.float(), 2.0 * rng.float() - 1.0)
    height = 0.3 * (3.0 * u).sin() * (2.0 * v).cos() + 0.2 * (4.0 * v + u).sin()
    vec3(u, v, height + 0.001 * rng.normal())
  })
}

fn main() -> u8 {
  var rng = random.new(1)
  (target, source) = (scan(edit rng, -1.0), scan(edit rng, -0.5))
  start = Pose {
    rotation: Rotation.about(vec3(1.0, 2.0, 3.0), 0.1),
    shift: vec3(0.05, -0.05, 0.02),
  }

  is_single_right = is_right("an overlap of 0.7", () => icp.align(source, target, start, 0.7))
  is_range_right = is_right("0.3 to 1", () => icp.align_between(source, target, start, 0.3, 1.0))
  if is_single_right and is_range_right { 0 } else { 1 }
}

fn is_right(name: Str, align: fn() -> Alignment fails Problem) -> Bool {
  began = Clock.monotonic()
  found = align()
  elapsed = Clock.monotonic() - began

  // The right pose is the identity, and it should be found to within the points' spacing.
  miss = found.pose.rotation.radians() + found.pose.shift.length()
  Console.print(
    "{size} points with {name} in {elapsed.ms()} ms, error {found.error.to_fixed(6)}, missed by {miss.to_fixed(6)}"
  )
  found.warning() is none and miss < 2.0 / F64(size).sqrt() and 0.7 <= found.overlap <= 0.76
}
