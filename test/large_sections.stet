// Aligns two scans of a tunnel in a million points of cross-sections, and prints how long that
// took.
import icp { Point, Pose }
import math { tau }
import vectors { vec3 }

// A thousand circles of a thousand points, half a metre apart.
fn scan(first: F64) -> List<Point> {
  List.filled_by(1_000_000, i => {
    angle = tau * F64(i % 1000) / 1000.0
    vec3(first + 0.5 * F64(i / 1000), 2.5 * angle.cos(), 2.5 * angle.sin())
  })
}

fn main() -> u8 {
  (source, target) = (scan(0.2), scan(0.0))
  began = Clock.monotonic()
  found = icp.align(source, target, Pose {}, 0.9)
  elapsed = Clock.monotonic() - began

  Console.print("{source.size} points in {elapsed.ms()} ms: {found.warning() else "no warning"}")
  if found.free_motions is [:slide(_), :turn(_)] { 0 } else { 1 }
}
