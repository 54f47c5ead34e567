// Aligns two scans of a tunnel in a million points of cross-sections, with and without staying
// on its slide, and prints how long each took.
import icp { Alignment, Options, Point, Pose }
import math { tau }
import vectors { vec3 }

// A thousand circles of a thousand points, half a metre apart.
fn scan(first: F64) -> List<Point> {
  List.filled_by(1_000_000, i => {
    angle = tau * F64(i % 1000) / 1000.0
    vec3(first + 0.5 * F64(i / 1000), 2.5 * angle.cos(), 2.5 * angle.sin())
  })
}

fn main() -> u8 {
  (source, target) = (scan(0.2), scan(0.0))
  free = timed(source, target, Pose {}, Options {})
  if free.free_motions is not [:slide(_), :turn(_)] { return 1 }

  // The start is right along the tunnel, and off across it.
  start = Pose { shift: vec3(0.0, 0.1, 0.05) }
  stayed = timed(source, target, start, Options { stay_on_slides: true })
  if stayed.free_motions is [:slide(_), :turn(_)] and stayed.pose.shift.length() < 0.001 {
    0
  } else {
    1
  }
}

fn timed(source: [Point], target: [Point], start: Pose, options: Options) -> Alignment {
  began = Clock.monotonic()
  found = icp.align(source, target, start, 0.9, options)
  elapsed = Clock.monotonic() - began

  Console.print("{source.size} points in {elapsed.ms()} ms: {found.warning() else "no warning"}")
  found
}
