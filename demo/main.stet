// Aligns two made-up scans of a hillside, and then two of a pipe, which can't be pinned down.
import icp { Point, Pose, Rotation }
import math { pi }
import random { Rng }
import vectors { vec3 }

fn hillside(u: F64, v: F64) -> Point {
  vec3(u, v, 0.3 * (3.0 * u).sin() * (2.0 * v).cos() + 0.2 * (4.0 * v + u).sin())
}

fn pipe(u: F64, v: F64) -> Point { vec3(2.0 * u, 0.5 * (pi * v).cos(), 0.5 * (pi * v).sin()) }

// Samples a shape at random, with a little noise. `from` sets which stretch of it the scan sees.
fn scan(edit rng: Rng, shape: fn(F64, F64) -> Point, from: F64) -> List<Point> {
  List.filled_by(20_000, _ => {
    noise = vec3(rng.normal(), rng.normal(), rng.normal()) * 0.001
    shape(from + 2.0 * rng.float(), 2.0 * rng.float() - 1.0) + noise
  })
}

fn align_scans(name: Str, shape: fn(F64, F64) -> Point) {
  var rng = random.new(1)
  target = scan(edit rng, shape, -1.0)

  // The second scan shares three quarters of the first one's ground, and has coordinates of its
  // own.
  truth = Pose {
    rotation: Rotation.about(vec3(0.0, 0.0, 1.0), 40.0.to_radians()),
    shift: vec3(1.0, 2.0, 0.5),
  }

  undo = truth.inverse()
  source = scan(edit rng, shape, -0.5).map(point => undo.apply(point))

  // The guess is 5 degrees and some way off, and the overlap is put a little under the truth.
  start = Pose {
    rotation: Rotation.about(vec3(0.0, 0.0, 1.0), 35.0.to_radians()),
    shift: vec3(1.1, 1.9, 0.5),
  }

  overlap = 0.7
  found = icp.align(source, target, start, overlap)

  before = icp.trimmed_error(source, target, start, overlap)
  miss = undo.then(found.pose)
  Console.print("{name}: kept {found.pairs.size} of {source.size} pairs")
  Console.print("  the error went from {before.to_fixed(3)} to {found.error.to_fixed(3)}")
  Console.print(
    "  the pose is {miss.rotation.radians().to_degrees().to_fixed(1)} degrees and {miss.shift.length().to_fixed(2)} from the truth"
  )
  if found.warning() is some(warning) { Console.print("  warning: {warning}") }
}

fn main() {
  align_scans("hillside", hillside)
  align_scans("pipe", pipe)
}
