// Aligns the same clouds on ever fewer cores, and checks that no number in any answer changes.
import cores
import icp { Alignment, Options, Point, Pose, Rotation }
import math { tau }
import random { Rng }
import vectors { vec3 }

// The clouds are large enough for every parallel loop to be split, and for a head start.
const size = 60_000

fn scattered(edit rng: Rng) -> Point { vec3(rng.normal(), rng.normal(), rng.normal()) }

// One point in five is a stray.
fn hills(edit rng: Rng) -> List<Point> {
  List.filled_by(size, i => {
    (u, v) = (2.0 * rng.float(), 2.0 * rng.float())
    height = if i % 5 == 0 { rng.normal() } else { 0.3 * (3.0 * u).sin() * (2.0 * v).cos() }
    vec3(u, v, height) + scattered(edit rng) * 0.002
  })
}

// A tunnel in noisy cross-sections, whose free motions come from the rule for scan lines.
fn tunnel(edit rng: Rng) -> List<Point> {
  List.filled_by(size, i => {
    angle = tau * F64(i % 1000) / 1000.0
    vec3(0.5 * F64(i / 1000), 2.5 * angle.cos(), 2.5 * angle.sin()) + scattered(edit rng) * 0.002
  })
}

// Full of repeats, so that both the nearest point and the last pair to be kept are ties.
fn lattice(edit rng: Rng) -> List<Point> {
  List.filled_by(size, _ => vec3(F64(rng.below(200)), F64(rng.below(200)), 0.0))
}

fn answers() -> List<Alignment> {
  var rng = random.new(1)
  rough = Pose { rotation: Rotation.about(vec3(1.0, 2.0, 3.0), 0.02), shift: vec3(0.1, 0.0, 0.0) }
  [
    icp.align(hills(edit rng), hills(edit rng), rough, 0.9),
    icp.align(tunnel(edit rng), tunnel(edit rng), rough, 0.9),
    icp.align(lattice(edit rng), lattice(edit rng), Pose {}, 0.9),
    icp.align_between(hills(edit rng), hills(edit rng), rough, 0.3, 1.0),
    icp.align(tunnel(edit rng), tunnel(edit rng), rough, 0.9, Options { stay_on_slides: true }),
  ]
}

fn main() -> u8 {
  most = cores.count()
  expected = answers()
  Console.print("aligned on {most} cores")

  // The limit can only be lowered. On a machine with one core, this just repeats the call.
  for count in [3, 2, 1] {
    cores.at_most(count)
    if answers() != expected {
      Console.print("the answer changed on {cores.count()} cores")
      return 1
    }
  }

  0
}
