// Tests of the warning for a point that the source has many times, such as a placeholder.
import icp { Options, Pile, Point, Pose }
import random
import vectors { vec3 }
import ./motions { no_rounds }
import ./shapes { hills, is_close, lattice_point, random_pose }

const offset = vec3(0.1, 0.05, 0.0)

fn raised_hills(columns: Size, rows: Size) -> List<Point> {
  List.filled_by(columns * rows, i => {
    (u, v) = (2.0 * F64(i / rows) / F64(columns - 1), 2.0 * F64(i % rows) / F64(rows - 1))
    hills(u - 1.0, v - 1.0) + vec3(0.0, 0.0, 2.0)
  })
}

// Aligns two scans of the hills that are `offset` apart, and have so many placeholders each.
fn align_hills(placeholders: Size, start: Pose, overlap: F64) -> icp.Alignment {
  (target, misses) = (raised_hills(71, 71), List.filled(placeholders, Point.zero()))
  icp.align(target.map(point => point - offset) + misses, target + misses, start, overlap)
}

test "without placeholders, the ground is aligned with no warning" {
  found = align_hills(0, Pose {}, 0.9)
  expect is_close(found.pose.shift, offset, 0.001)
    and found.pile is none
    and found.warning() is none
}

test "placeholders that pin the pose are warned of" {
  found = align_hills(2000, Pose {}, 0.9)
  expect found.pairs.size == 6337 and found.pile == Pile { point: Point.zero(), size: 2000 }
  expect found.warning() is some(text) and text.contains("(0, 0, 0)") and text.contains("2000")
}

test "placeholders that were dropped aren't warned of" {
  found = align_hills(2000, Pose { shift: offset }, 0.7)
  expect found.pile is none and found.warning() is none
}

// Returns the size of the pile that's given for a grid and some placeholders, or 0 for none.
fn pile_size(columns: Size, rows: Size, placeholders: Size) -> Size {
  cloud = raised_hills(columns, rows) + List.filled(placeholders, Point.zero())
  found = icp.align(cloud, cloud, Pose {}, 1.0)
  expect (found.warning() is none) == (found.pile is none)
  found.pile?.size else 0
}

test pile_size {
  38, 50, 100 => 0
  38, 50, 101 => 101
  15, 20, 19  => 0
  15, 20, 20  => 20
}

test "-0 is the same coordinate as 0, but a tiny number isn't" {
  x = each(-0.0, 1e-320)
  cloud = raised_hills(15, 20) + List.filled(10, vec3(x, 0.0, 0.0)) + List.filled(10, Point.zero())
  expect (icp.align(cloud, cloud, Pose {}, 1.0).pile is none) == (x != 0.0)
}

test "a pile's point is given in full, in the source's coordinates, beside the other reasons" {
  source = List.filled(20, vec3(-0.0, 0.0001, 2.5))
  start = Pose { shift: vec3(1.0, 1.0, 1.0) }
  found = icp.align(source, raised_hills(15, 20), start, 1.0, no_rounds)
  expect found.warning() is some(text)
    and text.starts_with("the pose isn't certain: it can slide along")
    and text.ends_with(
      "; it was still moving after max_iterations rounds; 20 of the pairs have the same source point, (0, 0.0001, 2.5), which may be a placeholder"
    )
}

test "of equally large piles, the one that's first in the source is given, and not the closest" {
  (far, near) = (vec3(0.0, 0.0, 9.0), vec3(0.0, 0.0, 2.0))
  source = [far] + List.filled(30, near) + List.filled(29, far)
  expect icp.align(source, raised_hills(15, 20), Pose {}, 1.0, no_rounds).pile
    == Pile { point: far, size: 30 }
}

test "the pile is the one that's found by counting each point's pairs" (seed: u32) {
  var rng = random.new(seed)
  spots = List.filled_by(1 + rng.below(30), _ => lattice_point(edit rng))
  source = List.filled_by(10 + rng.below(500), _ => spots[rng.below(spots.size)])
  (start, overlap) = (random_pose(edit rng), 0.3 + 0.7 * rng.float())
  found = icp.align(source, raised_hills(5, 5), start, overlap, Options { max_iterations: 1 })

  var expected: Pile? = none
  for point in source {
    size = found.pairs.count(pair => source[pair.source] == point)
    if size >= 20 and size * 20 > found.pairs.size and size > (expected?.size else 0) {
      expected = Pile { point, size }
    }
  }

  expect found.pile == expected
}
