// Tests of the warning for a point that the source has many times, such as a placeholder.
import icp { Point, Pose }
import vectors { vec3 }
import ./shapes { hills, is_close }

const offset = vec3(0.1, 0.05, 0.0)

fn ground(columns: Size, rows: Size) -> List<Point> {
  List.filled_by(columns * rows, i => {
    (u, v) = (2.0 * F64(i / rows) / F64(columns - 1), 2.0 * F64(i % rows) / F64(rows - 1))
    hills(u - 1.0, v - 1.0) + vec3(0.0, 0.0, 2.0)
  })
}

// Aligns two scans of the ground that are `offset` apart, and have so many placeholders each.
fn align_ground(placeholders: Size, start: Pose, overlap: F64) -> icp.Alignment {
  (target, misses) = (ground(71, 71), List.filled(placeholders, Point.zero()))
  icp.align(target.map(point => point - offset) + misses, target + misses, start, overlap)
}

test "without placeholders, the ground is aligned with no warning" {
  found = align_ground(0, Pose {}, 0.9)
  expect is_close(found.pose.shift, offset, 0.001) and found.warning() is none
}

test "placeholders that pin the pose are warned of" {
  found = align_ground(2000, Pose {}, 0.9)
  expect found.pairs.size == 6337
  expect found.warning() is some(text) and text.contains("(0, 0, 0)") and text.contains("2000")
}

test "placeholders that were dropped aren't warned of" {
  expect align_ground(2000, Pose { shift: offset }, 0.7).warning() is none
}
