// The parts of a corridor that runs along x and is scanned in cross-sections.
import icp { Point }
import random
import vectors { vec3 }

// One of 1,040 places, 1 cm apart, around a corridor that's 2.4 wide and 2.8 high.
pub fn around_corridor(x: F64, centimeters: F64) -> Point {
  s = centimeters / 100.0
  if s < 2.4 {
    vec3(x, s - 1.2, 0.0)
  } else if s < 5.2 {
    vec3(x, 1.2, s - 2.4)
  } else if s < 7.6 {
    vec3(x, 6.4 - s, 2.8)
  } else {
    vec3(x, -1.2, 10.4 - s)
  }
}

// The points of a section are `spacing` centimeters apart.
pub fn sections(count: Size, gap: F64, first: F64 = 0.0, spacing: Size = 1) -> List<Point> {
  size = 1040 / spacing
  List.filled_by(count * size, i => {
    around_corridor(first + gap * F64(i / size), F64(i % size * spacing))
  })
}

// A profile scanner in the middle of the corridor errs along its rays.
pub fn with_range_noise(edit rng: random.Rng, point: Point, noise: F64) -> Point {
  ray = vec3(0.0, point.y, point.z - 1.4)
  point + ray * (noise * rng.normal() / ray.length())
}

// A grid that fills the corridor at x = -0.5. Its points are `spacing` centimeters apart.
pub fn end_wall(spacing: Size = 2) -> List<Point> {
  (columns, step) = (240 / spacing + 1, F64(spacing) / 100.0)
  List.filled_by(columns * (280 / spacing + 1), i => {
    vec3(-0.5, step * F64(i % columns) - 1.2, step * F64(i / columns))
  })
}

// Returns points about 2 cm apart, from one place to another.
pub fn line_between(from: Point, to: Point) -> List<Point> {
  size = ((to - from).length() / 0.02).to_int() else panic("a line's length is finite")
  List.filled_by(size, i => from.mix(to, F64(i) / F64(size)))
}
