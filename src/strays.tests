import vectors { vec3 }
import /tests/shapes { in_cube, scan }

fn floor(edit rng: random.Rng, size: Size, noise: F64) -> List<Point> {
  scan(edit rng, size, noise, (u, v) => vec3(u, v, 0.0))
}

test "a noisy face is found among strays, and has none of them" {
  var rng = random.new(each(0..20))
  strays = List.filled_by(8, _ => in_cube(edit rng) + vec3(0.0, 0.0, 1.3))
  face = face_among(floor(edit rng, 16, 0.015) + strays)
  expect face is some(points) and points.size >= 12 and points.all(point => point.z < 0.1)
}

test "scattered points have no face" {
  var rng = random.new(each(0..20))
  expect face_among(List.filled_by(patch_size, _ => in_cube(edit rng))) is none
}
