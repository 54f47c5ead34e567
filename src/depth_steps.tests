import vectors { vec3 }
import /tests/shapes { corner, grid, is_close, moved, plane, random_pose, scan }

test "the step of rounded depths is found, although they were turned and stored as F32s" {
  var rng = random.new(each(0..5))
  place = random_pose(edit rng)
  terraces = grid(100, (u, v) => vec3(u, v, (0.3 * u / 0.05).round() * 0.05))
  stored = moved(terraces, place).map(point => point.to_f32().to_f64())
  step = depth_step(Tree(stored)) else panic("no step")
  expected = place.rotation.apply(vec3(0.0, 0.0, 0.05))
  expect is_close(step, expected, 1e-4) or is_close(step, -expected, 1e-4)
}

test "a floor, the two sides of a plate and a room have no steps" {
  var rng = random.new(1)
  floor = grid(40, plane)
  plate = floor + floor.map(point => point + vec3(0.0, 0.0, 0.3))
  cloud = each(floor, plate, scan(edit rng, 3000, 0.0, corner))
  expect depth_step(Tree(cloud)) is none
}
