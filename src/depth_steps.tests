import vectors { vec3 }
import /tests/shapes { corner, grid, is_close, moved, plane, random_pose, scan }

test "the step of rounded depths is found, although they were turned and stored as F32s" {
  var rng = random.new(each(0..5))
  place = random_pose(edit rng)
  terraces = grid(100, (u, v) => vec3(u, v, (0.3 * u / 0.05).round() * 0.05))
  stored = moved(terraces, place).map(point => point.to_f32().to_f64())
  step = layers_of(Tree(stored))?.step_at(stored[0]) else panic("no step")
  expected = place.rotation.apply(vec3(0.0, 0.0, 0.05))
  expect is_close(step, expected, 1e-4) or is_close(step, -expected, 1e-4)
}

test "the step is that of the nearest layers, even beside the gap behind an object" {
  depths = List.filled_by(20, i => 0.01 * F64(i * i) + if i > 14 { 5.0 } else { 0.0 })
  cloud = depths.flat_map(depth => grid(10, (u, v) => vec3(0.01 * u, 0.01 * v, depth)))
  layers = layers_of(Tree(cloud)) else panic("no layers")
  i = each(3, 8, 14, 15)
  expect layers.step_at(vec3(0.0, 0.0, depths[i])).z.abs().is_near(0.02 * F64(i), 0.035)
}

test "stairs on a square grid have no steps, although their treads are flat and parallel" {
  stairs = List.filled_by(160 * 40, i => {
    (stair, rest) = (i % 160 / 20, i % 20)
    vec3(F64(10 * stair + min(rest, 10)), F64(i / 160), F64(10 * stair + max(rest - 10, 0))) * 0.02
  })

  expect layers_of(Tree(stairs)) is none
}

test "a floor, the two sides of a plate and a room have no steps" {
  var rng = random.new(1)
  floor = grid(40, plane)
  plate = floor + floor.map(point => point + vec3(0.0, 0.0, 0.3))
  cloud = each(floor, plate, scan(edit rng, 3000, 0.0, corner))
  expect layers_of(Tree(cloud)) is none
}
