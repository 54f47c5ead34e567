import /tests/shapes { is_parallel, plane, scan, sphere, up }

fn normal_at(surface: Surface, point: Point) -> Point {
  :sheet(normal) = surface.patch_at(point).shape else panic("not a sheet")
  normal
}

test "a dome's normals are right even at its rim" {
  var rng = random.new(1)
  points = scan(edit rng, 500, 0.0, (u, v) => sphere(u, v.abs()))
  surface = Surface(points)
  for point in points { expect is_parallel(normal_at(surface, point), point, 0.04) }
}

test "noise as large as the spacing doesn't tilt a wall's normals" {
  var rng = random.new(2)
  points = scan(edit rng, 10_000, 0.02, plane)
  surface = Surface(points)
  tilt = math.sum_of(points[..200], point => normal_at(surface, point).cross(up).length_squared())
  expect (tilt / 200.0).sqrt() < 0.07
}

test "scan lines that are far apart still make a sheet" {
  var rng = random.new(3)
  points = scan(edit rng, 4000, 0.001, (u, v) => plane(u, (v * 4.0).round() / 4.0))
  surface = Surface(points)
  for point in points[..100] { expect is_parallel(normal_at(surface, point), up, 0.1) }
}

test "a wire is a curve, whose normals are at right angles to it" {
  var rng = random.new(4)
  surface = Surface(scan(edit rng, 500, 0.001, (u, _) => up * u))
  normals = surface.patch_at(Point.zero()).shape.normals()
  expect normals.size == 2 and is_parallel(normals[0].cross(normals[1]), up, 0.05)
}

test "a few points are landmarks, unless they lie in a plane" {
  flat = [vec3(0.0, 0.0, 0.0), vec3(1.0, 0.0, 0.0), vec3(0.0, 1.0, 0.0)]
  expect is_parallel(normal_at(Surface(flat), flat[0]), up, 1e-12)
  expect Surface([flat[0], flat[1], flat[2], up]).patch_at(up).shape is :spot
  expect Surface(List.filled(100, up)).patch_at(up).shape is :spot
}
