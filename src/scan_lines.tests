// Through `align`, a wide patch often finds a flat row by itself, and so hides a slip in the rule.
import vectors { vec3 }
import /tests/shapes { is_parallel, up }

// Returns a line of 41 points that are 0.01 apart. It runs along y, if it isn't turned about z.
fn line_at(center: Point, degrees: F64 = 0.0) -> List<Point> {
  direction = vec3(degrees.to_radians().sin(), degrees.to_radians().cos(), 0.0)
  List.filled_by(41, i => center + direction * (0.01 * F64(i - 20)))
}

fn at(x: F64, z: F64 = 0.0) -> Point { vec3(x, 0.0, z) }

// Returns the normal that the rule gives a point of the cloud, or none if it isn't on a row.
fn normal_at(cloud: [Point], point: Point) -> Point? {
  target = Surface(cloud)
  contact = Contact { point, partner: point, patch: Patch { shape: :spot, spread: 0.0 } }
  :sheet(normal) = (try scanned_sheet(contact, target, try sample_strokes(target))).shape else {
    panic("a row is a sheet")
  }

  normal
}

fn is_on_floor(cloud: [Point], point: Point) -> Bool {
  normal_at(cloud, point) is some(normal) and is_parallel(normal, up, 1e-6)
}

test "three lines side by side are a surface, and two aren't" {
  (pair, x) = (line_at(at(0.0)) + line_at(at(1.0)), each(0.0, 1.0))
  expect normal_at(pair, at(x)) is none
  expect is_on_floor(pair + line_at(at(2.0)), at(x))
}

test "lines are side by side if they're within 30 degrees of the next" {
  (degrees, x) = (each(29.0, 31.0), each(-1.0, 0.0, 1.0))
  fan = line_at(at(-1.0), -degrees) + line_at(at(0.0)) + line_at(at(1.0), degrees)
  expect is_on_floor(fan, at(x)) == (degrees < 30.0)
}

test "a row may bend by 50 degrees" {
  degrees = each(49.0, 51.0)
  third = at(degrees.to_radians().cos(), degrees.to_radians().sin())
  row = line_at(at(-1.0)) + line_at(at(0.0)) + line_at(third)
  expect (normal_at(row, each(at(-1.0), at(0.0), third)) is not none) == (degrees < 50.0)
}

test "three pieces of one line aren't a row" {
  dashes = [0.0, 1.0, 2.0].flat_map(y => line_at(vec3(0.0, y, 0.0)))
  expect normal_at(dashes, vec3(0.0, 1.0, 0.0)) is none
}

test "a point is on a row only if it's within a quarter of the row's width from a line" {
  // The lines are coarse, so that both points are within a stroke's length of the last.
  row = [0.0, 1.0, 2.0].flat_map(x => line_at(at(x)).map(point => point * vec3(1.0, 10.0, 1.0)))
  expect is_on_floor(row + [at(2.45)], at(2.45))
  expect normal_at(row + [at(2.55)], at(2.55)) is none
}

test "a point that's well above a line isn't on it" {
  row = [0.0, 1.0, 2.0].flat_map(x => line_at(at(x)))
  expect normal_at(row, at(1.0, 0.5)) is none
}

test "lines are found although they're only three points apart" {
  floor = List.filled_by(9, i => line_at(at(0.03 * F64(i)))).flat_map(line => line)
  expect is_on_floor(floor, at(0.12))
}

test "an even row is preferred to an uneven one that's nearer" {
  floor = [-1.0, 0.0, 1.0].flat_map(x => line_at(at(x)))
  expect is_on_floor(floor + line_at(at(0.0, 0.3)) + line_at(at(0.0, -0.9)), at(0.0))
}

test "a point far out in a gap has a nearest line, but isn't on it" {
  (target, x) = (Surface(line_at(at(0.0)) + line_at(at(2.0))), each(0.25, 0.3, 0.9))
  expect stroke_at_any_distance(target, at(x))?.center.x == 0.0

  // A stroke of 24 of these points has a length of 0.277.
  expect (stroke_within_length(target, at(x)) is not none) == (x < 0.277)
}

test "a corner has no stroke of its own, so it takes one from beside it" {
  target = Surface(line_at(vec3(0.0, 0.2, 0.0)) + line_at(at(0.21), 90.0))
  expect stroke_at(target, at(0.0)) is none
  expect stroke_within_length(target, at(0.0)) is not none
  expect stroke_at_any_distance(target, at(0.0, 1.0)) is not none
}

// This is what `max_neighbors` is for.
test "a pole isn't in a row with lines that are far along the wall behind it" {
  wall = List.filled_by(40, i => line_at(at(F64(i) - 19.5))).flat_map(line => line)
  pole = at(0.0, 5.0)
  cloud = wall + line_at(pole)
  expect normal_at(cloud, pole) is none

  // These three would make a row, if lines so far off were tried.
  target = Surface(cloud)
  strokes = [pole, at(9.5), at(19.5)].filter_map(point => stroke_at(target, point))
  expect strokes is [own, first, second] and row_of(own, first, second) is not none
}

// Returns the root mean square of the sines by which the patches lean from level.
fn tilt_of(patches: [Patch]) -> F64 {
  total = math.sum_of(patches, patch => patch.shape.normals()[0].cross(up).length_squared())
  (total / F64(patches.size)).sqrt()
}

// This is what `is_finer` is for. A floor whose normals lean would seem to hold its slides.
test "close, noisy lines keep their own patches, which are more level than their rows" {
  var rng = random.new(each(0..3))
  floor = List
    .filled_by(15, i => line_at(at(0.03 * F64(i))))
    .flat_map(line => line)
    .map(point => point + up * (0.002 * rng.normal()))
  target = Surface(floor)
  strokes = sample_strokes(target) else panic("no lines")
  on_rows = floor
    .map(point => Contact { point, partner: point, patch: target.patch_at(point) })
    .filter(contact => scanned_sheet(contact, target, strokes) is not none)

  of_rows = on_rows.filter_map(contact => scanned_sheet(contact, target, strokes))
  bridged = bridge(on_rows, target, strokes).map(contact => contact.patch)
  expect tilt_of(bridged) < 0.9 * tilt_of(of_rows)
}

test "a patch gives way to its row if it has more error, or faces another way" {
  var rng = random.new(1)
  floor = [-1.0, 0.0, 1.0].flat_map(x => line_at(at(x)))
  target = Surface(floor.map(point => point + up * (0.001 * rng.normal())))
  (degrees, tilt_error, is_kept) = each((28.0, 1e-6, true), (32.0, 1e-6, false), (0.0, 0.09, false))
  normal = at(degrees.to_radians().sin(), degrees.to_radians().cos())
  patch = Patch { shape: :sheet(normal), spread: 0.01, tilt_error }

  contact = Contact { point: at(0.0), partner: at(0.0), patch }
  expect (bridge([contact], target, sample_strokes(target))[0].patch == patch) == is_kept
}
