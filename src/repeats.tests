import vectors { vec3 }
import /tests/shapes { grid, hills, plane, random_point, scan }

test "a cloud that has each spot once is left alone" (seed: u32, is_line: Bool) {
  var rng = random.new(seed)
  cloud = scan(edit rng, 3000, 0.0, (u, v) => if is_line { vec3(u, 0.0, 0.0) } else { hills(u, v) })
  expect without_repeats(Tree(cloud)) is none
}

test "many groups become a point each, and a few are left as objects" {
  var rng = random.new(1)
  (groups, size) = (each(150, 250), each(2, 40))
  cloud = List.filled_by(groups * size, i => {
    vec3(F64(i % groups), 0.0, 0.0) + random_point(edit rng) * 0.01
  })

  spots = without_repeats(Tree(cloud))?.points.size
  expect if groups < 200 { spots is none } else { spots is some(count) and 250 <= count <= 275 }
}

test "a patch that's mostly one spot is filled with other spots" {
  var rng = random.new(1)
  repeats = List.filled_by(each(15, 20), _ => random_point(edit rng) * 0.0001)
  spots = nearest_spots(Tree(grid(20, plane) + repeats), Point.zero())
  expect spots.size == patch_size and spots.count(spot => spot.length() < 0.05) == 1
}

test "an even line's patch is left alone, even at its end" {
  line = Tree(List.filled_by(100, i => vec3(F64(i), 0.0, 0.0)))
  point = line.points[each(0, 50)]
  expect nearest_spots(line, point) == line.nearest_points(point, patch_size)
}

test "a few crowded spots become a point each, but a finely scanned part is left alone" {
  var rng = random.new(1)
  floor = grid(20, plane)
  crowds = List.filled_by(300, i => floor[100 * (i % 3)] + random_point(edit rng) * 0.0001)
  expect without_repeats(Tree(floor + crowds))?.points.size == floor.size

  fine = grid(40, (u, v) => vec3(0.03 * u, 0.03 * v, 0.5))
  expect without_repeats(Tree(floor + fine)) is none
}
