import vectors { vec3 }
import /tests/shapes { hills, random_point, scan }

test "a cloud that has each spot once is left alone" (seed: u32, is_line: Bool) {
  var rng = random.new(seed)
  cloud = scan(edit rng, 3000, 0.0, (u, v) => if is_line { vec3(u, 0.0, 0.0) } else { hills(u, v) })
  expect without_repeats(Tree(cloud)) is none
}

test "many groups become a point each, and a few are left as objects" {
  var rng = random.new(1)
  (groups, size) = (each(150, 250), each(2, 40))
  cloud = List.filled_by(groups * size, i => {
    vec3(F64(i % groups), 0.0, 0.0) + random_point(edit rng) * 0.01
  })

  spots = without_repeats(Tree(cloud))?.points.size
  expect if groups < 200 { spots is none } else { spots is some(count) and 250 <= count <= 275 }
}
