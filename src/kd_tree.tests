import random
import vectors { vec3 }
import /tests/shapes { lattice_point, random_point }

fn expect_nearest(tree: Tree, query: Point) {
  found = tree.nearest(query)
  expect found.squared_distance == (tree.points[found.index] - query).length_squared()
  expect tree.points.all(point => (point - query).length_squared() >= found.squared_distance)
}

test "it finds what looking at every point finds" (seed: u32, extra: u8) {
  var rng = random.new(seed)
  tree = Tree(List.filled_by(1 + Int(extra), _ => random_point(edit rng)))
  for _ in 0..10 { expect_nearest(tree, random_point(edit rng) * 2.0) }
}

test "it copes with repeated points and ties" (seed: u32, extra: u8) {
  var rng = random.new(seed)
  tree = Tree(List.filled_by(1 + Int(extra), _ => lattice_point(edit rng)))
  for _ in 0..10 {
    expect_nearest(tree, lattice_point(edit rng) - vec3(0.5, 0.0, 0.5))
  }
}

test "a tree that's built on several threads has every point" {
  var rng = random.new(1)
  tree = Tree(List.filled_by(2 * parallel_size + 1, _ => random_point(edit rng)))
  for index, point in tree.points { expect tree.nearest(point).index == index }
}

test "the several nearest points are the first of them all by distance" (seed: u32, extra: u8) {
  var rng = random.new(seed)
  tree = Tree(List.filled_by(1 + Int(extra), _ => random_point(edit rng)))
  (query, count) = (random_point(edit rng), 1 + rng.below(30))
  by_distance = tree.points.sorted_by(point => (point - query).length_squared())
  expect tree.nearest_points(query, count) == by_distance.first_items(count)
}

test "the nearest wanted point is what looking at every wanted point finds" (seed: u32, extra: u8) {
  var rng = random.new(seed)
  tree = Tree(List.filled_by(1 + Int(extra), _ => random_point(edit rng)))
  query = random_point(edit rng)
  wanted = List.filled_by(tree.points.size, index => index).filter(index => index % 7 == 6)
  expect tree.nearest_where(query, index => wanted.has(index))
    == wanted.min_by(index => (tree.points[index] - query).length_squared())
}
