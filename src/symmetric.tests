import math
import random

test "a known matrix has the known eigenvalues, smallest first" {
  [small, large] = Symmetric<2> { rows: [[2.0, 1.0], [1.0, 2.0]] }.eigens()
  expect small.value.is_near(1.0, 1e-14) and large.value.is_near(3.0, 1e-14)
  expect large.vector[0].is_near(large.vector[1], 1e-14)
}

test "eigenvectors are at right angles and are only scaled, at any rank and size" (seed: u32) {
  var rng = random.new(seed), matrix = Symmetric<4>.zero()
  size = [1e-100, 1.0, 1e100][rng.below(3)]
  for _ in 0..rng.below(6) {
    matrix.add_square([
      rng.normal() * size,
      rng.normal() * size,
      rng.normal() * size,
      rng.normal() * size,
    ])
  }

  eigens = matrix.eigens()
  for i, eigen in eigens {
    for j, other in eigens {
      expect math.dot(eigen.vector, other.vector).is_near(if i == j { 1.0 } else { 0.0 }, 1e-13)
      product = math.dot(matrix.rows[j], eigen.vector)
      expect (product - eigen.value * eigen.vector[j]).abs() <= 1e-12 * size * size
    }
  }
}

test "a positive definite system is solved, and a singular one is refused" {
  matrix = Symmetric<3> { rows: [[4.0, 2.0, 2.0], [2.0, 2.0, 1.0], [2.0, 1.0, 5.0]] }
  expect matrix.factored()?.solve([14.0, 9.0, 19.0]) == [1.0, 2.0, 3.0]
  expect Symmetric<2> { rows: [[0.1, 0.3], [0.3, 0.9]] }.factored() is none
}
