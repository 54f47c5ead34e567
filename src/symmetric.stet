// Small symmetric matrices: their eigenvectors by Jacobi's method, and solving by Cholesky's.
import vectors { Vec3, vec3 }

// Each sweep about doubles the correct digits, so the limit is only reached if there's a NaN.
const max_sweeps = 50

pub data Symmetric<n> { rows: [[F64; n]; n] }

// An eigenvalue, and its eigenvector, which has a length of 1.
pub data Eigen<n> { value: F64, vector: [F64; n] }

pub fn Symmetric.zero() -> Symmetric<n> { Symmetric { rows: [[0.0; n]; n] } }

// Adds the outer product of a vector with itself.
pub fn Symmetric.add_square(edit self, vector: [F64; n]) {
  for i in 0..n {
    for j in 0..n { @rows[i][j] += vector[i] * vector[j] }
  }
}

// Returns all n of them, smallest value first. The vectors are at right angles to each other.
pub fn Symmetric.eigens(self) -> [Eigen<n>; n] {
  var rows = @rows, eigens = [Eigen<n> { value: 0.0, vector: [0.0; n] }; n], largest = 0.0
  for i in 0..n {
    eigens[i].vector[i] = 1.0
    for entry in rows[i] { largest = max(largest, entry.abs()) }
  }

  negligible = largest * 1e-18
  for _ in 0..max_sweeps {
    var is_diagonal = true
    for q in 0..n {
      for p in 0..q {
        if rows[p][q].abs() <= negligible { continue }
        is_diagonal = false
        rotate_away(edit rows, edit eigens, p, q)
      }
    }

    if is_diagonal { break }
  }

  for i in 0..n { eigens[i].value = rows[i][i] }
  eigens.sort_by(eigen => eigen.value)
  eigens
}

// Rotates axes p and q by the angle that makes their shared entry 0.
fn rotate_away<n>(edit rows: [[F64; n]; n], edit eigens: [Eigen<n>; n], p: Size, q: Size) {
  require p < q < n

  cotangent_of_double = (rows[q][q] - rows[p][p]) / (2.0 * rows[p][q])
  root = (cotangent_of_double * cotangent_of_double + 1.0).sqrt()
  tangent = 1.0 / (cotangent_of_double + root.copysign(cotangent_of_double))
  cosine = 1.0 / (tangent * tangent + 1.0).sqrt()
  sine = tangent * cosine

  for k in 0..n {
    (rows[k][p], rows[k][q]) = rotated(rows[k][p], rows[k][q], cosine, sine)
  }

  for k in 0..n {
    (rows[p][k], rows[q][k]) = rotated(rows[p][k], rows[q][k], cosine, sine)
    (eigens[p].vector[k], eigens[q].vector[k]) =
      rotated(eigens[p].vector[k], eigens[q].vector[k], cosine, sine)
  }

  (rows[p][q], rows[q][p]) = (0.0, 0.0)
}

fn rotated(a: F64, b: F64, cosine: F64, sine: F64) -> (F64, F64) {
  (cosine * a - sine * b, sine * a + cosine * b)
}

// An eigenvalue and eigenvector in three dimensions.
pub data Axis { value: F64, direction: Vec3<F64> }

// Returns the matrix's principal axes, smallest value first.
pub fn axes_of(matrix: Symmetric<3>) -> [Axis; 3] {
  [least, middle, most] = matrix.eigens()
  [axis_of(least), axis_of(middle), axis_of(most)]
}

fn axis_of(eigen: Eigen<3>) -> Axis {
  [x, y, z] = eigen.vector
  Axis { value: eigen.value, direction: vec3(x, y, z) }
}

pub fn parts_of(vector: Vec3<F64>) -> [F64; 3] { [vector.x, vector.y, vector.z] }

// A matrix's Cholesky factor: the lower triangle L for which the matrix is LL'.
pub type Factored<n> { lower: [[F64; n]; n] }

// Returns none unless the matrix is positive definite by more than rounding error.
pub fn Symmetric.factored(self) -> Factored<n>? {
  var lower = [[0.0; n]; n]
  for i in 0..n {
    for j in 0..=i {
      var rest = @rows[i][j]
      for k in 0..j { rest -= lower[i][k] * lower[j][k] }
      if i == j and not rest > 1e-10 * @rows[i][i] { return none }
      lower[i][j] = if i == j { rest.sqrt() } else { rest / lower[j][j] }
    }
  }

  Factored { lower }
}

// Returns the vector that the matrix takes to `product`.
pub fn Factored.solve(self, product: [F64; n]) -> [F64; n] {
  var vector = product
  for i in 0..n {
    for k in 0..i { vector[i] -= @lower[i][k] * vector[k] }
    vector[i] /= @lower[i][i]
  }

  for i in reverse 0..n {
    for k in i + 1..n { vector[i] -= @lower[k][i] * vector[k] }
    vector[i] /= @lower[i][i]
  }

  vector
}
