// Rotations from the textbook, so that the tests don't rely on the package's own geometry.

import extra/space

pub type Matrix = [F64; 9]

// Returns the rotation that these motor angles give, in degrees.
pub fn rotation(order: space.EulerOrder, angles: [F64; 3]) -> Matrix {
  var matrix = about(0, 0.0)
  for at, letter in order.name.bytes {
    matrix = product(matrix, about(Int(letter - 'x'), angles[at]))
  }

  matrix
}

// Returns the angle between two rotations, in degrees.
pub fn degrees_apart(a: Matrix, b: Matrix) -> F64 {
  var squares = 0.0
  for i in 0..9 { squares += (a[i] - b[i]) * (a[i] - b[i]) }
  2.0 * min((squares / 8.0).sqrt(), 1.0).asin().to_degrees()
}

fn about(axis: Int, degrees: F64) -> Matrix {
  sin = degrees.to_radians().sin()
  cos = degrees.to_radians().cos()
  match axis {
    0 => [1.0, 0.0, 0.0, 0.0, cos, -sin, 0.0, sin, cos]
    1 => [cos, 0.0, sin, 0.0, 1.0, 0.0, -sin, 0.0, cos]
    else => [cos, -sin, 0.0, sin, cos, 0.0, 0.0, 0.0, 1.0]
  }
}

fn product(a: Matrix, b: Matrix) -> Matrix {
  var matrix = [0.0; 9]
  for row in 0..3 {
    for column in 0..3 {
      for k in 0..3 {
        matrix[3 * row + column] += a[3 * row + k] * b[3 * k + column]
      }
    }
  }

  matrix
}
