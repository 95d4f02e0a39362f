// Making a map from the nine entries of its matrix.
part of perspective

pub type MatrixError =
  | not_finite(row: Int, column: Int)  // These count from 0.
  | point_not_finite
  | no_inverse
  | point_on_horizon  // Neither sign of the matrix puts the visible point in front.

pub MatrixError is Shown {
  fn text(self) -> Text {
    match self {
      :not_finite(row, column) => "the entry at row {row}, column {column} is NaN or infinite"
      :point_not_finite => "the visible point is NaN or infinite"
      :no_inverse => "the matrix has no inverse, so it would flatten the plane"
      :point_on_horizon => "the visible point is on the matrix's horizon"
    }
  }
}

// Returns the map that a matrix describes, with its rows laid out as `matrix()` gives them and
// taken exactly. The front is where the bottom row times (x, y, 1) is positive. But other
// libraries lose that sign, so if a `visible` source point is given, the front is its side instead.
pub fn Homography.from_matrix(rows: [[F64; 3]; 3], visible: Point? = none) -> Homography
    fails MatrixError {
  for row, entries in rows {
    if entries.find_where(entry => not entry.is_finite()) is some(column) {
      fail :not_finite(row, column)
    }
  }

  if visible is some(at) and not at.is_finite() { fail :point_not_finite }
  matrix = Matrix.of_floats(rows)
  if matrix.determinant().is_zero() { fail :no_inverse }

  at = visible else return Homography.of(matrix)
  weight = matrix.w.dot(Vector.of_point(at) catch _ { panic("the point is finite") })
  if weight.is_zero() { fail :point_on_horizon }
  Homography.of(matrix.times_sign(weight))
}
