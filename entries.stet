// Making a map from the nine entries of its matrix.
part of perspective

pub type MatrixError =
  | not_finite(row: Int, column: Int)  // These count from 0.
  | no_inverse

pub MatrixError is Shown {
  fn text(self) -> Text {
    match self {
      :not_finite(row, column) => "the entry at row {row}, column {column} is NaN or infinite"
      :no_inverse => "the matrix has no inverse, so it would flatten the plane"
    }
  }
}

// Returns the map that a matrix describes, with its rows laid out as `matrix()` gives them and
// taken exactly. The front is where the bottom row times (x, y, 1) is positive.
pub fn Homography.from_matrix(rows: [[F64; 3]; 3]) -> Homography fails MatrixError {
  for row, entries in rows {
    if entries.find_where(entry => not entry.is_finite()) is some(column) {
      fail :not_finite(row, column)
    }
  }

  Homography.invertible(Matrix.of_floats(rows)) else fail :no_inverse
}
