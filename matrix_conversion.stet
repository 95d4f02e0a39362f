// Converting a map to the nine floats of its matrix, and back.
part of perspective

pub type MatrixError =
  | not_finite(row: Int, column: Int)  // These count from 0.
  | point_not_finite
  | no_inverse
  | point_on_horizon  // Neither sign of the matrix puts the visible point in front.

pub MatrixError is Shown {
  fn text(self) -> Text {
    match self {
      :not_finite(row, column) => "the entry at row {row}, column {column} is NaN or infinite"
      :point_not_finite => "the visible point is NaN or infinite"
      :no_inverse => "the matrix has no inverse, so it would flatten the plane"
      :point_on_horizon => "the visible point is on the matrix's horizon"
    }
  }
}

// Returns the map's matrix by rows, for a shader or another library. It multiplies the column
// (x, y, 1), and the product's last part is positive in front of the horizon. The bottom right
// entry is 1, or -1 if the origin is beyond the horizon, or 0 if it's on it. In that case, the
// larger of the bottom row's other entries is 1 or -1.
pub fn Homography.matrix(self) -> [[F64; 3]; 3] fails NumberError {
  horizon = @horizon_row()
  unit = if horizon.w.is_zero() { horizon.largest_of_x_and_y() } else { horizon.w.abs() }
  [@exact.x.divided(unit), @exact.y.divided(unit), horizon.divided(unit)]
}

// Returns the map that a matrix describes, with its rows laid out as `matrix()` gives them and
// taken exactly. The front is where the bottom row times (x, y, 1) is positive. But other
// libraries lose that sign, so if a `visible` source point is given, the front is its side instead.
pub fn Homography.from_matrix(rows: [[F64; 3]; 3], visible: Point? = none) -> Homography
    fails MatrixError {
  spec are_finite = every row in 0..3 {
    every column in 0..3 { rows[row][column].is_finite() }
  }

  claim (fails :not_finite(_, _)) == not are_finite
  claim if fails :not_finite(row, column) { is_first_bad_entry(rows, row, column) }
  claim (fails :point_not_finite) == (are_finite and visible is some(at) and not at.is_finite())

  claim if are_finite and visible is none {
    given = Matrix.of_floats(rows).value()
    if is_invertible(given) {
      succeeds and maps.is_multiple(given, result.exact.value())
    } else {
      fails :no_inverse
    }
  }

  claim if are_finite and visible is some(at) and Vector.of_point(at) returns spot {
    given = Matrix.of_floats(rows).value()
    weight = algebra.dot(given.w, spot.value())
    if not is_invertible(given) {
      fails :no_inverse
    } else if weight == 0 {
      fails :point_on_horizon
    } else {
      succeeds and maps.is_multiple(algebra.scale_rows(given, weight.sign()), result.exact.value())
    }
  }

  // The caller's own point is never hidden, and the map is never treated as rounded.
  claim if succeeds and visible is some(at) and Vector.of_point(at) returns spot {
    result.is_in_front(spot)
  }

  claim if succeeds { not result.is_rounded }

  for row, entries in rows {
    if entries.find_where(entry => not entry.is_finite()) is some(column) {
      fail :not_finite(row, column)
    }
  }

  if visible is some(at) and not at.is_finite() { fail :point_not_finite }
  matrix = Matrix.of_floats(rows)
  if matrix.determinant().is_zero() { fail :no_inverse }

  at = visible else return Homography.of(matrix)
  spot = Vector.of_point(at) catch _ { panic("the point is finite") }
  weight = matrix.w.dot(spot)
  if weight.is_zero() { fail :point_on_horizon }
  map = Homography.of(matrix.times_sign(weight))
  proof maps.facing_puts_in_front(matrix.value(), map.exact.value(), spot.value())
  map
}

spec fn is_first_bad_entry(rows: [[F64; 3]; 3], row: Int, column: Int) -> Bool {
  0 <= row < 3
    and 0 <= column < 3
    and not rows[row][column].is_finite()
    and (every above in 0..row {
      every across in 0..3 { rows[above][across].is_finite() }
    })
    and every left in 0..column { rows[row][left].is_finite() }
}
