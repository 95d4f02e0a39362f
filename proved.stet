// The laws of the exact arithmetic that every map is built on. This file is only here for its
// proofs, and the package's users can't import it.
import ./algebra
import ./exact { Vector, turn }
import ./matrix { Matrix }

pub proof fn composing_takes_both_steps(first: Matrix, second: Matrix, at: Vector) {
  claim first.then(second).apply(at).value() == second.apply(first.apply(at)).value()

  algebra.product_applies_both(first.value(), second.value(), at.value())
}

// A positive multiple of a point is the same point, on the same side of the horizon.
pub proof fn the_inverse_goes_back(matrix: Matrix, at: Vector) {
  spec determinant = matrix.determinant().value()

  claim matrix.inverse().apply(matrix.apply(at)).value()
    == algebra.scale(at.value(), determinant.abs())

  algebra.adjugate_undoes(matrix.value(), at.value())
  algebra.scaling_commutes(
    algebra.adjugate(matrix.value()),
    algebra.sign(determinant),
    algebra.apply(matrix.value(), at.value()),
  )
}

pub proof fn straight_lines_stay_straight(matrix: Matrix, a: Vector, b: Vector, c: Vector) {
  claim if turn(a, b, c).value() == 0 {
    turn(matrix.apply(a), matrix.apply(b), matrix.apply(c)).value() == 0
  }

  algebra.determinants_multiply(matrix.value(), a.value(), b.value(), c.value())
}
