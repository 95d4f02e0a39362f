// What a matrix does as a map, and the proof that its positive multiples do the same. None of this
// is compiled.
import ./algebra { Rows, Triple, apply, inverse, is_invertible, product, scale, scale_rows }
import ./quads { Quad, lands_on }
import ./rounding

pub spec data Factor { value: Int }

// Whether `a` is a positive multiple of `b`.
pub spec fn is_multiple(a: Rows, b: Rows) -> Bool {
  any factor: Factor { is_multiple_by(a, b, factor) }
}

pub spec fn is_multiple_by(a: Rows, b: Rows, factor: Factor) -> Bool {
  factor.value > 0 and a == scale_rows(b, factor.value)
}

// The point `from` is in front of the horizon, and is taken to the point `to`.
pub spec fn sends(m: Rows, from: Triple, to: Triple) -> Bool {
  from.w > 0 and to.w > 0 and lands_on(apply(m, from), to)
}

pub spec fn undoes(back: Rows, m: Rows) -> Bool {
  every a: Triple {
    every b: Triple {
      if sends(m, a, b) { sends(back, b, a) }
    }
  }
}

pub spec fn does_both(m: Rows, first: Rows, second: Rows) -> Bool {
  every a: Triple {
    every b: Triple {
      every c: Triple {
        if sends(first, a, b) and sends(second, b, c) { sends(m, a, c) }
      }
    }
  }
}

pub proof fn scaling_is_a_multiple(a: Rows, b: Rows, factor: Factor) {
  require is_multiple_by(a, b, factor)

  claim is_multiple(a, b)
}

pub proof fn multiples_are_invertible(a: Rows, b: Rows) {
  require is_multiple(a, b)

  claim is_invertible(a) == is_invertible(b)

  prove every factor: Factor {
    if is_multiple_by(a, b, factor) { is_invertible(a) == is_invertible(b) }
  } by {
    algebra.scaling_keeps_turns(b.x, b.y, b.w, factor.value, factor.value, factor.value)
  }
}

pub proof fn multiples_land_alike(a: Rows, b: Rows, at: Triple, target: Triple) {
  require is_multiple(a, b)

  claim lands_on(apply(a, at), target) == lands_on(apply(b, at), target)

  prove every factor: Factor {
    if is_multiple_by(a, b, factor) {
      lands_on(apply(a, at), target) == lands_on(apply(b, at), target)
    }
  } by {
    algebra.scaling_commutes(b, factor.value, at)
    scaled_lands_alike(apply(b, at), target, factor.value)
  }
}

proof fn scaled_lands_alike(image: Triple, target: Triple, factor: Int) {
  require factor > 0

  claim lands_on(scale(image, factor), target) == lands_on(image, target)
}

// A point that's off the horizon is in front, once the matrix is multiplied by its weight's sign.
pub proof fn facing_puts_in_front(m: Rows, facing: Rows, at: Triple) {
  spec weight = algebra.dot(m.w, at)
  spec signed = scale_rows(m, algebra.sign(weight))

  require weight != 0, is_multiple(signed, facing)

  claim algebra.dot(facing.w, at) > 0

  algebra.scaling_commutes(m, algebra.sign(weight), at)

  // The point lands on its own image, which takes a positive weight, and multiples agree on that.
  multiples_land_alike(signed, facing, at, apply(signed, at))
}

pub proof fn multiples_take_alike(a: Rows, b: Rows, source: Quad, target: Quad) {
  require is_multiple(a, b), quads.takes(a, source, target)

  claim quads.takes(b, source, target)

  // The same argument holds for each corner.
  multiples_land_alike(a, b, source.a, target.a)
  multiples_land_alike(a, b, source.b, target.b)
  multiples_land_alike(a, b, source.c, target.c)
  multiples_land_alike(a, b, source.d, target.d)
}

pub proof fn multiples_are_close(a: Rows, b: Rows, exact: Rows, precision: Int) {
  require is_multiple(a, b), rounding.is_close(a, exact, precision)

  claim rounding.is_close(b, exact, precision)

  prove every factor: Factor {
    if is_multiple_by(a, b, factor) { rounding.is_close(b, exact, precision) }
  } by {
    algebra.products_scale(b, inverse(exact), factor.value)
    rounding.scaling_keeps_closeness(product(b, inverse(exact)), factor.value, precision)
  }
}

// Two vectors for the same point have images that land in the same place.
proof fn same_points_land_alike(m: Rows, a: Triple, b: Triple, target: Triple) {
  require b.w > 0, lands_on(a, b)

  claim lands_on(apply(m, a), target) == lands_on(apply(m, b), target)

  applying_scales(m, a, b.w)
  applying_scales(m, b, a.w)
  scaled_lands_alike(apply(m, a), target, b.w)
  scaled_lands_alike(apply(m, b), target, a.w)
}

proof fn applying_scales(m: Rows, a: Triple, factor: Int) {
  claim apply(m, scale(a, factor)) == scale(apply(m, a), factor)
}

pub proof fn inverse_undoes(back: Rows, m: Rows) {
  require is_invertible(m), is_multiple(inverse(m), back)

  claim undoes(back, m)

  prove every a: Triple {
    every b: Triple {
      if sends(m, a, b) { sends(back, b, a) }
    }
  } by {
    inverse_sends_back(m, a, b)
    multiples_land_alike(inverse(m), back, b, a)
  }
}

proof fn inverse_sends_back(m: Rows, a: Triple, b: Triple) {
  require is_invertible(m), sends(m, a, b)

  claim sends(inverse(m), b, a)

  spec size = algebra.determinant(m.x, m.y, m.w).abs()
  algebra.inverse_cancels(m)
  algebra.product_applies_both(m, inverse(m), a)
  diagonal_leaves_points(size, a)
  same_points_land_alike(inverse(m), apply(m, a), b, a)
}

proof fn diagonal_leaves_points(size: Int, a: Triple) {
  require size > 0, a.w > 0

  claim lands_on(apply(algebra.diagonal(size), a), a)
}

pub proof fn product_does_both(m: Rows, first: Rows, second: Rows) {
  claim if is_multiple(product(first, second), m) { does_both(m, first, second) }

  if is_multiple(product(first, second), m) {
    prove every a: Triple {
      every b: Triple {
        every c: Triple {
          if sends(first, a, b) and sends(second, b, c) { sends(m, a, c) }
        }
      }
    } by {
      algebra.product_applies_both(first, second, a)
      same_points_land_alike(second, apply(first, a), b, c)
      multiples_land_alike(product(first, second), m, a, c)
    }
  }
}
