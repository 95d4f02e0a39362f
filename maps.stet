// What a matrix does as a map, and the proof that its positive multiples do the same. None of this
// is compiled.
import ./algebra { Rows, Triple, apply, is_invertible, scale, scale_rows }
import ./quads { Quad, lands_on }

pub spec data Factor { value: Int }

// Whether `a` is a positive multiple of `b`.
pub spec fn is_multiple(a: Rows, b: Rows) -> Bool {
  any factor: Factor { is_multiple_by(a, b, factor) }
}

pub spec fn is_multiple_by(a: Rows, b: Rows, factor: Factor) -> Bool {
  factor.value > 0 and a == scale_rows(b, factor.value)
}

pub proof fn scaling_is_a_multiple(a: Rows, b: Rows, factor: Factor) {
  require is_multiple_by(a, b, factor)

  claim is_multiple(a, b)
}

pub proof fn multiples_are_invertible(a: Rows, b: Rows) {
  require is_multiple(a, b)

  claim is_invertible(a) == is_invertible(b)

  prove every factor: Factor {
    if is_multiple_by(a, b, factor) { is_invertible(a) == is_invertible(b) }
  } by {
    algebra.scaling_keeps_turns(b.x, b.y, b.w, factor.value, factor.value, factor.value)
  }
}

pub proof fn multiples_land_alike(a: Rows, b: Rows, at: Triple, target: Triple) {
  require is_multiple(a, b)

  claim lands_on(apply(a, at), target) == lands_on(apply(b, at), target)

  prove every factor: Factor {
    if is_multiple_by(a, b, factor) {
      lands_on(apply(a, at), target) == lands_on(apply(b, at), target)
    }
  } by {
    algebra.scaling_commutes(b, factor.value, at)
    scaled_lands_alike(apply(b, at), target, factor.value)
  }
}

proof fn scaled_lands_alike(image: Triple, target: Triple, factor: Int) {
  require factor > 0

  claim lands_on(scale(image, factor), target) == lands_on(image, target)

  algebra.keeps_sign(factor, image.w)
  algebra.keeps_sign(factor, image.x * target.w - target.x * image.w)
  algebra.keeps_sign(factor, image.y * target.w - target.y * image.w)
}

pub proof fn multiples_take_alike(a: Rows, b: Rows, source: Quad, target: Quad) {
  require is_multiple(a, b), quads.takes(a, source, target)

  claim quads.takes(b, source, target)

  multiples_land_alike(a, b, source.a, target.a)
  multiples_land_alike(a, b, source.b, target.b)
  multiples_land_alike(a, b, source.c, target.c)
  multiples_land_alike(a, b, source.d, target.d)
}
