// Vectors and matrices of unbounded numbers, in which the exact code's claims are written. None of
// this is compiled.

pub spec data Triple { x: Int, y: Int, w: Int }
pub spec data Rows { x: Triple, y: Triple, w: Triple }

pub spec fn scale(a: Triple, factor: Int) -> Triple {
  Triple { x: a.x * factor, y: a.y * factor, w: a.w * factor }
}

pub spec fn add(a: Triple, b: Triple) -> Triple {
  Triple { x: a.x + b.x, y: a.y + b.y, w: a.w + b.w }
}

pub spec fn dot(a: Triple, b: Triple) -> Int { a.x * b.x + a.y * b.y + a.w * b.w }

pub spec fn cross(a: Triple, b: Triple) -> Triple {
  Triple { x: a.y * b.w - a.w * b.y, y: a.w * b.x - a.x * b.w, w: a.x * b.y - a.y * b.x }
}

pub spec fn determinant(a: Triple, b: Triple, c: Triple) -> Int { dot(cross(a, b), c) }

pub spec fn apply(m: Rows, a: Triple) -> Triple {
  Triple { x: dot(m.x, a), y: dot(m.y, a), w: dot(m.w, a) }
}

pub spec fn mix(m: Rows, a: Triple) -> Triple {
  add(add(scale(m.x, a.x), scale(m.y, a.y)), scale(m.w, a.w))
}

pub spec fn product(first: Rows, second: Rows) -> Rows {
  Rows { x: mix(first, second.x), y: mix(first, second.y), w: mix(first, second.w) }
}

pub spec fn transposed(m: Rows) -> Rows {
  Rows {
    x: Triple { x: m.x.x, y: m.y.x, w: m.w.x },
    y: Triple { x: m.x.y, y: m.y.y, w: m.w.y },
    w: Triple { x: m.x.w, y: m.y.w, w: m.w.w },
  }
}

pub spec fn scale_rows(m: Rows, factor: Int) -> Rows {
  Rows { x: scale(m.x, factor), y: scale(m.y, factor), w: scale(m.w, factor) }
}

pub spec fn cofactors(a: Triple, b: Triple, c: Triple) -> Rows {
  Rows { x: cross(b, c), y: cross(c, a), w: cross(a, b) }
}

pub spec fn adjugate(m: Rows) -> Rows { transposed(cofactors(m.x, m.y, m.w)) }

pub spec fn sign(n: Int) -> Int {
  if n < 0 { -1 } else { 1 }
}

// A positive multiple of the inverse.
pub spec fn inverse(m: Rows) -> Rows { scale_rows(adjugate(m), sign(determinant(m.x, m.y, m.w))) }

pub spec fn diagonal(n: Int) -> Rows {
  Rows {
    x: Triple { x: n, y: 0, w: 0 },
    y: Triple { x: 0, y: n, w: 0 },
    w: Triple { x: 0, y: 0, w: n },
  }
}

pub spec fn is_invertible(m: Rows) -> Bool { determinant(m.x, m.y, m.w) != 0 }

pub proof fn product_applies_both(first: Rows, second: Rows, a: Triple) {
  claim apply(product(first, second), a) == apply(second, apply(first, a))
}

pub proof fn determinants_multiply(m: Rows, a: Triple, b: Triple, c: Triple) {
  claim determinant(apply(m, a), apply(m, b), apply(m, c))
    == determinant(m.x, m.y, m.w) * determinant(a, b, c)
}

pub proof fn scaling_commutes(m: Rows, factor: Int, a: Triple) {
  claim apply(scale_rows(m, factor), a) == scale(apply(m, a), factor)
}

pub proof fn scaling_keeps_turns(a: Triple, b: Triple, c: Triple, i: Int, j: Int, k: Int) {
  require i > 0, j > 0, k > 0

  spec scaled = determinant(scale(a, i), scale(b, j), scale(c, k))
  claim (scaled > 0) == (determinant(a, b, c) > 0), (scaled < 0) == (determinant(a, b, c) < 0)
}

pub proof fn inverse_cancels(m: Rows) {
  claim product(m, inverse(m)) == diagonal(determinant(m.x, m.y, m.w).abs())

  spec size = determinant(m.x, m.y, m.w)
  prove product(m, adjugate(m)) == diagonal(size)
  products_scale(m, adjugate(m), sign(size))
}

pub proof fn inverse_is_invertible(m: Rows) {
  require is_invertible(m)

  claim is_invertible(inverse(m))

  inverse_cancels(m)
  diagonal_is_invertible(determinant(m.x, m.y, m.w).abs())
  product_is_invertible(m, inverse(m))
}

proof fn diagonal_is_invertible(n: Int) { claim n == 0 or is_invertible(diagonal(n)) }

pub proof fn products_scale(first: Rows, second: Rows, factor: Int) {
  claim product(scale_rows(first, factor), second) == scale_rows(product(first, second), factor)
  claim product(first, scale_rows(second, factor)) == scale_rows(product(first, second), factor)

  mixes_scale(first, second.x, factor)
  mixes_scale(first, second.y, factor)
  mixes_scale(first, second.w, factor)
}

proof fn mixes_scale(m: Rows, a: Triple, factor: Int) {
  claim mix(scale_rows(m, factor), a) == scale(mix(m, a), factor)
  claim mix(m, scale(a, factor)) == scale(mix(m, a), factor)
}

pub proof fn product_is_invertible(first: Rows, second: Rows) {
  claim is_invertible(product(first, second)) == (is_invertible(first) and is_invertible(second))

  transposing_keeps_determinant(first)
  determinants_multiply(transposed(first), second.x, second.y, second.w)
  is_zero_product(determinant(first.x, first.y, first.w), determinant(second.x, second.y, second.w))
}

proof fn transposing_keeps_determinant(m: Rows) {
  spec t = transposed(m)
  claim determinant(t.x, t.y, t.w) == determinant(m.x, m.y, m.w)
}

proof fn is_zero_product(a: Int, b: Int) { claim (a * b == 0) == (a == 0 or b == 0) }
