// The proof that dropping a matrix's low bits hardly changes its map, and leaves it invertible.
// None of this is compiled.
import big { power }
import ./algebra {
  Rows, Triple, determinant, diagonal, inverse, is_invertible, mix, product, scale, scale_rows,
}

// Whether applying `rounded` and then undoing `exact` is the identity, to one part in `precision`.
pub spec fn is_close(rounded: Rows, exact: Rows, precision: Int) -> Bool {
  is_nearly_identity(product(rounded, inverse(exact)), precision)
}

pub spec fn is_nearly_identity(m: Rows, precision: Int) -> Bool {
  m.w.w > 0 and is_within(scale_rows(minus(m, diagonal(m.w.w)), precision), m.w.w)
}

pub spec fn minus(a: Rows, b: Rows) -> Rows {
  Rows { x: subtract(a.x, b.x), y: subtract(a.y, b.y), w: subtract(a.w, b.w) }
}

pub spec fn subtract(a: Triple, b: Triple) -> Triple {
  Triple { x: a.x - b.x, y: a.y - b.y, w: a.w - b.w }
}

// No entry is larger in size than the limit.
pub spec fn is_within(m: Rows, limit: Int) -> Bool {
  row_is_within(m.x, limit) and row_is_within(m.y, limit) and row_is_within(m.w, limit)
}

pub spec fn row_is_within(a: Triple, limit: Int) -> Bool {
  -limit <= a.x <= limit and -limit <= a.y <= limit and -limit <= a.w <= limit
}

pub proof fn exact_is_close(m: Rows, precision: Int) {
  claim if is_invertible(m) { is_close(m, m, precision) }

  algebra.inverse_cancels(m)
}

pub proof fn spare_bits_can_go(
  rounded: Rows,
  exact: Rows,
  spare: Int,
  inverse_bits: Int,
  bits: Int,
) {
  require spare >= 0, inverse_bits >= 0, bits >= 3
  require is_within(minus(exact, scale_rows(rounded, power(2, spare))), power(2, spare))
  require is_within(inverse(exact), power(2, inverse_bits))
  require determinant(exact.x, exact.y, exact.w).abs() >= power(2, spare + inverse_bits + bits + 3)

  claim is_close(rounded, exact, power(2, bits)), is_invertible(rounded)

  big.exponents_add(2, spare, inverse_bits)
  big.exponents_add(2, spare + inverse_bits, bits)
  rounding_is_close(rounded, exact, power(2, spare), power(2, inverse_bits), power(2, bits))
  close_is_invertible(rounded, exact, power(2, bits))
}

// `rounded` counts in units, and is off by at most one. The inverse magnifies that error by at most
// 3 * `largest`, and the determinant dwarfs the result.
proof fn rounding_is_close(rounded: Rows, exact: Rows, unit: Int, largest: Int, precision: Int) {
  require unit > 0, largest > 0, precision >= 8
  require is_within(minus(exact, scale_rows(rounded, unit)), unit)
  require is_within(inverse(exact), largest)
  require determinant(exact.x, exact.y, exact.w).abs() >= 8 * precision * (unit * largest)

  claim is_close(rounded, exact, precision)

  spec size = determinant(exact.x, exact.y, exact.w).abs()
  spec error = minus(exact, scale_rows(rounded, unit))
  algebra.inverse_cancels(exact)
  algebra.products_scale(rounded, inverse(exact), unit)
  products_subtract(exact, scale_rows(rounded, unit), inverse(exact))
  product_is_bounded(error, inverse(exact), unit, largest)
  small_errors_are_close(product(error, inverse(exact)), size, unit * largest, precision)
  scaling_keeps_closeness(product(rounded, inverse(exact)), unit, precision)
}

proof fn products_subtract(a: Rows, b: Rows, next: Rows) {
  claim product(minus(a, b), next) == minus(product(a, next), product(b, next))

  // The same argument holds for each row.
  mixes_subtract(a, b, next.x)
  mixes_subtract(a, b, next.y)
  mixes_subtract(a, b, next.w)
}

proof fn mixes_subtract(a: Rows, b: Rows, row: Triple) {
  claim mix(minus(a, b), row) == subtract(mix(a, row), mix(b, row))
}

proof fn product_is_bounded(a: Rows, b: Rows, a_limit: Int, b_limit: Int) {
  require is_within(a, a_limit), is_within(b, b_limit)

  claim is_within(product(a, b), 3 * (a_limit * b_limit))

  // The same argument holds for each row.
  mix_is_bounded(a, b.x, a_limit, b_limit)
  mix_is_bounded(a, b.y, a_limit, b_limit)
  mix_is_bounded(a, b.w, a_limit, b_limit)
}

proof fn mix_is_bounded(a: Rows, b: Triple, a_limit: Int, b_limit: Int) {
  require is_within(a, a_limit), row_is_within(b, b_limit)

  claim row_is_within(mix(a, b), 3 * (a_limit * b_limit))

  // The same argument holds for each row.
  scale_is_bounded(a.x, b.x, a_limit, b_limit)
  scale_is_bounded(a.y, b.y, a_limit, b_limit)
  scale_is_bounded(a.w, b.w, a_limit, b_limit)
}

proof fn scale_is_bounded(a: Triple, b: Int, a_limit: Int, b_limit: Int) {
  require row_is_within(a, a_limit), -b_limit <= b <= b_limit

  claim row_is_within(scale(a, b), a_limit * b_limit)
}

proof fn times_is_bounded(a: Int, b: Int, a_limit: Int, b_limit: Int) {
  require -a_limit <= a <= a_limit, -b_limit <= b <= b_limit

  claim -(a_limit * b_limit) <= a * b <= a_limit * b_limit
}

proof fn small_errors_are_close(error: Rows, size: Int, limit: Int, precision: Int) {
  require limit > 0, precision >= 8, is_within(error, 3 * limit), size >= 8 * precision * limit

  claim is_nearly_identity(minus(diagonal(size), error), precision)

  spec m = minus(diagonal(size), error)
  spec off = minus(m, diagonal(m.w.w))
  scale_is_bounded(off.x, precision, 6 * limit, precision)
  scale_is_bounded(off.y, precision, 6 * limit, precision)
  scale_is_bounded(off.w, precision, 6 * limit, precision)
}

pub proof fn scaling_keeps_closeness(m: Rows, factor: Int, precision: Int) {
  require factor > 0, is_nearly_identity(scale_rows(m, factor), precision)

  claim is_nearly_identity(m, precision)

  spec size = m.w.w
  factor_cancels(m.x, diagonal(size).x, factor, precision, size)
  factor_cancels(m.y, diagonal(size).y, factor, precision, size)
  factor_cancels(m.w, diagonal(size).w, factor, precision, size)
}

proof fn factor_cancels(a: Triple, b: Triple, factor: Int, precision: Int, limit: Int) {
  require factor > 0
  require row_is_within(
    scale(subtract(scale(a, factor), scale(b, factor)), precision),
    limit * factor,
  )

  claim row_is_within(scale(subtract(a, b), precision), limit)

  // The same argument holds for each entry.
  one_factor_cancels(a.x, b.x, factor, precision, limit)
  one_factor_cancels(a.y, b.y, factor, precision, limit)
  one_factor_cancels(a.w, b.w, factor, precision, limit)
}

proof fn one_factor_cancels(a: Int, b: Int, factor: Int, precision: Int, limit: Int) {
  require factor > 0, -(limit * factor) <= (a * factor - b * factor) * precision <= limit * factor

  claim -limit <= (a - b) * precision <= limit
}

proof fn close_is_invertible(rounded: Rows, exact: Rows, precision: Int) {
  require precision >= 8, is_close(rounded, exact, precision)

  claim is_invertible(rounded)

  nearly_identity_is_invertible(product(rounded, inverse(exact)), precision)
  algebra.product_is_invertible(rounded, inverse(exact))
}

proof fn nearly_identity_is_invertible(m: Rows, precision: Int) {
  require precision >= 8, is_nearly_identity(m, precision)

  claim is_invertible(m)

  spec off = minus(m, diagonal(m.w.w))
  spec limit = m.w.w / 8

  // The same argument holds for each row.
  an_eighth_at_most(off.x, precision, m.w.w)
  an_eighth_at_most(off.y, precision, m.w.w)
  an_eighth_at_most(off.w, precision, m.w.w)
  diagonal_dominates(m, limit)
}

proof fn an_eighth_at_most(a: Triple, precision: Int, size: Int) {
  require precision >= 8, row_is_within(scale(a, precision), size)

  claim row_is_within(a, size / 8)
}

// The diagonal's product outweighs the determinant's other five terms.
proof fn diagonal_dominates(m: Rows, limit: Int) {
  require m.w.w > 0, limit == m.w.w / 8, is_within(minus(m, diagonal(m.w.w)), limit)

  claim is_invertible(m)

  spec size = m.w.w
  prove m.x.x * m.y.y >= (size - limit) * (size - limit)
  times_is_bounded(m.x.y, m.y.x, limit, limit)
  times_is_bounded(m.x.w, m.y.y, limit, size + limit)
  times_is_bounded(m.y.w, m.x.x, limit, size + limit)
  spec minors = algebra.cross(m.x, m.y)
  last_term_dominates(minors, m.w, size * size, limit)
}

proof fn last_term_dominates(a: Triple, b: Triple, size: Int, limit: Int) {
  require a.w * 2 > size, -size <= a.x <= size, -size <= a.y <= size
  require b.w > 0, b.w >= 8 * limit, -limit <= b.x <= limit, -limit <= b.y <= limit

  claim algebra.dot(a, b) > 0
}
