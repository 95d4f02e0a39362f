// Exact 3 by 3 matrices. Multiplying one by a positive number leaves its map as it was, but its
// sign matters, since that says which side of the horizon is in front.
import big { Integer, power }
import ./algebra { Rows }
import ./exact { Vector, sign_of, split_float, turn }
import ./maps
import ./quads
import ./rounding

// How many bits of precision a long chain of composed maps keeps. Floats run from 2^-1074 to
// 2^1024, so an error this small moves none of them by as much as the smallest.
const kept_bits = 4096

// Each row gives one part of the output, so `w` is also the horizon, as a line.
pub data Matrix { x: Vector, y: Vector, w: Vector }

pub spec fn Matrix.value(self) -> Rows { Rows { x: @x.value(), y: @y.value(), w: @w.value() } }

pub fn Matrix.identity() -> Matrix {
  claim result.value() == algebra.diagonal(1)

  (zero, one) = (Integer.from_int(0), Integer.from_int(1))
  Matrix {
    x: Vector { x: one, y: zero, w: zero },
    y: Vector { x: zero, y: one, w: zero },
    w: Vector { x: zero, y: zero, w: one },
  }
}

// Returns the same map in integers, with nothing rounded. The entries have to be finite.
pub fn Matrix.of_floats(rows: [[F64; 3]; 3]) -> Matrix {
  var lowest = 0
  for row in rows {
    for entry in row { lowest = min(lowest, split_float(entry).1) }
  }

  [x, y, w] = rows
  Matrix { x: exact_row(x, lowest), y: exact_row(y, lowest), w: exact_row(w, lowest) }
}

fn exact_row(row: [F64; 3], unit: Int) -> Vector {
  Vector { x: count_of(row[0], unit), y: count_of(row[1], unit), w: count_of(row[2], unit) }
}

// Returns how many times 2^unit goes into a number.
fn count_of(number: F64, unit: Int) -> Integer {
  (integer, exponent) = split_float(number)
  Integer.from_int(integer).shl(exponent - unit)
}

pub fn Matrix.apply(self, vector: Vector) -> Vector {
  claim result.value() == algebra.apply(@value(), vector.value())

  Vector { x: @x.dot(vector), y: @y.dot(vector), w: @w.dot(vector) }
}

// Nothing calls this. It's the proof that every map keeps three points of a line in a line.
pub proof fn straight_lines_stay_straight(matrix: Matrix, a: Vector, b: Vector, c: Vector) {
  claim if turn(a, b, c).value() == 0 {
    turn(matrix.apply(a), matrix.apply(b), matrix.apply(c)).value() == 0
  }

  algebra.determinants_multiply(matrix.value(), a.value(), b.value(), c.value())
}

// Returns the matrix that takes four points to four others, with all four in front.
pub fn Matrix.matching(source: [Vector; 4], target: [Vector; 4]) -> Matrix {
  proved require quads.can_match(quads.of(source), quads.of(target))

  claim quads.takes(result.value(), quads.of(source), quads.of(target))

  [a, b, c, d] = source
  [p, q, r, s] = target

  // The cofactors pick out one of a, b and c each, which is then sent to its match. The factors
  // leave that so, and make the three add up to s at d.
  (at_a, at_b, at_c) = (turn(b, c, d), turn(c, a, d), turn(a, b, d))
  images = Matrix {
    x: p.scale(turn(q, r, s).mul(at_b).mul(at_c)),
    y: q.scale(turn(r, p, s).mul(at_c).mul(at_a)),
    w: r.scale(turn(p, q, s).mul(at_a).mul(at_b)),
  }

  matrix = Matrix.cofactors(a, b, c).then(images.transposed())
  prove images.value()
    == quads.images(quads.of(target), quads.turns(quads.of(source)), quads.turns(quads.of(target)))
  proof quads.corners_land(quads.of(source), quads.of(target))
  matrix.times_sign(matrix.w.dot(d))
}

// Returns the matrix that applies this one and then `next`.
pub fn Matrix.then(self, next: Matrix) -> Matrix {
  claim result.value() == algebra.product(@value(), next.value())

  Matrix { x: @pull_back(next.x), y: @pull_back(next.y), w: @pull_back(next.w) }
}

// Returns the line in the source that's mapped to a line in the target.
pub fn Matrix.pull_back(self, line: Vector) -> Vector {
  claim result.value() == algebra.mix(@value(), line.value())

  @x.scale(line.x).add(@y.scale(line.y)).add(@w.scale(line.w))
}

// Returns a positive multiple of the inverse, so that what was in front is still in front.
pub fn Matrix.inverse(self) -> Matrix {
  claim result.value() == algebra.inverse(@value())

  Matrix.cofactors(@x, @y, @w).transposed().times_sign(@determinant())
}

pub fn Matrix.determinant(self) -> Integer { turn(@x, @y, @w) }

// Each row is the line through two of the three points, and so is 0 at those two.
fn Matrix.cofactors(a: Vector, b: Vector, c: Vector) -> Matrix {
  claim result.value() == algebra.cofactors(a.value(), b.value(), c.value())

  Matrix { x: b.cross(c), y: c.cross(a), w: a.cross(b) }
}

fn Matrix.transposed(self) -> Matrix {
  claim result.value() == algebra.transposed(@value())

  Matrix {
    x: Vector { x: @x.x, y: @y.x, w: @w.x },
    y: Vector { x: @x.y, y: @y.y, w: @w.y },
    w: Vector { x: @x.w, y: @y.w, w: @w.w },
  }
}

pub fn Matrix.times_sign(self, number: Integer) -> Matrix {
  claim result.value() == algebra.scale_rows(@value(), algebra.sign(number.value()))

  if sign_of(number) < 0 {
    Matrix { x: @x.negated(), y: @y.negated(), w: @w.negated() }
  } else {
    self
  }
}

// Divides out the entries' common factor, so that equal maps have equal matrices.
pub fn Matrix.reduced(self) -> Matrix {
  claim maps.is_multiple(@value(), result.value())

  var common = big.Nat.zero()
  for entry in @entries() { common = common.gcd(entry.magnitude) }
  divisor = common.to_integer()
  reduced = @map(entry => divide_exactly(entry, divisor))
  proof maps.scaling_is_a_multiple(@value(), reduced.value(), maps.Factor {
    value: divisor.value(),
  })

  reduced
}

// The library's gcd isn't proved, so this checks the remainder, which it gets for nothing.
fn divide_exactly(number: Integer, divisor: Integer) -> Integer {
  claim divisor.value() != 0 and result.value() * divisor.value() == number.value()

  division = number.div_rem_truncated(divisor) else panic("the matrix isn't all zeros")
  if not division.remainder.is_zero() { panic("the common factor divides every entry") }
  division.quotient
}

// Drops the low bits that no float could notice. Without this, each map in a chain would make the
// entries longer, and composing the next one slower. The error is measured against the inverse, and
// not the largest entry, so the matrix can't become singular however hard it squeezes the plane.
pub fn Matrix.shortened(self) -> Matrix {
  claim if algebra.is_invertible(@value()) {
    algebra.is_invertible(result.value())
      and rounding.is_close(result.value(), @value(), power(2, 4092))
  }

  claim if rounding.is_within(@value(), power(2, 4096) - 1) { result == self }

  proof rounding.exact_is_close(@value(), power(2, 4092))
  if @bit_length() <= kept_bits { return self }
  proof big.power_of_two_is_monotonic(kept_bits, @bit_length() - 1)
  (determinant, inverse) = (@determinant(), @inverse())
  spare = determinant.magnitude.bit_length() - inverse.bit_length() - kept_bits
  if spare <= 0 { return self }
  rounded = @map(entry => drop_bits(entry, spare))
  proof rounding.spare_bits_can_go(rounded.value(), @value(), spare, inverse.bit_length(), 4092)
  rounded
}

fn drop_bits(number: Integer, count: Size) -> Integer {
  claim (number.value() - result.value() * power(2, count)).abs() <= power(2, count)

  Integer.from_sign_and_magnitude(number.negative, number.magnitude.shr(count))
}

pub fn Matrix.bit_length(self) -> Int {
  claim result >= 0 and rounding.is_within(@value(), power(2, result))
  claim result == 0 or not rounding.is_within(@value(), power(2, result - 1) - 1)

  (x, y, w) = (@x.bit_length(), @y.bit_length(), @w.bit_length())
  longest = max(max(x, y), w)
  proof big.power_of_two_is_monotonic(x, longest)
  proof big.power_of_two_is_monotonic(y, longest)
  proof big.power_of_two_is_monotonic(w, longest)
  longest
}

fn Matrix.entries(self) -> [Integer; 9] { [@x.x, @x.y, @x.w, @y.x, @y.y, @y.w, @w.x, @w.y, @w.w] }

fn Matrix.map(self, change: fn(Integer) -> Integer) -> Matrix {
  Matrix {
    x: Vector { x: change(@x.x), y: change(@x.y), w: change(@x.w) },
    y: Vector { x: change(@y.x), y: change(@y.y), w: change(@y.w) },
    w: Vector { x: change(@w.x), y: change(@w.y), w: change(@w.w) },
  }
}
