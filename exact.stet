// Projective geometry on integers of any size, so that nothing is rounded until an answer leaves.
// Every finite float is a fraction, and a Vector holds two of them over one denominator.
import big { Integer }
import ./algebra { Triple }
import ./rounding
import ./shapes { Line, NumberError, Point, ZeroDirection }

// A Vector stands for one of three things, and multiplying it by a positive number changes none:
// - the point (x / w, y / w), if its weight w is positive
// - the direction (x, y), if w is 0
// - the line on which `dot` with a point is 0, whose positive side is its inside
pub data Vector { x: Integer, y: Integer, w: Integer }

pub spec fn Vector.value(self) -> Triple { Triple { x: @x.value(), y: @y.value(), w: @w.value() } }

pub fn Vector.of_point(point: Point) -> Vector fails NumberError {
  claim fails == not point.is_finite()
  claim if succeeds { result.w.value() > 0 }

  if not point.is_finite() { fail :not_finite }
  (x, x_exponent) = split_float(point.x)
  (y, y_exponent) = split_float(point.y)
  lowest = min(min(x_exponent, y_exponent), 0)
  Vector {
    x: Integer.from_int(x).shl(x_exponent - lowest),
    y: Integer.from_int(y).shl(y_exponent - lowest),
    w: Integer.from_int(1).shl(-lowest),
  }
}

pub fn Vector.of_direction(direction: Point) -> Vector fails NumberError | ZeroDirection {
  if direction.x == 0 and direction.y == 0 { fail ZeroDirection {} }
  Vector { ..Vector.of_point(direction), w: Integer.from_int(0) }
}

// Returns the integer and the exponent for which a finite number is integer * 2^exponent.
pub fn split_float(number: F64) -> (Int, Int) {
  claim -1200 <= result.1 <= 1200

  (fraction, exponent) = number.frexp()
  (fraction.ldexp(53).to_int() else panic("the number is finite"), exponent - 53)
}

// Returns the nearest Point, or none if the weight isn't positive. In a map's output, that means
// on or beyond the horizon, where dividing would give a position that looks ordinary and is wrong.
pub fn Vector.to_point(self) -> Point? fails NumberError {
  claim (succeeds and result is none) == (@w.value() <= 0)

  if sign_of(@w) <= 0 { return none }
  Point { x: quotient(@x, @w), y: quotient(@y, @w) }
}

// Returns none for the line at infinity, which has no points.
pub fn Vector.to_line(self) -> Line? fails NumberError {
  nearest = Vector { x: @x.mul(@w).neg(), y: @y.mul(@w).neg(), w: @x.mul(@x).add(@y.mul(@y)) }
  Line { through: try nearest.to_point(), direction: @line_direction() }
}

// Returns the direction of length 1 that runs along a line, with its inside on the left.
pub fn Vector.line_direction(self) -> Point fails NumberError {
  unit = @largest_of_x_and_y()
  direction = Point { x: quotient(@y, unit), y: quotient(@x.neg(), unit) }
  direction / direction.length()
}

pub fn Vector.divided(self, divisor: Integer) -> [F64; 3] fails NumberError {
  [quotient(@x, divisor), quotient(@y, divisor), quotient(@w, divisor)]
}

// Returns the float that's nearest to a fraction.
pub fn quotient(numerator: Integer, denominator: Integer) -> F64 fails NumberError {
  require not denominator.is_zero()

  numerator.divide_to_float(denominator) else fail :too_large
}

// `Integer.sign` has no claim, and a proof that uses it has to search through the number's digits.
pub fn sign_of(number: Integer) -> Int {
  claim result == number.value().sign()

  if number.is_zero() { 0 } else if number.negative { -1 } else { 1 }
}

// Returns whichever of x and y is larger in size, without its sign.
pub fn Vector.largest_of_x_and_y(self) -> Integer {
  if @x.magnitude.compare(@y.magnitude) >= 0 { @x.abs() } else { @y.abs() }
}

// Returns the length of the longest part.
pub fn Vector.bit_length(self) -> Int {
  claim result >= 0 and rounding.row_is_within(@value(), big.power(2, result))
  claim result == 0 or not rounding.row_is_within(@value(), big.power(2, result - 1) - 1)

  (x, y, w) = (@x.magnitude.bit_length(), @y.magnitude.bit_length(), @w.magnitude.bit_length())
  longest = max(max(x, y), w)
  proof big.power_of_two_is_monotonic(x, longest)
  proof big.power_of_two_is_monotonic(y, longest)
  proof big.power_of_two_is_monotonic(w, longest)
  longest
}

pub fn Vector.scale(self, factor: Integer) -> Vector {
  claim result.value() == algebra.scale(@value(), factor.value())

  Vector { x: @x.mul(factor), y: @y.mul(factor), w: @w.mul(factor) }
}

pub fn Vector.negated(self) -> Vector {
  claim result.value() == algebra.scale(@value(), -1)

  Vector { x: @x.neg(), y: @y.neg(), w: @w.neg() }
}

pub fn Vector.add(self, other: Vector) -> Vector {
  claim result.value() == algebra.add(@value(), other.value())

  Vector { x: @x.add(other.x), y: @y.add(other.y), w: @w.add(other.w) }
}

pub fn Vector.dot(self, other: Vector) -> Integer {
  claim result.value() == algebra.dot(@value(), other.value())

  @x.mul(other.x).add(@y.mul(other.y)).add(@w.mul(other.w))
}

// For two points, this is the line through them, with its inside on the left if y points up.
pub fn Vector.cross(self, other: Vector) -> Vector {
  claim result.value() == algebra.cross(@value(), other.value())

  Vector {
    x: @y.mul(other.w).sub(@w.mul(other.y)),
    y: @w.mul(other.x).sub(@x.mul(other.w)),
    w: @x.mul(other.y).sub(@y.mul(other.x)),
  }
}

// Positive if a path through three points turns left, negative if it turns right, and else 0.
pub fn turn(a: Vector, b: Vector, c: Vector) -> Integer {
  claim result.value() == algebra.determinant(a.value(), b.value(), c.value())

  a.cross(b).dot(c)
}
