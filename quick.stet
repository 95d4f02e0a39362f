// Maps a point in floats, without allocating. Each number is carried as the sum of two floats,
// which has about 106 bits, and a point for which that isn't enough is left to the exact code.
import big { Integer }
import ./exact { Vector, quotient }
import ./matrix { Matrix }
import ./shapes { Point, point }

// Entries are at most 1. So with coordinates below `largest` and sums above `smallest`, nothing
// overflows, and what underflows is too small to count.
const largest = 1e100
const smallest = 1e-100

// A sum is off by less than 2^-100 of its terms. If it's at least this share of them, about 2^-30,
// then its sign and its first 70 bits are right.
const least_share = 1e-9

data Wide { high: F64, low: F64 }
data Row { x: Wide, y: Wide, w: Wide }

pub type QuickMatrix { x: Row, y: Row, w: Row }

pub QuickMatrix is Equal

pub type QuickAnswer = position(Point) | beyond_horizon | unsure

pub fn QuickMatrix.of(matrix: Matrix) -> QuickMatrix {
  unit = Integer.from_int(1).shl(matrix.bit_length())
  QuickMatrix { x: Row.of(matrix.x, unit), y: Row.of(matrix.y, unit), w: Row.of(matrix.w, unit) }
}

fn Row.of(row: Vector, unit: Integer) -> Row {
  (Row { x: Wide.of(row.x, unit), y: Wide.of(row.y, unit), w: Wide.of(row.w, unit) }) catch _ {
    panic("no entry is larger than the unit")
  }
}

fn Wide.of(entry: Integer, unit: Integer) -> Wide {
  high = quotient(entry, unit)
  rounded = Vector.of_point(point(high, 0))
  Wide { high, low: quotient(entry.mul(rounded.w).sub(rounded.x.mul(unit)), unit.mul(rounded.w)) }
}

// Whether the horizon's row is positive at a point, or negative if `side` is -1, by a margin that
// rounding can't cross. Each term is rounded at most four times, counting its entry, so the sum is
// off by less than 1e-15 of the terms. What underflows is less than 1e-200.
pub spec fn QuickMatrix.is_clearly_on(self, side: F64, at: Point) -> Bool {
  (x, y, w) = (@w.x.high * at.x, @w.y.high * at.y, @w.w.high)
  at.x.abs() <= 1e100
    and at.y.abs() <= 1e100
    and (x + y + w) * side >= (x.abs() + y.abs() + w.abs()) * 1e-9 + 1e-100
}

pub inline fn QuickMatrix.map_point(self, at: Point) -> QuickAnswer {
  claim if not at.is_finite() { result is :unsure }
  claim if result is :position(_) { @is_clearly_on(1, at) }
  claim (result is :beyond_horizon) == @is_clearly_on(-1, at)

  if not (at.x.abs() <= largest and at.y.abs() <= largest) { return :unsure }
  w = @w.dot(at) else return :unsure
  if @w.estimate(at) < 0 { return :beyond_horizon }
  x = @x.dot(at) else return :unsure
  y = @y.dot(at) else return :unsure
  :position(point(x.divide(w), y.divide(w)))
}

// Returns none if the terms cancel so far that the sum can't be trusted.
inline fn Row.dot(self, at: Point) -> Wide? {
  (x, y) = (@x.times(at.x), @y.times(at.y))
  partial = two_sum(x.high, y.high)
  total = two_sum(partial.high, @w.high)
  terms = x.high.abs() + y.high.abs() + @w.high.abs()
  if not (@estimate(at).abs() >= terms * least_share + smallest) { return none }
  two_sum(total.high, (x.low + y.low) + (@w.low + partial.low) + total.low)
}

// Returns the sum in plain floats, which is enough to tell its sign wherever `dot` trusts it.
inline fn Row.estimate(self, at: Point) -> F64 { @x.high * at.x + @y.high * at.y + @w.high }

inline fn Wide.times(self, factor: F64) -> Wide {
  high = @high * factor
  Wide { high, low: @low.mul_add(factor, @high.mul_add(factor, -high)) }
}

// Estimates the quotient, and then corrects it by the remainder.
inline fn Wide.divide(self, divisor: Wide) -> F64 {
  reciprocal = 1 / divisor.high
  estimate = @high * reciprocal
  remainder = divisor.high.mul_add(-estimate, @high) + divisor.low.mul_add(-estimate, @low)
  remainder.mul_add(reciprocal, estimate)
}

// Knuth's sum, whose two parts add up to exactly a + b.
inline fn two_sum(a: F64, b: F64) -> Wide {
  high = a + b
  from_b = high - a
  Wide { high, low: (a - (high - from_b)) + (b - from_b) }
}
