// Compares maps that are made from matrices with the formula itself, over the whole range of
// floats. The model reads each float's bits, and shares no code with the package.
import big { Integer }
import perspective { Homography, Point, point }
import random
import ../helpers { Entries, random_rows, times }

// Every finite float is a whole number of 2^-1074.
fn units(number: F64) -> Integer {
  bits = number.abs().bits()
  (exponent, fraction) = (Int(bits >> 52), Int(bits % (1 << 52)))
  size = if exponent == 0 {
    Integer.from_int(fraction)
  } else {
    Integer.from_int(fraction + (1 << 52)).shl(exponent - 1)
  }

  if number < 0 { size.neg() } else { size }
}

// Returns ax + by + c for the row (a, b, c), in units of 2^-2148.
fn row_sum(row: [F64; 3], at: Point) -> Integer {
  [a, b, c] = row
  units(a).mul(units(at.x)).add(units(b).mul(units(at.y))).add(units(c).mul(units(1)))
}

// Whether a fraction, whose divisor is positive, is between the floats on either side of a number.
fn is_next_to(number: F64, dividend: Integer, divisor: Integer) -> Bool {
  [below, above] = [F64.nextafter(number, -F64.infinity()), F64.nextafter(number, F64.infinity())]
  exact = dividend.mul(units(1))
  units(below).mul(divisor).compare(exact) < 0 and exact.compare(units(above).mul(divisor)) < 0
}

fn expect_formula(map: Homography, rows: Entries, at: Point) {
  (x, y, w) = (row_sum(rows[0], at), row_sum(rows[1], at), row_sum(rows[2], at))
  image = map.map_point(at) catch error {
    limit = units(F64.max_value()).mul(w)
    expect error == :too_large and w.sign() > 0
    expect [x, y].any(sum => sum.abs().mul(units(1)).compare(limit) > 0)
    return
  }

  expect (image is none) == (w.sign() <= 0)
  if image is some(to) { expect is_next_to(to.x, x, w) and is_next_to(to.y, y, w) }
}

// Returns a number of either sign, which is 2^low at least, and less than 2^high.
fn random_number(edit rng: random.Rng, low: Int, high: Int) -> F64 {
  size = (1 + rng.float()).ldexp(low + rng.below(high - low))
  if rng.chance(0.5) { size } else { -size }
}

test "a point lands where the nine numbers say, to the nearest floats" (seed: u32) {
  var rng = random.new(seed)
  for (low, high) in [
    (-3, 3),
    (-60, 60),
    (-400, 400),
    (-1074, -1000),
    (1000, 1023),
    (-1074, 1023),
  ] {
    rows = random_rows(() => if rng.chance(0.1) { 0.0 } else { random_number(edit rng, low, high) })
    map = Homography.from_matrix(rows) catch :no_inverse { continue }
    for (least, most) in [(-3, 3), (low, high), (-1074, 1023)] {
      at = point(random_number(edit rng, least, most), random_number(edit rng, least, most))
      expect_formula(map, rows, at)

      // This is as close to the horizon as floats get.
      beside = point(at.x, -(rows[2][0] * at.x + rows[2][2]) / rows[2][1])
      if beside.is_finite() { expect_formula(map, rows, beside) }
    }
  }
}

test "small matrices are refused, and take their side, just as the formula says" {
  var rng = random.new(1), flat = 0, on_horizon = 0, accepted = 0
  for _ in 0..600 {
    rows = random_rows(() => F64(rng.between(-2, 2)))
    visible = point(F64(rng.between(-2, 2)), F64(rng.between(-2, 2)))
    [[a, b, c], [d, e, f], [g, h, i]] = rows
    weight = g * visible.x + h * visible.y + i
    if a * (e * i - f * h) - b * (d * i - f * g) + c * (d * h - e * g) == 0 {
      expect Homography.from_matrix(rows, visible) fails :no_inverse
      flat += 1
    } else if weight == 0 {
      expect Homography.from_matrix(rows, visible) fails :point_on_horizon
      on_horizon += 1
    } else {
      (map, facing) = (Homography.from_matrix(rows, visible), times(rows, weight))
      for at in [visible, point(0, 0), point(1, -2), point(-3, 1)] {
        expect_formula(map, facing, at)
      }

      accepted += 1
    }
  }

  expect flat > 30 and on_horizon > 30 and accepted > 30
}

// The entries and the factor have 26 bits each, and are in range, so no product is rounded.
test "any positive multiple that isn't rounded gives an equal map" (seed: u32) {
  var rng = random.new(seed)
  rows = random_rows(() => F64(rng.between(-1 << 26, 1 << 26)).ldexp(rng.between(-537, 485)))
  factor = F64(rng.between(1, 1 << 26)).ldexp(rng.between(-537, 485))
  expect Homography.from_matrix(times(rows, factor)) == Homography.from_matrix(rows)
}
