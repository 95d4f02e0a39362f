// How much a map enlarges what's close to a point.
part of perspective

// A tiny circle of radius 1 becomes an ellipse, whose longest radius is `most` and whose shortest
// is `least`. Areas are multiplied by `area`, which is their product.
pub data Magnification { area: F64, most: F64, least: F64, is_mirrored: Bool }

// Returns none on or beyond the horizon.
pub fn Homography.magnification(self, at: Point) -> Magnification? fails NumberError {
  claim if succeeds and Vector.of_point(at) returns spot {
    if result is none { not @is_in_front(spot) or @is_rounded } else { @is_in_front(spot) }
  }

  source = Vector.of_point(at)
  image = @image(source)
  if sign_of(image.w) <= 0 { return none }

  most = largest_stretch(@gradient(@exact.x, source), @gradient(@exact.y, source))
  if not most.is_finite() { fail :too_large }

  // The area stays a fraction until `least` is worked out, since it may be too small for a float.
  determinant = @exact.determinant()
  (numerator, denominator) = (determinant.abs().mul(source.w.pow(3)), image.w.pow(3))
  divisor = Vector.of_point(point(most, 0))
  least = if most == 0 {
    0.0
  } else {
    quotient(numerator.mul(divisor.w), denominator.mul(divisor.x))
  }

  Magnification {
    area: quotient(numerator, denominator),
    most,
    least: min(least, most),  // When the two are equal, rounding could put them out of order.
    is_mirrored: determinant.negative,
  }
}

// Returns how fast the coordinate that a row gives changes with x and with y, by the quotient rule.
fn Homography.gradient(self, row: Vector, at: Vector) -> Point fails NumberError {
  weight = @exact.w.dot(at)
  slope = row.scale(weight).add(@exact.w.scale(row.dot(at).neg())).scale(at.w)
  point(quotient(slope.x, weight.mul(weight)), quotient(slope.y, weight.mul(weight)))
}

// Returns the larger singular value of a 2 by 2 matrix. It's the sum of a rotation and a
// reflection, each with a scale, and in one direction those line up.
fn largest_stretch(top: Point, bottom: Point) -> F64 {
  (a, b) = (top / 2, bottom / 2)
  (a.x + b.y).hypot(b.x - a.y) + (a.x - b.y).hypot(b.x + a.y)
}
