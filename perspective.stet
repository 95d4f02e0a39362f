// The perspective mapping between two quadrilaterals, which is also called a homography.
//
//     flatten = Homography.between(corners_in_photo, corners_of_page)
//     if flatten.map_point(point(410, 300)) is some(on_page) { … }
//
// A map's *horizon* is the line in its source plane that it sends to infinity. The side with the
// four corners is *in front*, and nothing on the horizon or beyond it has a position in the target.

pub module

part choice, every_set, fit, least_squares, lines, magnification, matrix_conversion, polygons

import big { Integer }
import ./algebra { is_invertible }
import ./consensus
import ./corners
import ./descent
import ./exact { Vector, quotient, sign_of }
import ./maps
import ./matrix { Matrix }
import ./minimum
import ./pairs as pair_lists
import ./problems { Problem, rounding_share }
import ./quads
import ./quick { QuickMatrix }
import ./rounding
import ./shapes
import ./spread
import ./trim

pub type Point = shapes.Point
pub type Segment = shapes.Segment
pub type Ray = shapes.Ray
pub type Line = shapes.Line
pub type NumberError = shapes.NumberError
pub type ZeroDirection = shapes.ZeroDirection
pub type Plane = corners.Plane
pub type Corner = corners.Corner
pub type CornerError = corners.CornerError
pub type Pair = pair_lists.Pair
pub type FitError = pair_lists.FitError

pub fn point(x: F64, y: F64) -> Point { shapes.point(x, y) }

// Rounding a long chain moves everything by about 2^-4096, and later steps can magnify that. So
// only this many bits of a rounded map are trusted to say what's on the horizon or on a window's
// edge.
const trusted_bits = 3072

pub type Homography { exact: Matrix, quick: QuickMatrix, is_rounded: Bool }
  claim is_invertible(@exact.value())
  claim identical(@quick, QuickMatrix.of(@exact))

pub Homography is Equal

// Returns the map that takes each corner of `source` to the same corner of `target`. The corners
// may be in any order, as long as it's the same for both.
pub fn Homography.between(source: [Point; 4], target: [Point; 4]) -> Homography fails CornerError {
  claim if not (corners.are_finite(source) and corners.are_finite(target)) { fails }
  claim if corners.vectors(source) returns a and corners.vectors(target) returns b {
    if quads.is_acceptable(quads.of(a), quads.of(b)) {
      succeeds
        and quads.takes(result.exact.value(), quads.of(a), quads.of(b))
        and not result.is_rounded
    } else {
      fails
    }
  }

  claim if fails CornerError(error) {
    corners.check(source, target) fails CornerError(same) and same == error
  }

  (from, to) = corners.check(source, target)
  matrix = Matrix.matching(from, to)
  proof quads.matching_keeps_turns(matrix.value(), quads.of(from), quads.of(to))
  map = Homography.of(matrix)
  proof maps.multiples_take_alike(matrix.value(), map.exact.value(), quads.of(from), quads.of(to))
  map
}

// Returns the map that leaves every point where it is.
pub fn Homography.identity() -> Homography {
  claim maps.is_multiple(algebra.diagonal(1), result.exact.value()) and not result.is_rounded

  Homography.of(Matrix.identity())
}

// Returns the map from the target back to the source. Every map has one.
pub fn Homography.inverse(self) -> Homography {
  claim maps.is_multiple(algebra.inverse(@exact.value()), result.exact.value())
  claim maps.undoes(result.exact.value(), @exact.value())
  claim @is_rounded or not result.is_rounded

  proof algebra.inverse_is_invertible(@exact.value())
  inverse = Homography.of(@exact.inverse(), @is_rounded)
  proof maps.inverse_undoes(inverse.exact.value(), @exact.value())
  inverse
}

// Returns the map that applies this one and then `next`. It has a horizon of its own, so it may
// give a position to a point that has none after the first step alone.
pub fn Homography.then(self, next: Homography) -> Homography {
  spec both = algebra.product(@exact.value(), next.exact.value())

  claim rounding.is_close(result.exact.value(), both, big.power(2, 4092))
  claim if rounding.is_within(both, big.power(2, 4096) - 1) {
    maps.is_multiple(both, result.exact.value())
      and maps.does_both(result.exact.value(), @exact.value(), next.exact.value())
      and (@is_rounded or next.is_rounded or not result.is_rounded)
  }

  product = @exact.then(next.exact)
  proof algebra.product_is_invertible(@exact.value(), next.exact.value())
  shortened = product.shortened()
  map = Homography.of(shortened, @is_rounded or next.is_rounded or shortened != product)
  proof maps.multiples_are_close(shortened.value(), map.exact.value(), both, big.power(2, 4092))
  proof maps.product_does_both(map.exact.value(), @exact.value(), next.exact.value())
  map
}

fn Homography.of(matrix: Matrix, was_rounded: Bool = false) -> Homography {
  proved require is_invertible(matrix.value())

  claim maps.is_multiple(matrix.value(), result.exact.value())
  claim was_rounded or not result.is_rounded

  reduced = matrix.reduced()
  proof maps.multiples_are_invertible(matrix.value(), reduced.value())

  // If the matrix is short again, the rounding has canceled out.
  is_rounded = was_rounded and reduced.bit_length() > trusted_bits
  Homography { exact: reduced, quick: QuickMatrix.of(reduced), is_rounded }
}

spec fn Homography.is_in_front(self, at: Vector) -> Bool {
  algebra.dot(@exact.w.value(), at.value()) > 0
}

// Returns the image of a point or a direction, whose weight is 0 on the horizon and negative beyond
// it. Rounding can leave a speck of weight there, which would fail as an answer that's too large.
fn Homography.image(self, at: Vector) -> Vector {
  spec exact_image = algebra.apply(@exact.value(), at.value())

  claim result.x.value() == exact_image.x and result.y.value() == exact_image.y
  claim result.w.value() == exact_image.w or (@is_rounded and result.w.value() == 0)

  image = @exact.apply(at)
  if not @is_rounded { return image }
  weight_bits = image.w.magnitude.bit_length()
  is_speck = @exact.w.bit_length() + at.bit_length() - weight_bits > trusted_bits
  is_past_floats = image.bit_length() - weight_bits > 1024
  if is_speck and is_past_floats { Vector { ..image, w: Integer.from_int(0) } } else { image }
}

// Returns the matrix's bottom row, with 0 for any entry that's only there because of rounding.
fn Homography.horizon_row(self) -> Vector {
  axes = Matrix.identity()
  Vector { x: @image(axes.x).w, y: @image(axes.y).w, w: @image(axes.w).w }
}

// Returns where a point lands, or none if it's on or beyond the horizon.
pub inline fn Homography.map_point(self, at: Point) -> Point? fails NumberError {
  claim if not at.is_finite() { fails :not_finite }
  claim if succeeds and Vector.of_point(at) returns source {
    if result is none {
      not @is_in_front(source) or @quick.is_clearly_on(-1, at) or @is_rounded
    } else {
      @is_in_front(source) or @quick.is_clearly_on(1, at)
    }
  }

  // The prover can't tie a float to the exact number that it was rounded from.
  tested claim if succeeds and result is some(position) {
    position.is_finite() and @exact.w.dot(Vector.of_point(at)).sign() > 0
  }

  match @quick.map_point(at) {
    :position(position) => position
    :beyond_horizon => none
    :unsure => @image(Vector.of_point(at)).to_point()
  }
}

// Like `map_point`, but also returns none if the point isn't finite or no float holds its image.
// Polygons and fits use this, since they carry on without such a point.
fn Homography.position(self, at: Point) -> Point? {
  @map_point(at) catch _ { none }
}
