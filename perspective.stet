// The perspective mapping between two quadrilaterals, which is also called a homography.
//
//     flatten = Homography.between(corners_in_photo, corners_of_page)
//     if flatten.map_point(point(410, 300)) is some(on_page) { … }
//
// A map's *horizon* is the line in its source plane that it sends to infinity. The side with the
// four corners is *in front*, and nothing on the horizon or beyond it has a position in the target.

pub module

import ./corners
import ./exact { Vector }
import ./matrix { Matrix }
import ./shapes

pub type Point = shapes.Point
pub type NumberError = shapes.NumberError
pub type Plane = corners.Plane
pub type Corner = corners.Corner
pub type CornerError = corners.CornerError

pub fn point(x: F64, y: F64) -> Point { shapes.point(x, y) }

pub type Homography { exact: Matrix }

pub Homography is Equal

// Returns the map that takes each corner of `source` to the same corner of `target`. The corners
// may be in any order, as long as it's the same for both.
pub fn Homography.between(source: [Point; 4], target: [Point; 4]) -> Homography fails CornerError {
  (from, to) = corners.check(source, target)
  Homography.of(Matrix.matching(from, to))
}

fn Homography.of(matrix: Matrix) -> Homography { Homography { exact: matrix.reduced() } }

// Returns where a point lands, or none if it's on or beyond the horizon.
pub fn Homography.map_point(self, at: Point) -> Point? fails NumberError {
  @exact.apply(Vector.of_point(at)).to_point()
}
