// Decides whether a list of points is spread out enough to pin down a map. It isn't if they're all
// in a line but for one spot at most, which is to say that no four of them could be corners.
import ./corners
import ./exact { Vector }
import ./shapes { Point }

// Returns the indexes of six points, not all different, among which are four with no three in a
// line. Returns none if the points, which have to be finite, are in a line but for one spot.
pub fn landmarks(points: [Point]) -> [Int; 6]? {
  // If there's such a line, it's a side of any triangle, and the spot is the opposite corner.
  (a, b, c) = try wide_triangle(points)
  [a, b, c, try stray(points, a, b, c), try stray(points, b, c, a), try stray(points, c, a, b)]
}

// Whether three points count as in a line depends on their size, so a triangle with a short side,
// or with only huge corners, would have too much in line with it. This one starts at the smallest
// point, and goes as far as it can from there.
fn wide_triangle(points: [Point]) -> (Int, Int, Int)? {
  a = try points.find_min_by(at => at.max_abs_component())
  offsets = points.map(at => at / 4 - points[a] / 4)  // A quarter can't overflow below.
  b = try points.find_max_by(at => (at - points[a]).max_abs_component())
  along = offsets[b] / max(offsets[b].max_abs_component(), F64.smallest_normal())
  widths = offsets.map(offset => along.cross(offset).abs())
  widest_first = widths.sorted_indexes((one, other) => one > other)
  c = try widest_first.first_where(index => not is_in_line(points[a], points[b], points[index]))
  (a, b, c)
}

// Finds a point that's neither on the line through two corners of a triangle nor at the third.
fn stray(points: [Point], from: Int, to: Int, opposite: Int) -> Int? {
  (a, b, spot) = (points[from], points[to], points[opposite])
  points.find_where(at => {
    not is_in_line(a, b, at) and not (is_in_line(a, spot, at) and is_in_line(b, spot, at))
  })
}

fn is_in_line(a: Point, b: Point, c: Point) -> Bool {
  corners.is_in_line(Vector.of_point(a), Vector.of_point(b), Vector.of_point(c)) catch _ {
    panic("every point is finite")
  }
}
