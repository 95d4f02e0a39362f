// Shapes that the tests share.
import arrays
import ./shapes { Point, point }

pub const square = [point(0, 0), point(1, 0), point(1, 1), point(0, 1)]

// A square with its third corner pushed in.
pub const dart = [point(0, 0), point(4, 0), point(1, 1), point(0, 4)]

pub fn reordered(corners: [Point; 4], order: [Int; 4]) -> [Point; 4] {
  arrays.map(order, index => corners[index])
}
