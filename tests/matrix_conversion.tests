// A map's matrix, and maps that are made from one.
import perspective { Homography, Line, MatrixError, Point, Segment, Window, point }
import random
import ../helpers { Entries, lands_near, moved, random_corners, road, road_map, square, times }

// This takes (x, y) to (12x, 12y) / (1 + x), so its horizon is x = -1.
const tilt: Entries = [[12, 0, 0], [0, 12, 0], [1, 0, 1]]

test "the matrix is scaled by its last entry, and keeps its sign" {
  expect Homography.identity().matrix() == [[1, 0, 0], [0, 1, 0], [0, 0, 1]]
  expect road_map().matrix() == [[0.125, -0.125, 0.5], [0, 0.25, 0], [0, -0.25, 1]]
  expect Homography.between(moved(road, p => p - point(0, 4)), square).matrix()[2] == [0, -1, 0]
  expect Homography.between(moved(road, p => p - point(0, 6)), square).matrix()[2] == [0, -0.5, -1]
}

test "if the origin is on the horizon, the larger of the bottom row's other entries is 1 or -1" {
  // Each of these turns and scales the source, and so its horizon, which runs through the origin.
  (x_axis, bottom) = each(
    (point(0, 1), [1.0, 0.0, 0.0]),
    (point(1, 2), [1.0, -0.5, 0.0]),
    (point(1, -2), [-1.0, -0.5, 0.0]),
    (point(-2, 1), [0.5, 1.0, 0.0]),
  )

  turned = moved(road, p => x_axis * p.x + point(-x_axis.y, x_axis.x) * (p.y - 4))
  expect Homography.between(turned, square).matrix()[2] == bottom
}

test "the matrix takes points where the map does" (seed: u32) {
  var rng = random.new(seed)
  (source, target) = (random_corners(edit rng), random_corners(edit rng))
  rows = Homography.between(source, target).matrix()
  for index, corner in source {
    [x, y, w] = rows.map(row => row[0] * corner.x + row[1] * corner.y + row[2])
      else panic("there are three rows")
    expect w > 0 and (point(x, y) / w - target[index]).length() < 1e-9
  }
}

test "a matrix gives the same map as corners that it matches, and comes back out" {
  map = Homography.from_matrix(tilt)
  expect map.map_point(point(2, 1)) == point(8, 4) and map.map_point(point(-2, 0)) is none
  expect map.matrix() == tilt

  source = [point(0, 0), point(1, 0), point(1, 2), point(0, 2)]
  target = [point(0, 0), point(6, 0), point(6, 12), point(0, 24)]
  expect map == Homography.between(source, target)
}

test "a positive multiple of a matrix gives an equal map" {
  factor = each(0.25, 7, F64.ldexp(1, 1000), F64.ldexp(1, -1070))
  expect Homography.from_matrix(times(tilt, factor)) == Homography.from_matrix(tilt)
}

test "a negated matrix has the other side in front" {
  map = Homography.from_matrix(times(tilt, -1))
  expect map.map_point(point(2, 1)) is none and map.map_point(point(-2, 0)) == point(24, 0)
}

test "a visible point is in front, whatever the matrix's sign" {
  rows = times(tilt, each(1, -1))
  expect Homography.from_matrix(rows, point(2, 1)) == Homography.from_matrix(tilt)
  expect Homography.from_matrix(rows, point(-2, 0)) == Homography.from_matrix(times(tilt, -1))
}

test "another library's matrix needs a visible point if the origin is beyond the horizon" {
  rows: Entries = [[-2.1, -1.05, 945], [0, -5.94, 1782], [0, -0.01, 1]]
  map = Homography.from_matrix(rows, visible: point(400, 400))
  expect lands_near(map.map_point(point(400, 400)), point(105, 198))
  expect lands_near(map.map_point(point(600, 500)), point(210, 297))
  expect map.map_point(point(400, 50)) is none
  expect Homography.from_matrix(rows).map_point(point(400, 400)) is none
}

test "a visible point's side is found exactly" {
  // In floats, the first weight would round to 0, the second underflow, and the third be a NaN.
  (bottom, at) = each(
    ([0.0, -0.01, 1.0], point(0, 100)),
    ([0.0, -1e-300, 0.0], point(0, 1e-300)),
    ([1e300, -2e300, 1.0], point(1e300, 1e300)),
  )

  rows: Entries = [[1, 0, 0], [0, 0, 1], bottom]
  expect Homography.from_matrix(rows, at) == Homography.from_matrix(times(rows, -1))
}

test "a map far from the origin survives being saved and loaded" {
  field = [
    point(500_000, 5_400_000),
    point(500_052.5, 5_400_000),
    point(500_052.5, 5_400_068),
    point(500_000, 5_400_068),
  ]

  pixels = [point(421, 299), point(959, 301), point(961, 900), point(19, 901)]
  loaded = Homography.from_matrix(Homography.between(field, pixels).matrix())
  for index, corner in field {
    expect lands_near(loaded.map_point(corner), pixels[index], 1e-6)
  }
}

test "a loaded map is close to the saved one, and has the same side in front" (seed: u32) {
  var rng = random.new(seed)
  (source, target) = (random_corners(edit rng), random_corners(edit rng))
  loaded = Homography.from_matrix(Homography.between(source, target).matrix())
  for index, corner in source { expect lands_near(loaded.map_point(corner), target[index]) }
}

test "a map whose entries no float holds still maps points, but can't be saved" {
  map = Homography.between(moved(square, p => p * 1e-300), moved(square, p => p * 1e300))
  expect map.map_point(point(1e-300, 1e-300)) == point(1e300, 1e300)
  expect map.matrix() fails :too_large

  rows = map.inverse().matrix()
  expect rows == [[0, 0, 0], [0, 0, 0], [0, 0, 1]]
  expect Homography.from_matrix(rows) fails :no_inverse
}

test "entries may differ in size by any amount" {
  map = Homography.from_matrix([[1e300, 0, 0], [0, 1e-300, 0], [0, 0, 1]])
  expect lands_near(map.map_point(point(1e-300, 1e300)), point(1, 1))
}

test "a matrix that swaps the axes is mirrored, and has no horizon" {
  map = Homography.from_matrix([[0, 1, 0], [1, 0, 0], [0, 0, 1]])
  expect map.map_point(point(3, 4)) == point(4, 3) and map.horizon() is none
  expect map.magnification(point(3, 4)) is some(zoom) and zoom.is_mirrored
}

test "a matrix with nothing in front hides everything" {
  map = Homography.from_matrix([[1, 0, 0], [0, 1, 0], [0, 0, -1]])
  (from, to, window) = (point(0, 0), point(1, 2), Window(point(-9, -9), point(9, 9)))
  expect map.map_point(from) is none and map.inverse().map_point(from) is none
  expect map.map_segment_within(Segment { from, to }, window) is none
  expect map.map_line(Line { through: from, direction: to }) is :hidden
  expect map.map_polygon(square, window) is :hidden
  expect map.horizon() is none and Homography.from_matrix(map.matrix()) == map
}

test "the first entry that isn't finite is named, going row by row" {
  expect Homography.from_matrix([
    [12, 0, 0],
    [0, 12, F64.infinity()],
    [F64.nan(), 0, 1],
  ]) fails :not_finite(1, 2)

  var rows = tilt
  (first, bad) = (each(0..9), each(F64.nan(), F64.infinity(), -F64.infinity()))
  for index in first..9 { rows[index / 3][index % 3] = bad }
  expect Homography.from_matrix(rows) fails :not_finite(row, column)
    and (row, column) == (first / 3, first % 3)
}

test "a point that isn't finite is named after any such entry, and before any other fault" {
  bad = each(point(F64.nan(), 0), point(0, -F64.infinity()))
  expect Homography.from_matrix(
    [[12, 0, 0], [0, 12, F64.infinity()], [F64.nan(), 0, 1]],
    bad,
  ) fails :not_finite(1, 2)
  expect Homography.from_matrix(times(tilt, each(1, 0)), bad) fails :point_not_finite
}

test "a visible point on the horizon is refused" {
  expect Homography.from_matrix(times(tilt, each(1, -1)), point(-1, 5)) fails :point_on_horizon
}

test "a matrix with no inverse is refused" {
  rows: Entries = each(
    [[0, 0, 0], [0, 0, 0], [0, 0, 0]],
    [[1, 0, 0], [0, 1, 0], [0, 0, 0]],
    [[1, 0, 0], [0, 0, 0], [0, 0, 1]],
    [[1, 2, 3], [4, 5, 6], [7, 8, 9]],
    [[1e300, 0.1, 5e-324], [0, 1, 0], [1e300, 0.1, 5e-324]],
  )

  expect Homography.from_matrix(rows, each(none, some(point(2, 1)))) fails :no_inverse
}

test "a matrix that's one rounding step from having no inverse is taken as given" {
  map = Homography.from_matrix([[1, 1, 0], [1, F64.nextafter(1, 2), 0], [0, 0, 1]])
  expect map.map_point(point(-1, 1)) == point(0, F64.epsilon())
  expect map.inverse().map_point(point(0, F64.epsilon())) == point(-1, 1)
}

test "the messages say what's wrong with a matrix" {
  expect "{MatrixError.not_finite(1, 2)}" == "the entry at row 1, column 2 is NaN or infinite"
  expect "{MatrixError.no_inverse}" == "the matrix has no inverse, so it would flatten the plane"
  expect "{MatrixError.point_not_finite}" == "the visible point is NaN or infinite"
  expect "{MatrixError.point_on_horizon}" == "the visible point is on the matrix's horizon"
}
