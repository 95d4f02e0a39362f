import arrays
import random
import ./helpers { random_corners, road, square }

test "the middle of a page is where its diagonals cross" {
  expect Homography.between(square, road).map_point(point(0.5, 0.5)) == point(0, 4.0 / 3.0)
}

test "each corner lands exactly on its match, at any scale" (seed: u32) {
  var rng = random.new(seed)
  for (from_scale, to_scale) in [(1.0, 1.0), (1e-300, 1e300), (1e300, 1e-300), (1e-310, 7.0)] {
    source = arrays.map(random_corners(edit rng), p => p * from_scale)
    target = arrays.map(random_corners(edit rng), p => p * to_scale)
    map = Homography.between(source, target)
    for index in 0..4 { expect map.map_point(source[index]) == target[index] }
  }
}

test "a small shape far from the origin loses nothing" {
  offset = point(500_000, 6_000_000)
  map = Homography.between(arrays.map(road, p => p / 1024 + offset), square)
  expect map.map_point(point(1, 3) / 1024 + offset) == point(1, 3)
}

test "the last float before the horizon has a position, and none after it does" {
  flatten = Homography.between(road, square)
  expect flatten.map_point(point(0, F64.nextafter(4, 0))) == point(0.5, 9007199254740991)
  expect flatten.map_point(point(0, each(4, F64.nextafter(4, 5), 1e308))) is none
}

test "the corners are in front even if the origin isn't" {
  shift = point(0, each(4, 10))
  flatten = Homography.between(arrays.map(road, p => p - shift), square)
  expect flatten.map_point(point(0, 0)) is none
}

test "a NaN, an infinity or an answer that's too large is refused" {
  flatten = Homography.between(road, square)
  expect flatten.map_point(point(each(F64.nan(), F64.infinity()), 0)) fails :not_finite
  expect flatten.map_point(point(1e308, 3.99)) fails :too_large
}
