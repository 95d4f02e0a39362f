import random
import ./helpers { moved, random_corners, random_point, road, road_map, slight_step, square }

test "the middle of a page is where its diagonals cross" {
  expect Homography.between(square, road).map_point(point(0.5, 0.5)) == point(0, 4.0 / 3.0)
}

test "each corner lands exactly on its match, at any scale" (seed: u32) {
  var rng = random.new(seed)
  for (from_scale, to_scale) in [(1.0, 1.0), (1e-300, 1e300), (1e300, 1e-300), (1e-310, 7.0)] {
    source = moved(random_corners(edit rng), p => p * from_scale)
    target = moved(random_corners(edit rng), p => p * to_scale)
    map = Homography.between(source, target)
    for index in 0..4 { expect map.map_point(source[index]) == target[index] }
  }
}

test "a small shape far from the origin loses nothing" {
  offset = point(500_000, 6_000_000)
  map = Homography.between(moved(road, p => p / 1024 + offset), square)
  expect map.map_point(point(1, 3) / 1024 + offset) == point(1, 3)
}

test "the last float before the horizon has a position, and none after it does" {
  flatten = road_map()
  expect flatten.map_point(point(0, F64.nextafter(4, 0))) == point(0.5, 9007199254740991)
  expect flatten.map_point(point(0, each(4, F64.nextafter(4, 5), 1e308))) is none
}

test "the corners are in front even if the origin isn't" {
  shift = point(0, each(4, 10))
  flatten = Homography.between(moved(road, p => p - shift), square)
  expect flatten.map_point(point(0, 0)) is none
}

test "a NaN, an infinity or an answer that's too large is refused" {
  flatten = road_map()
  expect flatten.map_point(point(each(F64.nan(), F64.infinity()), 0)) fails :not_finite
  expect flatten.map_point(point(1e308, 3.99)) fails :too_large
}

test "the inverse is the map between the same corners the other way" (seed: u32) {
  var rng = random.new(seed)
  (a, b) = (random_corners(edit rng), random_corners(edit rng))
  map = Homography.between(a, b)
  expect map.inverse() == Homography.between(b, a)
  expect map.then(map.inverse()) == Homography.identity()
}

test "A to B and then B to C is A to C" (seed: u32) {
  var rng = random.new(seed)
  (a, b, c) = (random_corners(edit rng), random_corners(edit rng), random_corners(edit rng))
  expect Homography.between(a, b).then(Homography.between(b, c)) == Homography.between(a, c)
}

test "a composed map applies its own step first" {
  shift = Homography.between(square, moved(square, p => p + point(1, 0)))
  double = Homography.between(square, moved(square, p => p * 2))
  expect shift.then(double).map_point(point(3, 5)) == point(8, 10)
  expect double.then(shift).map_point(point(3, 5)) == point(7, 10)
}

test "a composed map has its own horizon" {
  flatten = road_map()
  sky = point(0, 9)
  expect flatten.map_point(sky) is none
  expect flatten.then(flatten.inverse()).map_point(sky) == sky
}

test "if no point can take both steps, a composed map may have no horizon and nothing in front" {
  below = [point(0, -2), point(1, -2), point(1, -3), point(0, -3)]
  sky = [point(2, 8), point(-2, 8), point(-1, 6), point(1, 6)]
  both = road_map().then(Homography.between(below, sky))
  expect both.horizon() is none and both.matrix() == [[-0.5, 0, 0], [0, -1, 0], [0, 0, -1]]
  expect both.map_point(each(point(0, 0), point(0, 8), point(2, 8))) is none
}

test "a long chain stays short, and gives the exact chain's answers" {
  var rng = random.new(1), chain = Homography.identity(), unrounded = Matrix.identity()
  for _ in 0..60 {
    step = slight_step(edit rng)
    chain = chain.then(step)
    unrounded = unrounded.then(step.exact)
  }

  expect chain.exact.bit_length() < 4200 and unrounded.bit_length() > 8000
  for _ in 0..100 {
    at = random_point(edit rng, 100)
    expect chain.map_point(at) == unrounded.apply(Vector.of_point(at)).to_point()
  }
}

test "a chain that squeezes the plane far past any float can still be undone" {
  squeeze = Homography.between(square, moved(square, p => point(p.x, p.y * 1e-300)))
  var chain = road_map()
  for _ in 0..8 { chain = chain.then(squeeze) }
  for _ in 0..8 { chain = chain.then(squeeze.inverse()) }
  expect chain.map_point(point(1, 3)) == point(1, 3)
}

test "the messages say what's wrong with a number" {
  expect "{NumberError.not_finite}" == "a coordinate is NaN or infinite"
  expect "{NumberError.too_large}" == "the answer is too large for a 64-bit float"
  expect "{ZeroDirection {}}" == "a direction can't be (0, 0)"
}
