// Shapes, maps and checks that the tests share.
import random
import ./pairs { Pair }
import ./perspective { Homography }
import ./shapes { Point, point }

pub const square = [point(0, 0), point(1, 0), point(1, 1), point(0, 1)]

// A square with its third corner pushed in.
pub const dart = [point(0, 0), point(4, 0), point(1, 1), point(0, 4)]

pub fn reordered(corners: [Point; 4], order: [Int; 4]) -> [Point; 4] {
  four(index => corners[order[index]])
}

pub fn moved(corners: [Point; 4], move: fn(Point) -> Point) -> [Point; 4] {
  four(index => move(corners[index]))
}

pub fn four<T: Plain>(make: fn(Int) -> T) -> [T; 4] { [make(0), make(1), make(2), make(3)] }

// A road that narrows into the distance. Flattening it to `square` divides by 1 - y / 4, so that
// map's horizon is y = 4, and it takes (x, y) to ((x + 4 - y) / (8 - 2y), y / (4 - y)).
pub const road = [point(-4, 0), point(4, 0), point(2, 2), point(-2, 2)]

pub fn road_map() -> Homography { Homography.between(road, square) }

// Returns a map that moves each of the square's corners a little.
pub fn slight_step(edit rng: random.Rng) -> Homography {
  Homography.between(square, moved(square, p => p + random_point(edit rng, 0.01)))
}

// Whether there's a position, and it's close to the expected one.
pub fn lands_near(image: Point?, expected: Point, within: F64 = 1e-9) -> Bool {
  image is some(at) and (at - expected).length() < within
}

// Returns four corners around a circle, in either direction, whose coordinates use all 53 bits.
pub fn random_corners(edit rng: random.Rng) -> [Point; 4] {
  center = random_point(edit rng, 2)
  (start, spin) = (rng.float() * 6, if rng.chance(0.5) { 1.5 } else { -1.5 })
  four(step => {
    angle = start + spin * (F64(step) + 0.8 * rng.float())
    center + point(angle.cos(), angle.sin())
  })
}

pub fn random_point(edit rng: random.Rng, reach: F64) -> Point {
  point(rng.float() * 2 - 1, rng.float() * 2 - 1) * reach
}

// A matrix as callers give it, by rows.
pub type Entries = [[F64; 3]; 3]

pub fn random_rows(draw: fn() -> F64) -> Entries {
  [[draw(), draw(), draw()], [draw(), draw(), draw()], [draw(), draw(), draw()]]
}

pub fn times(rows: Entries, factor: F64) -> Entries {
  var scaled = rows
  for edit row in scaled {
    for edit entry in row { entry *= factor }
  }

  scaled
}

// How many times an outline goes around a point, with one direction counting as negative.
pub fn winding(polygon: [Point], at: Point) -> Int {
  var total = 0
  for index, from in polygon {
    to = polygon[(index + 1) % polygon.size]
    side = (to - from).cross(at - from)
    if from.y <= at.y < to.y and side > 0 { total += 1 }
    if to.y <= at.y < from.y and side < 0 { total -= 1 }
  }

  total
}

pub fn pair(x: F64, y: F64, to_x: F64, to_y: F64) -> Pair {
  Pair { source: point(x, y), target: point(to_x, to_y) }
}

// These match exactly. The map takes (x, y) to (12x, 12y) / (1 + x), so its horizon is x = -1.
pub const grid: List<Pair> = [
  pair(0, 0, 0, 0),
  pair(0, 1, 0, 12),
  pair(0, 2, 0, 24),
  pair(1, 0, 6, 0),
  pair(1, 1, 6, 6),
  pair(1, 2, 6, 12),
  pair(3, 0, 9, 0),
  pair(3, 1, 9, 3),
  pair(3, 2, 9, 6),
]

// Marks on a football pitch, from metres to clicked pixels.
pub const pitch: List<Pair> = [
  pair(0, 0, 421, 299),
  pair(52.5, 0, 959, 301),
  pair(52.5, 68, 961, 900),
  pair(0, 68, 19, 901),
  pair(16.5, 13.84, 555, 378),
  pair(16.5, 54.16, 399, 714),
  pair(11, 34, 418, 520),
  pair(52.5, 34, 960, 518),
]

// Returns pairs from within 1 of the origin to pixels, each of which is off by up to `noise` both
// ways. A random map made them, and its horizon is outside that square.
pub fn noisy_pairs(edit rng: random.Rng, count: Size, noise: F64) -> List<Pair> {
  (tilt, angle) = (random_point(edit rng, 0.4), rng.float() * 7)
  List.filled_by(count, _ => {
    source = random_point(edit rng, 1)
    image = source.rotate(point(angle.cos(), angle.sin())) * 500 / (1 + tilt.dot(source))
    Pair { source, target: image + random_point(edit rng, noise) }
  })
}
