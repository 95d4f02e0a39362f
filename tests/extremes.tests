// Gives every call numbers from the whole range of floats. A call may find its answer too large,
// but it mustn't panic, or return a NaN or an infinity.
import perspective { Homography, Line, NumberError, Pair, Point, Segment, Window, point }
import random
import ../helpers { four, noisy_pairs, random_rows }
import ./fit_helpers { expect_truthful }

const sizes = [0, 5e-324, 1e-300, 1e-100, 1e-9, 0.1, 1, 3, 1e16, 1e100, 1e300, F64.max_value()]

fn extreme_point(edit rng: random.Rng) -> Point {
  point(extreme_number(edit rng), extreme_number(edit rng))
}

fn extreme_number(edit rng: random.Rng) -> F64 {
  sizes[rng.below(sizes.size)] * (if rng.chance(0.5) { 1.0 } else { -1.0 })
}

fn unless_too_large<E>(check: fn() fails NumberError | E) fails NumberError | E {
  check() catch NumberError.too_large {}
}

fn expect_finite_answers(map: Homography, spot: Point, edit rng: random.Rng) {
  window = Window(point(-2, -1e-200), extreme_point(edit rng))
  polygon = four(_ => extreme_point(edit rng))
  expect map.map_polygon(polygon, window).pieces().all(piece => piece.all(at => at.is_finite()))
  expect map.map_polygon_within(polygon, window)
    .pieces()
    .all(piece => piece.all(at => window.has(at)))

  segment = Segment { from: polygon[0], to: polygon[1] }
  if map.map_segment_within(segment, window) is some(part) {
    expect window.has(part.from) and window.has(part.to)
  }

  unless_too_large(() => if map.map_segment(segment) is (:from_start(ray) | :from_end(ray)) {
    expect ray.from.is_finite() and ray.direction.length().is_near(1, 1e-15)
  })

  unless_too_large(() => {
    line = Line { through: polygon[0], direction: point(1, polygon[1].y) }
    if map.map_line(line) is (:whole(image) | :ends_at(image, _) | :starts_at(image, _)) {
      expect image.through.is_finite() and image.direction.length().is_near(1, 1e-15)
    }
  })

  unless_too_large(() => if map.magnification(spot) is some(zoom) {
    expect zoom.area.is_finite() and zoom.most.is_finite() and 0 <= zoom.least <= zoom.most
  })
}

test "extreme maps give finite answers for extreme shapes" {
  var rng = random.new(1), accepted = 0
  while accepted < 60 {
    (source, target) = (four(_ => extreme_point(edit rng)), four(_ => extreme_point(edit rng)))
    map = Homography.between(source, target) catch _ { continue }
    accepted += 1
    for index in 0..4 { expect map.map_point(source[index]) == target[index] }
    expect_finite_answers(map, source[0], edit rng)
  }
}

test "maps from extreme matrices give finite answers, and invert and compose" {
  var rng = random.new(4), accepted = 0, last = Homography.identity()
  while accepted < 60 {
    rows = random_rows(() => extreme_number(edit rng))
    map = Homography.from_matrix(rows) catch :no_inverse { continue }
    accepted += 1
    expect map.then(map.inverse()) == Homography.identity()
    for one in [map, map.inverse(), last.then(map)] {
      expect_finite_answers(one, extreme_point(edit rng), edit rng)
    }

    last = map
  }
}

// Their entries are so long that even two of these maps are rounded when they're composed.
test "two extreme maps, composed, still take each corner to its match" {
  var rng = random.new(2), accepted = 0
  while accepted < 20 {
    [a, b, c, _] = four(_ => four(_ => extreme_point(edit rng)))
    map = Homography.between(a, b).then(Homography.between(b, c)) catch _ { continue }
    accepted += 1
    for index in 0..4 { expect map.map_point(a[index]) == c[index] }
  }
}

test "a corner that's next to a rounded map's horizon isn't taken to be on it" {
  source = [point(1e300, 1e16), point(1e-9, 1), point(-1e-300, 1e-100), point(1e100, 0)]
  target = [point(-5e-324, 0), point(1e-300, 0), point(F64.max_value(), 1e-300), point(1, 1e100)]
  map = Homography.between(source, target).then(Homography.identity())
  for index in 0..4 { expect map.map_point(source[index]) == target[index] }
}

test "a fit to extreme pairs is finite and true of its map" {
  set_time_limit(300s)
  var rng = random.new(3), accepted = 0
  for _ in 0..200 {
    var pairs = noisy_pairs(edit rng, 4 + rng.below(11), 1)
    (from, to) = (extreme_point(edit rng), extreme_point(edit rng) / 1e4)
    for edit one in pairs {
      one = Pair { source: one.source.times(from), target: one.target.times(to) }
      if rng.chance(0.1) { one.source = extreme_point(edit rng) }
      if rng.chance(0.1) { one.target = extreme_point(edit rng) }
    }

    tolerance =
      [none, some(to.max_abs_component() * 3), some(extreme_number(edit rng).abs())][rng.below(3)]
    fit = Homography.fit(pairs, tolerance) catch _ { continue }
    accepted += 1
    expect_truthful(fit, pairs, tolerance)
    expect fit.map.inverse().inverse() == fit.map
  }

  expect accepted > 40
}
