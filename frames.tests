import random
import ./helpers { lands_near, random_point, square }

test "axes keep a small shape's differences exactly, at any size and distance" {
  (size, offset) = each((1.0, 0.0), (0.125, 5.4e6), (5e-324, 0.0), (1e308, -1e308), (-1e-300, 0.0))
  points = square.map(at => at * size + point(offset, offset))
  axes = Axes.around(points)
  expect points.all(at => axes.apply(at).max_abs_component() <= 2)
  expect (axes.apply(points[2]) - axes.apply(points[0])).over(axes.scale) == point(size, size)
}

test "squared axes scale both ways alike, from the same origin" {
  axes = Axes.around([point(3, 1000), point(1, 600)]).squared()
  expect axes.apply(point(3, 1000)) == point(2, 400) / 1024
}

test "a tilted frame is level, and its matrix gives its points" (seed: u32) {
  var rng = random.new(seed)
  points = List.filled_by(8, _ => random_point(edit rng, 1))
  frame = Frame.of(points)?.tilted(random_point(edit rng, 0.2)) else panic("they're in front")
  for index, at in points { expect lands_near(frame.rows.apply(at), frame.points[index]) }

  // Only level points have themselves as their trend.
  trend = frame.trend(index => frame.points[index])
  expect lands_near(trend.center, point(0, 0))
  expect lands_near(trend.per_x, point(1, 0)) and lands_near(trend.per_y, point(0, 1))
}

test "a trend recovers an affine map" {
  frame = Frame.of(square.list()) else panic("a square isn't a line")
  rows = frame.trend(i => point(2 * square[i].y + 1, square[i].x - square[i].y)).after(frame.rows)
  expect lands_near(rows.apply(point(5, 3)), point(7, 2))
}

test "there's no frame for a line, or with a point on the horizon" {
  expect Frame.of([point(0, 1), point(1, 1), point(2, 1)]) is none
  expect Frame.of(square.list())?.tilted(point(each(1, 2), 0)) is none
}
