import perspective { Homography, Line, Point, Ray, Segment, ZeroDirection, point }
import random
import ../helpers { moved, random_corners, random_point, road, road_map, square }

fn is_on(line: Line, at: Point) -> Bool {
  line.direction.cross(at - line.through).abs() <= 1e-14 * (1 + at.length())
}

test "a segment in front maps end to end, and one beyond the horizon is hidden" {
  expect road_map().map_segment(Segment { from: road[2], to: road[0] })
    == :whole(Segment { from: square[2], to: square[0] })
  expect road_map().map_segment(Segment { from: point(0, 4), to: point(1, each(4, 9)) }) == :hidden
}

test "a segment with no length is whole in front, and hidden on the horizon" {
  expect road_map().map_segment(Segment { from: point(0, 2), to: point(0, 2) })
    == :whole(Segment { from: point(0.5, 1), to: point(0.5, 1) })
  expect road_map().map_segment(Segment { from: point(0, 4), to: point(0, 4) }) == :hidden
}

test "a segment that reaches the horizon runs off to infinity" {
  (near, far) = (point(0, 2), point(0, each(4, 9)))
  ray = Ray { from: point(0.5, 1), direction: point(0, 1) }
  expect road_map().map_segment(Segment { from: near, to: far }) == :from_start(ray)
  expect road_map().map_segment(Segment { from: far, to: near }) == :from_end(ray)
}

test "a ray runs through the images of what's in front of its segment" (seed: u32) {
  var rng = random.new(seed)
  map = Homography.between(random_corners(edit rng), random_corners(edit rng))
  horizon = map.horizon() else panic("random corners have perspective")
  front = point(-horizon.direction.y, horizon.direction.x)
  crossing = horizon.through + horizon.direction * (rng.float() * 10)
  step = front + horizon.direction * (rng.float() * 4 - 2)
  (near, far) = (crossing + step, crossing - step)
  :from_start(ray) = map.map_segment(Segment { from: near, to: far }) else panic("it crosses")
  expect map.map_segment(Segment { from: far, to: near }) == :from_end(ray)
  expect map.map_point(near) == ray.from
  expect map.map_point(crossing + step / 2) is some(further)
    and ((further - ray.from) / (further - ray.from).length() - ray.direction).length() < 1e-6
}

test "a line along the horizon is whole in front of it, and otherwise hidden" {
  expect road_map().map_line(Line { through: point(7, 2), direction: point(-3, 0) })
    == :whole(Line { through: point(0, 1), direction: point(-1, 0) })
  expect road_map().map_line(Line { through: point(7, each(4, 5)), direction: point(1, 0) })
    == :hidden
}

test "the sides of a road end at its vanishing point" {
  view = Homography.between(square, road)
  through = point(each(0, 1), each(0, -1, -50))  // These are in front, on the horizon and beyond.
  expect view.map_line(Line { through, direction: point(0, 1) }) is :ends_at(_, end)
    and end == point(0, 4)
  expect view.map_line(Line { through, direction: point(0, -1) }) is :starts_at(_, start)
    and start == point(0, 4)
  expect view.vanishing_point(point(0, each(1, -1e-300))) == point(0, 4)
  expect view.vanishing_point(point(1, 0)) is none
}

test "straight lines stay straight, and keep their direction" (seed: u32) {
  var rng = random.new(seed)
  map = Homography.between(random_corners(edit rng), random_corners(edit rng))
  (through, direction) = (point(F64(rng.below(9)), -2), point(F64(rng.below(9)) - 4, 3))
  (image, vanishing, onward) = match map.map_line(Line { through, direction }) {
    :ends_at(line, end) => (line, end, -1.0)
    :starts_at(line, start) => (line, start, 1.0)
    :whole(_) | :hidden => panic("a random horizon isn't parallel to the line")
  }

  expect map.vanishing_point(direction) == vanishing and is_on(image, vanishing)
  points =
    [-64.0, -4.0, -1.0, 0.0, 0.5, 2.0, 64.0].filter_map(t => map.map_point(through + direction * t))
  expect points.all(at => is_on(image, at) and image.direction.dot(at - vanishing) * onward > 0)
  expect points.map(at => image.direction.dot(at)).is_sorted()
}

test "a line stays accurate when its vanishing point is very far away" {
  nearly_flat = [point(0.1, 0.2), point(0.8, 0.3), point(0.7, 1.0), point(0, 0.9)]
  line = Line { through: square[0], direction: square[1] }
  (:ends_at(image, vanishing) | :starts_at(image, vanishing)) =
    Homography.between(square, nearly_flat).map_line(line) else panic("rounding left a horizon")
  expect vanishing.length() > 1e14 and is_on(image, nearly_flat[0]) and is_on(image, nearly_flat[1])
}

test "the horizon has the front on its left, and the inverse's has the vanishing points" (
  seed: u32,
) {
  var rng = random.new(seed)
  map = Homography.between(random_corners(edit rng), random_corners(edit rng))
  at = random_point(edit rng, 10)
  expect map.horizon() is some(line)
    and (line.direction.cross(at - line.through) > 0) == (map.map_point(at) is not none)
  expect map.inverse().horizon() is some(skyline)
    and map.vanishing_point(at) is some(vanishing)
    and is_on(skyline, vanishing)
}

test "only a map with perspective has a horizon" {
  expect road_map().horizon() == Line { through: point(0, 4), direction: point(-1, 0) }
  shear = Homography.between(square, moved(square, p => point(p.x + p.y, p.y * 3)))
  expect shear.horizon() is none and shear.vanishing_point(point(1, 2)) is none
}

test "a direction that's zero, or a number that isn't finite, is refused" {
  (zero, nan) = (point(0, 0), point(F64.nan(), 0))
  expect road_map().vanishing_point(zero) fails ZeroDirection {}
  expect road_map().map_line(Line { through: zero, direction: zero }) fails ZeroDirection {}
  expect road_map().vanishing_point(nan) fails :not_finite
  expect road_map().map_segment(Segment { from: point(0, 9), to: nan }) fails :not_finite
}
