import perspective { EmptyWindow, Homography, NumberError, Point, Segment, Window, point }
import random
import ../helpers { moved, random_corners, random_point, road, road_map, square, winding }

fn window() -> Window { Window(point(-1, -1), point(2, 3)) }

test "a polygon in front keeps every vertex in order, even a repeated one or one out of view" {
  expect road_map().map_polygon([road[2], road[2], point(0, 2), road[3], point(99, 3)], window())
    == :whole([square[2], square[2], point(0.5, 1), square[3], point(50, 3)])
  expect road_map().map_polygon([], window()) == :whole([])
}

test "a polygon of one or two vertices is whole if it's all in front, and otherwise hidden" {
  (near, sky) = (point(0, 2), point(0, 9))
  expect road_map().map_polygon([near], window()) == :whole([point(0.5, 1)])
  expect road_map().map_polygon([near, road[1]], window()) == :whole([point(0.5, 1), point(1, 0)])
  expect road_map().map_polygon([near, sky], window()) == :hidden
  expect road_map().map_polygon([sky], window()) == :hidden
}

test "a road that reaches the horizon is trimmed to the window" {
  to_horizon = [road[0], road[1], point(0, 4)]
  past_horizon = [road[0], road[1], point(-4, 8), point(4, 8)]
  expect road_map().map_polygon(each(copy to_horizon[..], copy past_horizon[..]), window())
    == :trimmed([[point(0, 3), point(0, 0), point(1, 0), point(1, 3)]])
}

test "a polygon that covers everything becomes the window" {
  size = each(1e4, 1e308)
  everything = moved(square, p => (p - 0.5) * size)
  view = Window(point(-1, 0), point(2, 3))
  expect road_map().map_polygon(everything, view) is :trimmed([corners])
    and corners.size == 4
    and [point(-1, 0), point(2, 0), point(2, 3), point(-1, 3)].all(corner => corners.has(corner))
}

test "a polygon beyond the horizon, or that crosses it out of view, is hidden" {
  expect road_map().map_polygon([point(0, 4), point(9, 9), point(-9, 9)], window()) == :hidden
  expect road_map().map_polygon([point(90, 0), point(99, 0), point(99, 9)], window()) == :hidden
}

test "two legs that join beyond the horizon are two pieces" {
  legs = [point(-4, 0), point(-2, 0), point(0, 5), point(2, 0), point(4, 0), point(0, 6)]
  expect road_map().map_polygon(legs, window()).pieces().size == 2
}

test "a hole that touches the outline on the window's edge isn't made a piece of its own" {
  hole = [point(0, 0), point(3, 2), point(1, 3)]
  var outline = hole[..] + [point(0, 0), point(-4, 6), point(6, 6), point(6, -2)]
  if each(false, true) { outline.reverse() }
  view = Window(point(-9, 0), point(9, 9))
  pieces = Homography.identity().map_polygon_within(outline, view).pieces()
  expect pieces.map(piece => winding(piece, point(1.5, 2))) == [0]
}

test "a polygon that goes further than a float can is trimmed" {
  expect road_map().map_polygon([road[0], road[1], point(1e308, 3.99)], window()) is :trimmed(_)
}

test "vertices that are repeated, or that rounding merges, are given once" {
  to_horizon = [road[0], road[0], road[1], point(4, 1e-323), point(0, 4)]
  expect Homography.between(road, moved(square, p => p + point(0, 1)))
      .map_polygon(to_horizon, window())
    == :trimmed([[point(0, 3), point(0, 1), point(1, 1), point(1, 3)]])
}

test "a trimmed piece doesn't end with the vertex that it starts with" {
  // Only the spike's base is repeated, since it leaves the window and returns along the same line.
  spiked = [point(0, 0), point(1, 0), point(0.5, 3), point(0.5, 9), point(0.5, 3)]
  expect Homography.identity().map_polygon_within(spiked, window())
    == :trimmed([[point(0.5, 3), point(0, 0), point(1, 0)]])
}

test "a piece that rounding collapses to an edge is dropped" {
  sliver = [point(0, 0), point(1e-30, 0), point(0, 9)]
  shift = Homography.between(square, moved(square, p => p + point(1, 0)))
  expect shift.map_polygon_within(sliver, window()) == :hidden
}

test "a vertex that isn't finite is refused, even after one beyond the horizon" {
  polygon = [point(0, each(0, 9)), road[0], point(F64.nan(), 0)]
  expect road_map().map_polygon(polygon, window()) fails :not_finite
}

test "a window takes its corners in either order, and needs an area" {
  either = Window(point(2, -1), point(-1, 3))
  expect either.low == point(-1, -1) and either.high == point(2, 3)
  expect Window(point(0, 0), each(point(0, 1), point(1, 0))) fails EmptyWindow {}
  expect Window(point(0, 0), point(F64.infinity(), 1)) fails NumberError.not_finite
  expect Window(point(1, F64.nan()), point(0, 0)) fails NumberError.not_finite
  expect "{EmptyWindow {}}" == "a window needs a width and a height"
}

test "within a window, a polygon that touches its edges is whole, and one that leaves is trimmed" {
  expect road_map().map_polygon_within(road, Window(square[0], square[2]))
    == :whole(copy square[..])
  expect road_map().map_polygon_within(road, Window(point(0, 0), point(1, 0.5)))
    == :trimmed([[point(0, 0.5), point(0, 0), point(1, 0), point(1, 0.5)]])
  expect road_map().map_polygon_within(road, Window(point(1, 0), point(2, 1))) == :hidden
}

test "within a window, a segment is cut at either end, and keeps its direction" {
  (behind, near, sky) = (point(0, -12), point(0, 2), point(0, 9))
  view = Window(point(0, 0), point(1, 3))
  expect road_map().map_segment_within(Segment { from: road[0], to: near }, view)
    == Segment { from: point(0, 0), to: point(0.5, 1) }
  expect road_map().map_segment_within(Segment { from: near, to: sky }, view)
    == Segment { from: point(0.5, 1), to: point(0.5, 3) }
  expect road_map().map_segment_within(Segment { from: sky, to: behind }, view)
    == Segment { from: point(0.5, 3), to: point(0.5, 0) }
  expect road_map().map_segment_within(Segment { from: road[0], to: point(0, 4) }, view)
    == Segment { from: point(0, 0), to: point(0, 3) }
  expect road_map().map_segment_within(Segment { from: point(0, 4), to: sky }, view) is none
}

test "where a shape only touches the window's corner, a segment is a spot and a polygon is hidden" {
  (map, view) = (Homography.identity(), Window(point(0, 0), point(2, 2)))
  (from, to) = (point(1, 3), point(3, 1))
  expect map.map_segment_within(Segment { from, to }, view)
    == Segment { from: point(2, 2), to: point(2, 2) }
  expect map.map_polygon_within([from, to, point(3, 3)], view) == :hidden
}

// Spots in the window have to be covered just as often as the spots that they came from.
fn expect_same_cover(
  map: Homography,
  polygon: [Point],
  pieces: [List<Point>],
  edit rng: random.Rng,
) {
  expect pieces.all(piece => piece.size >= 3 and piece.all(vertex => window().has(vertex)))
  expect pieces.all(piece => every i in 0..piece.size { piece[i] != piece[(i + 1) % piece.size] })
  back = map.inverse()
  for _ in 0..40 {
    spot = point(rng.float() * 3 - 1, rng.float() * 4 - 1)
    covered = pieces.sum(piece => winding(piece, spot))
    if back.map_point(spot) is some(origin) {
      is_mirrored = map.magnification(origin)?.is_mirrored == true
      expect covered == winding(polygon, origin) * (if is_mirrored { -1 } else { 1 })
    } else {
      expect covered == 0
    }
  }
}

test "any outline, even one that crosses itself, covers what it did" (seed: u32) {
  var rng = random.new(seed)
  map = Homography.between(random_corners(edit rng), random_corners(edit rng))
  polygon = List.filled_by(3 + rng.below(10), _ => random_point(edit rng, 6))
  match map.map_polygon(polygon, window()) {
    :whole(vertices) => expect polygon.map(p => map.map_point(p)) == vertices.map(p => some(p))
    :trimmed(pieces) => expect_same_cover(map, polygon, pieces, edit rng)
    :hidden => expect_same_cover(map, polygon, [], edit rng)
  }

  expect_same_cover(map, polygon, map.map_polygon_within(polygon, window()).pieces(), edit rng)
}

// On this grid, many vertices fall exactly on the horizon, on the window's edges or on each other.
test "outlines on a coarse grid cover what they did" (seed: u32) {
  var rng = random.new(seed)
  polygon = [point(F64(rng.below(9)) - 4, 4)]
    + List.filled_by(2 + rng.below(10), _ => point(F64(rng.below(9)) - 4, F64(rng.below(6))))
  expect_same_cover(
    road_map(),
    polygon,
    road_map().map_polygon(polygon, window()).pieces(),
    edit rng,
  )
}

test "a trimmed segment has the points whose images are in the window, and no others" (seed: u32) {
  var rng = random.new(seed)
  map = Homography.between(random_corners(edit rng), random_corners(edit rng))
  (from, to) = (random_point(edit rng, 4), random_point(edit rng, 4))
  part = map.map_segment_within(Segment { from, to }, window())
  if part is some(ends) { expect window().has(ends.from) and window().has(ends.to) }
  for _ in 0..40 {
    image = map.map_point(from.mix(to, rng.float())) else continue
    expect window().has(image)
      == (part is some(ends) and (image - ends.from).dot(image - ends.to) < 0)
  }
}
