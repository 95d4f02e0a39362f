// A chain of maps that's long enough to be rounded has to answer every call as the exact one would.
import perspective { Homography, Line, Point, Segment, Window, point }
import random
import ../helpers { moved, random_point, road, road_map, slight_step, square }

// Returns a map that would be the identity, if it hadn't been rounded on the way.
fn there_and_back(seed: u32) -> Homography {
  var rng = random.new(seed), chain = Homography.identity()
  steps = List.filled_by(40, _ => slight_step(edit rng))

  for step in steps { chain = chain.then(step) }
  for step in reverse steps { chain = chain.then(step.inverse()) }
  expect chain != Homography.identity()
  chain
}

test "a long chain that's undone step by step leaves points where they were" {
  at = each(point(0, 0), point(0.1, -7), point(1e300, 1e-300))
  expect there_and_back(2).map_point(at) == at
}

// On this grid, many points are exactly on the horizon, and many lines run exactly along it.
fn expect_same_answers(rounded: Homography, exact: Homography) {
  expect rounded.matrix() == exact.matrix() and rounded.horizon() == exact.horizon()
  window = Window(point(-1.25, -1.5), point(2.25, 3.75))
  for at in [point(0, 0), point(0, 4), point(1, 3), point(-2, 2), point(3, 4), point(1, 9)] {
    expect rounded.map_point(at) == exact.map_point(at)
    expect rounded.magnification(at) == exact.magnification(at)
    for direction in [point(1, 0), point(0, -1), point(1, 1), point(-1, 1)] {
      (line, segment) = (Line { through: at, direction }, Segment { from: at, to: at - direction })
      expect rounded.vanishing_point(direction) == exact.vanishing_point(direction)
      expect rounded.map_line(line) == exact.map_line(line)
      expect rounded.map_segment(segment) == exact.map_segment(segment)
      expect rounded.map_segment_within(segment, window)
        == exact.map_segment_within(segment, window)
    }

    triangle = [at, point(-3, 0.5), point(2, -1)]
    expect rounded.map_polygon(triangle, window) == exact.map_polygon(triangle, window)
  }
}

test "a rounded chain answers every call as the exact map does" {
  chain = there_and_back(each(1, 2))
  exact = each(
    Homography.identity(),
    road_map(),
    Homography.between(moved(road, p => p - point(0, 4)), square),
    Homography.between(moved(road, p => point(p.x - p.y, p.x + p.y) / 2), square),
  )

  expect_same_answers(chain.then(exact), exact)
  expect_same_answers(exact.then(chain), exact)
  expect_same_answers(chain.inverse().then(exact).inverse(), exact.inverse())
}

// Returns a piece from its lowest vertex on, without any that's partway along a level or upright
// side. So two pieces of the same shape and direction give the same list.
fn shape_of(piece: [Point]) -> List<Point> {
  var corners = List<Point>()
  for index, at in piece {
    (last, next) = (piece[(index + piece.size - 1) % piece.size], piece[(index + 1) % piece.size])
    if not (last.x == at.x == next.x or last.y == at.y == next.y) { corners.push(at) }
  }

  start = corners.find_min_by(at => (at.y, at.x)) else return []
  corners[start..] + corners[..start]
}

fn grid_point(edit rng: random.Rng) -> Point {
  point(F64(rng.below(5)) - 2, F64(rng.below(5)) - 2) * 2
}

// On this grid, many shapes run along an edge of the window, touch one, or pass through a corner.
test "a rounded chain trims shapes on the window's edges as the exact map does" {
  var rng = random.new(each(1, 2))
  chain = there_and_back(u32(rng.below(100)))
  (exact, window) = each(
    (Homography.identity(), Window(point(0, -2), point(2, 2))),
    (road_map(), Window(point(0, 0), point(1, 1))),
  )

  rounded = each(chain.then(exact), chain.then(exact.inverse()).inverse())
  for _ in 0..150 {
    (a, b, c) = (grid_point(edit rng), grid_point(edit rng), grid_point(edit rng))
    segment = Segment { from: a, to: b }
    expect rounded.map_segment_within(segment, window) == exact.map_segment_within(segment, window)

    if (b - a).cross(c - a) == 0 { continue }  // With no area, there's no shape to compare.
    polygon = [a, (a + b) / 2, b, (b + c) / 2, c]
    expect rounded.map_polygon_within(polygon, window).pieces().map(piece => shape_of(piece))
      == exact.map_polygon_within(polygon, window).pieces().map(piece => shape_of(piece))
  }
}

test "a rounded chain keeps a line that runs along the window's edge" {
  // Each step moves only the screen's left corners, so its right edge stays where it is.
  screen = moved(square, p => p * point(1920, 1080))
  var rng = random.new(each(1, 2, 3)), chain = Homography.identity()
  for _ in 0..40 {
    nudged = moved(screen, p => if p.x == 0 { p + random_point(edit rng, 2) } else { p })
    chain = chain.then(Homography.between(screen, nudged))
  }

  border = Segment { from: point(1920, -100), to: point(1920, 1200) }
  expect chain.map_segment_within(border, Window(screen[0], screen[2]))
    == Segment { from: screen[1], to: screen[2] }
}

test "a rounded chain gives no position on the horizon, even if it then shrinks the plane" {
  shrink = Homography.between(square, moved(square, p => p * 1e-300))
  var chain = there_and_back(each(1, 2)).then(road_map())
  for _ in 0..2 { chain = chain.then(shrink) }
  for x in -5..=5 { expect chain.map_point(point(F64(x), 4)) is none }
}

test "a rounded chain tells the horizon from the nearest floats on either side" {
  flatten = Homography.between(moved(road, p => p - point(0, 4)), square)
  (chain, x) = (there_and_back(1).then(flatten), each(0, 1, F64.max_value()))
  expect chain.map_point(point(x, each(0, 5e-324))) is none
  expect chain.map_point(point(x, -5e-324)) fails :too_large
}

test "a chain's rounding doesn't show when the plane is then magnified 1e300 times" {
  zoom = Homography.between(square, moved(square, p => point(p.x, p.y * 1e300)))
  expect there_and_back(1).then(zoom).map_point(point(1e300, 0)) == point(1e300, 0)
}

test "a rounded chain and its inverse cancel exactly" {
  chain = there_and_back(1)
  expect chain.then(chain.inverse()) == Homography.identity()
}
