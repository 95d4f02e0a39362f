import ./shapes { Point, point }

// Keeps what's at y = 0 or more.
fn above_axis(coordinates: [(F64, F64)]) -> List<List<(F64, F64)>> {
  axis = Vector.of_point(point(0, 0)).cross(Vector.of_point(point(1, 0)))
  pieces = polygon(coordinates.map(((x, y)) => Vector.of_point(point(x, y))), [axis])
  pieces.map(piece => piece.map(vertex => {
    at: Point = vertex.to_point() else panic("a vertex has a positive weight")
    (at.x, at.y)
  }))
}

test "a polygon that's inside, or touches the line from inside, is left alone" {
  expect above_axis([(0, 0), (1, 0), (2, 0), (1, 1)]) == [[(0, 0), (1, 0), (2, 0), (1, 1)]]
}

test "a polygon that's outside, or touches the line from outside, is dropped" {
  expect above_axis([(0, 0), (1, 0), (1, -1)]).is_empty()
}

test "a corner is cut off" {
  expect above_axis([(0, -1), (2, 1), (-2, 1)]) == [[(1, 0), (2, 1), (-2, 1), (-1, 0)]]
}

test "a U without its base is two pieces" {
  u = [(0.0, -2.0), (3, -2), (3, 1), (2, 1), (2, -1), (1, -1), (1, 1), (0, 1)]
  expect above_axis(u) == [[(3, 0), (3, 1), (2, 1), (2, 0)], [(1, 0), (1, 1), (0, 1), (0, 0)]]
}

test "an arch without its feet is one piece" {
  arch = [(0.0, 2.0), (0, -1), (1, -1), (1, 1), (2, 1), (2, -1), (3, -1), (3, 2)]
  expect above_axis(arch) == [[(1, 0), (1, 1), (2, 1), (2, 0), (3, 0), (3, 2), (0, 2), (0, 0)]]
}

test "a notch that reaches the line splits the polygon" {
  expect above_axis([(0, -1), (2, -1), (2, 1), (1, 0), (0, 1)])
    == [[(2, 0), (2, 1), (1, 0)], [(1, 0), (0, 1), (0, 0)]]
}

// Wrongly joined runs cover the same area, so the tests of what's covered can't see them.
test "pieces come apart along a line at any angle, wherever the outline starts" {
  // An arch stands over a post, and a second post stands beside it. They join below the axis.
  outline: List<(F64, F64)> = [
    (0, -2),
    (7, -2),
    (7, 1),
    (6, 1),
    (6, -1),
    (5, -1),
    (5, 3),
    (0, 3),
    (0, -1),
    (1, -1),
    (1, 2),
    (4, 2),
    (4, -1),
    (3, -1),
    (3, 1),
    (2, 1),
    (2, -1.5),
    (0, -1.5),
  ]
  (cosine, sine) = each((1.0, 0.0), (0.0, 1.0), (1.0, 1.0), (1.0, -1.0), (-2.0, 1.0))
  var vertices = outline.map(((x, y)) => {
    Vector.of_point(point(x * cosine - y * sine, x * sine + y * cosine))
  })

  if each(false, true) { vertices.reverse() }
  line = Vector.of_point(point(0, 0)).cross(Vector.of_point(point(cosine, sine)))
  for start in 0..vertices.size {
    pieces = polygon(vertices[start..] + vertices[..start], [line])
    expect pieces.map(piece => piece.size).sorted() == [4, 4, 8]
  }
}
