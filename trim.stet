// Cuts segments and polygons along lines, exactly. Every vertex here is a point, with a positive
// weight.
import big { Integer }
import ./algebra { add, dot, scale }
import ./exact { Vector, sign_of, turn }

spec fn depth(vertex: Vector, line: Vector) -> Int {
  opaque

  dot(line.value(), vertex.value())
}

spec fn is_inside(vertex: Vector, line: Vector) -> Bool {
  vertex.w.value() > 0 and depth(vertex, line) >= 0
}

spec fn are_inside(vertices: [Vector], line: Vector) -> Bool {
  every vertex in vertices { is_inside(vertex, line) }
}

spec fn all_inside(pieces: [List<Vector>], line: Vector) -> Bool {
  every piece in pieces { are_inside(piece, line) }
}

spec fn are_points(vertices: [Vector]) -> Bool {
  every vertex in vertices { vertex.w.value() > 0 }
}

// Returns the ends of the part of a segment that isn't outside any line.
pub fn segment(take start: Vector, take end: Vector, lines: [Vector]) -> (Vector, Vector)? {
  proved require start.w.value() > 0, end.w.value() > 0

  claim if result is some((from, to)) {
    every line in lines { is_inside(from, line) and is_inside(to, line) }
  }

  var from = start, to = end
  for line in lines { (from, to) = try cut_segment(from, to, line) }

  (from, to)
}

fn cut_segment(take from: Vector, take to: Vector, line: Vector) -> (Vector, Vector)? {
  proved require from.w.value() > 0, to.w.value() > 0

  claim (result is none) == (not is_inside(old from, line) and not is_inside(old to, line))
  claim if result is some((start, end)) { is_inside(start, line) and is_inside(end, line) }
  claim if result is some((start, end)) {
    every other: Vector {
      if is_inside(old from, other) and is_inside(old to, other) {
        is_inside(start, other) and is_inside(end, other)
      }
    }
  }

  match (side(from, line) < 0, side(to, line) < 0) {
    (true, true) => none
    (true, false) => (crossing(to, from, line), to)
    (false, true) => (from, crossing(from, to, line))
    (false, false) => (from, to)
  }
}

// Returns 1 for a point that's inside a line, -1 for one that's outside, and 0 for one that's on
// it.
fn side(vertex: Vector, line: Vector) -> Int {
  claim result == depth(vertex, line).sign()

  sign_of(line.dot(vertex))
}

// Returns the pieces of a polygon that are on the inside of every line.
pub fn polygon(take vertices: List<Vector>, lines: [Vector]) -> List<List<Vector>> {
  proved require are_points(vertices)

  claim every line in lines { all_inside(result, line) }

  var pieces: List<List<Vector>> = [vertices]
  for index, line in lines {
    invariant every done in lines[..index] { all_inside(pieces, done) }

    var kept = List<List<Vector>>()
    for piece in take pieces { kept.append(cut(piece, line)) }

    pieces = kept
  }

  pieces
}

fn cut(take vertices: List<Vector>, line: Vector) -> List<List<Vector>> {
  proved require are_points(vertices)

  claim all_inside(result, line)
  claim every other: Vector {
    if are_inside(old vertices, other) { all_inside(result, other) }
  }

  sides = vertices.map(vertex => side(vertex, line))
  outside = sides.find(-1) else return [vertices]

  // Collect the runs of the outline that are inside, each from where it enters to where it leaves.
  // A vertex on the line counts as outside, so that pieces which only touch there come apart.
  var runs = List<List<Vector>>(), run = List<Vector>()
  for step in 0..vertices.size {
    invariant all_inside(runs, line) and are_inside(run, line)
    invariant every other: Vector {
      if are_inside(vertices, other) { all_inside(runs, other) and are_inside(run, other) }
    }

    (from, to) = ((outside + step) % vertices.size, (outside + step + 1) % vertices.size)
    if sides[to] > 0 {
      if sides[from] <= 0 { run.push(crossing(vertices[to], vertices[from], line)) }
      run.push(vertices[to])
    } else if sides[from] > 0 {
      run.push(crossing(vertices[from], vertices[to], line))
      runs.push(replace(edit run, []))
    }
  }

  join(runs, line)
}

// Returns where an edge meets a line. One of its ends may be on the line, but not both.
fn crossing(inside: Vector, outside: Vector, line: Vector) -> Vector {
  spec inner = depth(inside, line)
  spec outer = depth(outside, line)

  proved require inside.w.value() > 0, outside.w.value() > 0, outer <= 0 <= inner, outer < inner

  claim result.w.value() > 0 and depth(result, line) == 0
  claim every other: Vector {
    if is_inside(inside, other) and is_inside(outside, other) { is_inside(result, other) }
  } by {
    depth_is_linear(other, result, inside, -outer, outside, inner)
  }

  blend = inside.scale(line.dot(outside).neg()).add(outside.scale(line.dot(inside)))
  proof depth_is_linear(line, blend, inside, -outer, outside, inner)
  blend
}

proof fn depth_is_linear(line: Vector, blend: Vector, a: Vector, of_a: Int, b: Vector, of_b: Int) {
  require blend.value() == add(scale(a.value(), of_a), scale(b.value(), of_b)), of_a >= 0, of_b >= 0

  claim depth(blend, line) == depth(a, line) * of_a + depth(b, line) * of_b
  claim if depth(a, line) >= 0 and depth(b, line) >= 0 { depth(blend, line) >= 0 }
}

// Closes the runs into polygons. Along the line, an outline's exits and entries alternate, so the
// nth exit leads to the nth entry. If the outline crosses itself they may not, but any pairing
// keeps the number of times that it winds around each point.
fn join(take runs: List<List<Vector>>, line: Vector) -> List<List<Vector>> {
  claim terminates
  claim every other: Vector {
    if all_inside(old runs, other) { all_inside(result, other) }
  }

  entries = order_along(line, runs.map(run => Edge.first_of(run)))
  exits = order_along(line, runs.map(run => Edge.last_of(run)))
  var next = List.filled(runs.size, 0)
  for rank, exit in exits { next[exit] = entries[rank] }

  var pieces = List<List<Vector>>()
  for first in 0..runs.size {
    var piece = List<Vector>(), at = first
    while not runs[at].is_empty() {
      decreases runs.count(run => not run.is_empty())
      invariant every other: Vector {
        if all_inside(old runs, other) { all_inside(runs, other) and are_inside(piece, other) }
      }

      piece.append(replace(edit runs[at], []))
      at = next[at]
    }

    if not piece.is_empty() { pieces.push(piece) }
  }

  pieces
}

// A run's first or last edge. Every run has a vertex between its two ends.
data Edge { on_line: Vector, inside: Vector }

fn Edge.first_of(run: [Vector]) -> Edge { Edge { on_line: run[0], inside: run[1] } }

fn Edge.last_of(run: [Vector]) -> Edge {
  Edge { on_line: run[run.size - 1], inside: run[run.size - 2] }
}

// Returns the indexes of edges, in the order that they come along a line. If an outline touches
// itself on the line, the edges that meet there come in the order that they have just inside it.
fn order_along(line: Vector, edges: [Edge]) -> List<Int> {
  along = Vector { x: line.y, y: line.x.neg(), w: Integer.from_int(0) }
  distances = edges.map(edge => along.dot(edge.on_line))
  var order = List.filled_by(edges.size, index => index)
  order.sort_with((a, b) => {
    (first, second) = (edges[a], edges[b])
    gap = distances[a].mul(second.on_line.w).compare(distances[b].mul(first.on_line.w))
    if gap == 0 { turn(first.on_line, first.inside, second.inside).negative } else { gap < 0 }
  })

  order
}
