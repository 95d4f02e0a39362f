// Cuts segments and polygons along lines, exactly. Every vertex here is a point, with a positive
// weight.
import big { Integer }
import ./exact { Vector }

// Returns the ends of the part of a segment that isn't outside any line.
pub fn segment(take start: Vector, take end: Vector, lines: [Vector]) -> (Vector, Vector)? {
  var from = start, to = end
  for line in lines {
    match (line.dot(from).negative, line.dot(to).negative) {
      (true, true) => return none
      (true, false) => from = crossing(to, from, line)
      (false, true) => to = crossing(from, to, line)
      (false, false) => {}
    }
  }

  (from, to)
}

// Returns the pieces of a polygon that are on the inside of every line.
pub fn polygon(take vertices: List<Vector>, lines: [Vector]) -> List<List<Vector>> {
  var pieces: List<List<Vector>> = [vertices]
  for line in lines {
    var kept = List<List<Vector>>()
    for piece in take pieces { kept.append(cut(piece, line)) }
    pieces = kept
  }

  pieces
}

fn cut(take vertices: List<Vector>, line: Vector) -> List<List<Vector>> {
  sides = vertices.map(vertex => line.dot(vertex).sign())
  outside = sides.find(-1) else return [vertices]

  // Collect the runs of the outline that are inside, each from where it enters to where it leaves.
  // A vertex on the line counts as outside, so that pieces which only touch there come apart.
  var runs = List<List<Vector>>(), run = List<Vector>()
  for step in 0..vertices.size {
    (from, to) = ((outside + step) % vertices.size, (outside + step + 1) % vertices.size)
    if sides[to] > 0 {
      if sides[from] <= 0 { run.push(crossing(vertices[to], vertices[from], line)) }
      run.push(vertices[to])
    } else if sides[from] > 0 {
      run.push(crossing(vertices[from], vertices[to], line))
      runs.push(replace(edit run, []))
    }
  }

  join(runs, line)
}

// Returns where an edge meets a line. One of its ends may be on the line, but not both.
fn crossing(inside: Vector, outside: Vector, line: Vector) -> Vector {
  inside.scale(line.dot(outside).neg()).add(outside.scale(line.dot(inside)))
}

// Closes the runs into polygons. Along the line, an outline's exits and entries alternate, so the
// nth exit leads to the nth entry. If the outline crosses itself they may not, but any pairing
// keeps the number of times that it winds around each point.
fn join(take runs: List<List<Vector>>, line: Vector) -> List<List<Vector>> {
  claim terminates

  entries = order_along(line, runs.map(run => run[0]))
  exits = order_along(line, runs.map(run => run[run.size - 1]))
  var next = List.filled(runs.size, 0)
  for rank, exit in exits { next[exit] = entries[rank] }

  var pieces = List<List<Vector>>()
  for first in 0..runs.size {
    var piece = List<Vector>(), at = first
    while not runs[at].is_empty() {
      decreases runs.count(run => not run.is_empty())

      piece.append(replace(edit runs[at], []))
      at = next[at]
    }

    if not piece.is_empty() { pieces.push(piece) }
  }

  pieces
}

// Returns the indexes of points on a line, in the order that they come along it.
fn order_along(line: Vector, points: [Vector]) -> List<Int> {
  along = Vector { x: line.y, y: line.x.neg(), w: Integer.from_int(0) }
  distances = points.map(point => along.dot(point))
  var order = List.filled_by(points.size, index => index)
  order.sort_with(
    (a, b) => distances[a].mul(points[b].w).compare(distances[b].mul(points[a].w)) < 0
  )
  order
}
