// Polygons, and the window that they're trimmed to.
part of perspective

// A rectangle in the target plane, such as the screen. It includes its edges.
pub type Window { pub readonly low: Point, pub readonly high: Point }
  claim @low.is_finite() and @high.is_finite() and @low.x < @high.x and @low.y < @high.y

pub data EmptyWindow {}

pub EmptyWindow is Shown {
  fn text(self) -> Text { "a window needs a width and a height" }
}

// Takes two opposite corners, in either order.
pub fn Window.new(corner: Point, opposite: Point) -> Window fails NumberError | EmptyWindow {
  if not (corner.is_finite() and opposite.is_finite()) { fail NumberError.not_finite }
  if corner.x == opposite.x or corner.y == opposite.y { fail EmptyWindow {} }
  Window { low: corner.min(opposite), high: corner.max(opposite) }
}

pub fn Window.has(self, at: Point) -> Bool {
  @low.x <= at.x <= @high.x and @low.y <= at.y <= @high.y
}

pub type PolygonImage =
  | whole(List<Point>)          // Each vertex's image, in the same order.
  | trimmed(List<List<Point>>)  // What's in the window, which may be several pieces.
  | hidden

// Returns the polygons to draw. If the outline crossed itself, or ran along one stretch more than
// twice, one piece may be a hole in another. So fill those together, as a single path.
pub fn PolygonImage.pieces(take self) -> List<List<Point>> {
  match take self {
    :whole(vertices) => [vertices]
    :trimmed(pieces) => pieces
    :hidden => []
  }
}

// Maps a polygon whole if every vertex has a position, even one outside the window. If it reaches
// the horizon, or goes further than a float can, it's trimmed to the window.
pub fn Homography.map_polygon(self, polygon: [Point], window: Window) -> PolygonImage
    fails NumberError {
  claim if succeeds and result is :whole(images) { @takes(polygon, images) }
  claim if polygon.all(vertex => @position(vertex) is not none) { succeeds and result is :whole(_) }

  if @map_vertices(polygon) is some(vertices) { return :whole(vertices) }
  @trim_polygon(polygon, window)
}

// Like `map_polygon`, but also trims a polygon that only leaves the window. That suits drawing,
// since a vertex just short of the horizon has a position that's too large for most renderers.
pub fn Homography.map_polygon_within(self, polygon: [Point], window: Window) -> PolygonImage
    fails NumberError {
  claim if succeeds and result is :whole(images) {
    @takes(polygon, images) and images.all(image => window.has(image))
  }

  claim if polygon.all(vertex => @position(vertex) is some(image) and window.has(image)) {
    succeeds and result is :whole(_)
  }

  if @map_vertices(polygon) is some(vertices) and vertices.all(vertex => window.has(vertex)) {
    return :whole(vertices)
  }

  @trim_polygon(polygon, window)
}

// Returns the part of a segment's image that's in the window, running the same way, if there is
// one.
pub fn Homography.map_segment_within(self, segment: Segment, window: Window) -> Segment?
    fails NumberError {
  if @map_vertices([segment.from, segment.to]) is some([from, to])
      and window.has(from)
      and window.has(to) {
    return Segment { from, to }
  }

  (start, end) = (Vector.of_point(segment.from), Vector.of_point(segment.to))
  (from, to) = try trim.segment(start, end, @source_edges(window, :outward))
  Segment { from: @visible_image(from), to: @visible_image(to) }
}

// Returns none unless every vertex has a position. The shape is then trimmed, which refuses a
// vertex that isn't finite.
fn Homography.map_vertices(self, polygon: [Point]) -> List<Point>? {
  claim if result is some(images) { @takes(polygon, images) }
  claim if result is none { polygon.any(vertex => @position(vertex) is none) }

  var images = List<Point>()
  for vertex in polygon { images.push(try @position(vertex)) }

  images
}

// Whether there's one image for each vertex, in the same order.
spec fn Homography.takes(self, polygon: [Point], images: [Point]) -> Bool {
  images.size == polygon.size
    and every index in 0..polygon.size { identical(@position(polygon[index]), some(images[index])) }
}

fn Homography.trim_polygon(self, polygon: [Point], window: Window) -> PolygonImage
    fails NumberError {
  claim if succeeds { result is not :whole(_) }

  cut = trim.polygon(exact_vertices(polygon), @source_edges(window, :inward))
  var pieces = List<List<Point>>()
  for piece in cut {
    // A cut through a vertex repeats it, and rounding can merge neighbors or collapse a sliver.
    var vertices = piece.map(vertex => @visible_image(vertex))
    vertices.dedup()
    if vertices.first() == vertices.last() { _ = vertices.pop() }
    if vertices.size >= 3 { pieces.push(vertices) }
  }

  if pieces.is_empty() { :hidden } else { :trimmed(pieces) }
}

fn exact_vertices(polygon: [Point]) -> List<Vector> fails NumberError {
  claim if succeeds {
    every vertex in result { vertex.w.value() > 0 }
  }

  polygon.map(vertex => Vector.of_point(vertex))
}

// A rounded map puts what should be on a window's edge a speck to one side or the other, so the
// edge is moved out of its way. That's outward for a segment, which is kept if it runs along an
// edge, and inward for a polygon, which isn't kept if it only borders one.
type Nudge = outward | inward

// Returns the window's edges as lines in the source. Whatever is inside all four is in front of the
// horizon, since beyond it the left edge's inside and the right edge's don't overlap.
fn Homography.source_edges(self, window: Window, nudge: Nudge) -> List<Vector> fails NumberError {
  (low, high) = (window.low, window.high)
  [a, b, c, d] = [low, point(high.x, low.y), high, point(low.x, high.y)]
  [(a, b), (b, c), (c, d), (d, a)].map(((from, to)) => {
    edge = Vector.of_point(from).cross(Vector.of_point(to))
    @exact.pull_back(if @is_rounded { nudged(edge, nudge) } else { edge })
  })
}

// Moves an edge by less than 2^-2000, which is far less than the gap between any two floats.
fn nudged(edge: Vector, nudge: Nudge) -> Vector {
  speck = Integer.from_int(if nudge is :outward { 1 } else { -1 }).shl(edge.bit_length())
  scaled = edge.scale(Integer.from_int(1).shl(trusted_bits))
  Vector { ..scaled, w: scaled.w.add(speck) }
}

// Maps a point that's inside the window's edges. It's rounded to the nearest float, which is in the
// window even if they were nudged.
fn Homography.visible_image(self, at: Vector) -> Point fails NumberError {
  @exact.apply(at).to_point() else panic("what's in the window is in front of the horizon")
}
