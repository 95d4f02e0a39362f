// Segments, lines, vanishing points and the horizon.
part of perspective

// A segment that reaches the horizon runs off to infinity, from whichever end is in front.
pub type SegmentImage = whole(Segment) | from_start(Ray) | from_end(Ray) | hidden

// A line that crosses the horizon is only half in front, and that half's image stops short of a
// vanishing point. The Line runs the same way as the one that was mapped. It's given beside the
// point, since that's often too far away to draw an accurate line from.
pub type LineImage = whole(Line) | ends_at(Line, Point) | starts_at(Line, Point) | hidden

pub fn Homography.map_segment(self, segment: Segment) -> SegmentImage fails NumberError {
  match (@map_point(segment.from), @map_point(segment.to)) {
    (some(from), some(to)) => :whole(Segment { from, to })
    (some(from), none) => :from_start(Ray { from, direction: @heading(segment.from, segment.to) })
    (none, some(from)) => :from_end(Ray { from, direction: @heading(segment.to, segment.from) })
    (none, none) => :hidden
  }
}

// Returns the direction in which a point's image moves as the point sets off toward another.
fn Homography.heading(self, from: Point, toward: Point) -> Point fails NumberError {
  @line_image(Vector.of_point(from), Vector.of_point(toward)).line_direction()
}

// Returns the image of the line that runs from a point toward another, or in a direction.
fn Homography.line_image(self, from: Vector, toward: Vector) -> Vector {
  @exact.apply(from).cross(@exact.apply(toward))
}

pub fn Homography.map_line(self, line: Line) -> LineImage fails NumberError | ZeroDirection {
  (through, direction) = (Vector.of_point(line.through), Vector.of_direction(line.direction))
  far_end = @image(direction)
  if far_end.w.is_zero() and @image(through).w.sign() <= 0 { return :hidden }
  image = @line_image(through, direction).to_line() else panic("only the horizon maps to infinity")
  if far_end.to_point() is some(vanishing) { return :ends_at(image, vanishing) }
  if far_end.negated().to_point() is some(vanishing) { return :starts_at(image, vanishing) }
  :whole(image)
}

// Returns the point in the target where lines that run in a direction in the source appear to meet,
// or none if they stay parallel. Opposite directions share one.
pub fn Homography.vanishing_point(self, direction: Point) -> Point?
    fails NumberError | ZeroDirection {
  far_end = @image(Vector.of_direction(direction))
  (if far_end.w.negative { far_end.negated() } else { far_end }).to_point()
}

// Returns the line in the source that's sent to infinity, or none if all parallel lines stay
// parallel. The front is the side where `direction.cross(at - through)` is positive, which is the
// left if y points up. The target's vanishing points all lie on `inverse().horizon()`.
pub fn Homography.horizon(self) -> Line? fails NumberError { @horizon_row().to_line() }
