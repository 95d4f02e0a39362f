// The coordinates that a fit works in. They're chosen so that floats keep their precision, however
// large, far away or thin the caller's points are.
import vectors { Vec3 }
import ./matrix { Matrix }
import ./shapes { Point, point }

// A matrix in floats, by rows, as `Matrix` is in integers.
pub data FloatMatrix { x: Vec3<F64>, y: Vec3<F64>, w: Vec3<F64> }

// Scales each axis by a power of two, and then moves the origin.
pub data Axes { scale: Point, origin: Point }

// Returns axes that put every point within 2 of the origin. The origin is at the coordinates that
// are nearest to 0, since subtracting those costs no other point its precision.
pub fn Axes.around(points: [Point]) -> Axes {
  var largest = Point.zero(), least = point(1, 1) * F64.max_value()
  for at in points {
    largest = largest.max(at.abs())
    if at.x.abs() < least.x.abs() { least.x = at.x }
    if at.y.abs() < least.y.abs() { least.y = at.y }
  }

  scale = largest.map(size => F64.ldexp(1, -max(size, F64.smallest_normal()).frexp().1))
  Axes { scale, origin: least.times(scale) }
}

// Returns axes with the same scale both ways, which keep distances in proportion.
pub fn Axes.squared(self) -> Axes {
  scale = point(1, 1) * min(@scale.x, @scale.y)
  Axes { scale, origin: @origin.over(@scale).times(scale) }
}

pub inline fn Axes.apply(self, at: Point) -> Point { at.times(@scale) - @origin }

pub fn Axes.rows(self) -> FloatMatrix {
  FloatMatrix {
    x: Vec3 { x: @scale.x, y: 0, z: -@origin.x },
    y: Vec3 { x: 0, y: @scale.y, z: -@origin.y },
    w: Vec3 { x: 0, y: 0, z: 1 },
  }
}

// Some points after a map, and that map's matrix. The points are *level*: their coordinates have a
// mean of 0 and a mean square of 1, and are uncorrelated.
pub type Frame { pub readonly points: List<Point>, pub readonly rows: FloatMatrix }

// Returns none if the points are in a line, as far as floats can tell.
pub fn Frame.of(take points: List<Point>) -> Frame? {
  rows = Axes { scale: point(1, 1), origin: Point.zero() }.rows()

  // Leveling a thin set of points magnifies its own rounding, which a second pass takes out.
  (try Frame { points, rows }.leveled()).leveled()
}

// Divides each point by its weight, 1 + tilt · point, which moves the horizon and nothing else that
// matters. Returns none unless every weight is above the margin, so every point stays in front.
pub fn Frame.tilted(self, tilt: Point, margin: F64 = 0) -> Frame? {
  if not (@least_weight(tilt) > margin) { return none }
  points = @points.map(at => at / (1 + tilt.dot(at)))
  Frame {
    points,
    rows: FloatMatrix { ..@rows, w: @rows.w + @rows.x * tilt.x + @rows.y * tilt.y },
  }.leveled()
}

pub fn Frame.least_weight(self, tilt: Point) -> F64 {
  var least = 0.0
  for at in @points { least = min(least, tilt.dot(at)) }

  1 + least
}

// Whether a tilt changes every point's weight by under a tenth.
pub fn Frame.is_slight(self, tilt: Point) -> Bool { @points.all(at => tilt.dot(at).abs() < 0.1) }

pub fn Frame.leveled(take self) -> Frame? {
  var points = take @points
  center = mean(points)
  var xx = 0.0, xy = 0.0, yy = 0.0
  for edit at in points {
    at -= center
    xx += at.x * at.x
    xy += at.x * at.y
  }

  slope = xy / xx
  for edit at in points {
    at.y -= slope * at.x
    yy += at.y * at.y
  }

  stretch = point(xx, yy).map(sum => (F64(points.size) / sum).sqrt())
  if not stretch.is_finite() { return none }
  for edit at in points { at = at.times(stretch) }

  (x, y) = (@rows.x - @rows.w * center.x, @rows.y - @rows.w * center.y)
  Frame {
    points,
    rows: FloatMatrix { x: x * stretch.x, y: (y - x * slope) * stretch.y, w: @rows.w },
  }
}

// An affine map, as where it takes the origin and what a step along each axis adds.
pub data Trend { center: Point, per_x: Point, per_y: Point }

// Returns the affine map that takes the frame's points nearest to some values, by least squares.
// Because the points are level, that only takes three means.
pub inline fn Frame.trend(self, value: fn(Int) -> Point) -> Trend {
  var center = Point.zero(), per_x = Point.zero(), per_y = Point.zero()
  for index, at in @points {
    here = value(index)
    center += here
    per_x += here * at.x
    per_y += here * at.y
  }

  count = F64(@points.size)
  Trend { center: center / count, per_x: per_x / count, per_y: per_y / count }
}

pub inline fn Trend.apply(self, at: Point) -> Point { @center + @per_x * at.x + @per_y * at.y }

// Returns the matrix that applies `first` and then this map.
pub fn Trend.after(self, first: FloatMatrix) -> FloatMatrix {
  FloatMatrix {
    x: first.x * @per_x.x + first.y * @per_y.x + first.w * @center.x,
    y: first.x * @per_x.y + first.y * @per_y.y + first.w * @center.y,
    w: first.w,
  }
}

// Returns none on or beyond the horizon.
pub inline fn FloatMatrix.apply(self, at: Point) -> Point? {
  column = Vec3.of(at, 1)
  weight = @w.dot(column)
  if weight > 0 { point(@x.dot(column), @y.dot(column)) / weight } else { none }
}

pub fn FloatMatrix.is_finite(self) -> Bool { @x.is_finite() and @y.is_finite() and @w.is_finite() }

// Returns the same map in integers. The entries have to be finite.
pub fn FloatMatrix.exact(self) -> Matrix {
  Matrix.of_floats([[@x.x, @x.y, @x.z], [@y.x, @y.y, @y.z], [@w.x, @w.y, @w.z]])
}

fn mean(points: [Point]) -> Point {
  var sum = Point.zero()
  for at in points { sum += at }

  sum / F64(points.size)
}
