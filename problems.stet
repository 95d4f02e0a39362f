// The sum of some pairs' squared misses, in floats, and how it changes as the horizon moves.
//
// Once the horizon is chosen, the rest of a map is affine, and `Frame.trend` gives the best one. So
// the sum only depends on the horizon's two numbers. Moving the horizon tilts the frame, which is
// then leveled again, so the formulas are only ever needed at a tilt of 0.
import ./frames { Axes, Frame, Trend }
import ./pairs { Pair }
import ./shapes { Point, point }

// Rounding moves the misses by up to about this share of the targets' spread.
pub const rounding_share = 1e-14

// `goals` are the targets in their axes, and `spread` is the root of the sum of their squares.
pub data Problem { pairs: [Pair], source: Axes, target: Axes, goals: List<Point>, spread: F64 }

// A horizon, with the map that's best for it.
pub data Trial { frame: Frame, trend: Trend, cost: F64 }

pub fn Problem.of(pairs: [Pair]) -> Problem {
  targets = pairs.map(pair => pair.target)
  target = Axes.around(targets).squared()
  goals = targets.map(at => target.apply(at))
  Problem {
    pairs,
    source: Axes.around(pairs.map(pair => pair.source)),
    target,
    spread: goals.sum(goal => goal.length_squared()).sqrt(),
    goals,
  }
}

pub fn Problem.start(self) -> Trial? {
  @trial(try Frame.of(@pairs.map(pair => @source.apply(pair.source))))
}

pub fn Problem.tilted(self, trial: Trial, tilt: Point, margin: F64 = 0) -> Trial? {
  @trial(try trial.frame.tilted(tilt, margin))
}

pub fn Problem.trial(self, take frame: Frame) -> Trial {
  trend = frame.trend(index => @goals[index])
  var cost = 0.0
  for index, at in frame.points { cost += (trend.apply(at) - @goals[index]).length_squared() }

  Trial { frame, trend, cost }
}

// How a sum changes with a small tilt, along two directions in which it changes independently.
pub data Model { steepest: Parabola, flattest: Parabola }

// A tilt of t times the direction changes the sum by 2 t × slope + t² × curvature.
pub data Parabola { direction: Point, slope: F64, curvature: F64 }

// A `:weighted` sum multiplies each miss by its point's weight, which makes it exactly quadratic in
// the tilt.
pub type Sum = true_misses | weighted

// Below this share of the steepest curvature, the flattest has lost half of its digits.
const least_curvature_share = 1e-8

pub fn Problem.model(self, trial: Trial, sum: Sum) -> Model {
  response = Response.of(trial, @goals, sum)
  var model = response.model()

  // The flattest curvature is a difference of large sums, and for a steep map it's lost in their
  // rounding. But its direction is still right, so it can be added up along that instead.
  if model.flattest.curvature.abs() < model.steepest.curvature * least_curvature_share {
    model.flattest.curvature = response.curvature_along(model.flattest.direction)
  }

  model
}

// How a trial's errors respond to a tilt. A tilt moves each image in proportion to its lever, and
// the affine part takes up the trend of those moves.
data Response {
  sum: Sum,
  points: [Point],
  errors: List<Point>,
  levers: List<Point>,
  x_trend: Trend,
  y_trend: Trend,
}

inline fn Response.of(trial: Trial, goals: [Point], sum: Sum) -> Response {
  points = trial.frame.points[..]
  errors = List.filled_by(points.size, index => trial.trend.apply(points[index]) - goals[index])
  levers = List.filled_by(points.size, index => {
    goals[index] - trial.trend.center + errors[index] * (if sum is :weighted { 0.0 } else { 2.0 })
  })

  x_trend = trial.frame.trend(index => levers[index] * points[index].x)
  y_trend = trial.frame.trend(index => levers[index] * points[index].y)
  Response { sum, points, errors, levers, x_trend, y_trend }
}

// Returns what's left of an image's move, for a tilt in one direction, once the trend is taken out.
// Subtracting that here, and not from the sums, keeps what's left accurate.
inline fn Response.move(self, index: Int, way: Point) -> Point {
  at = @points[index]
  @levers[index] * way.dot(at) - @x_trend.apply(at) * way.x - @y_trend.apply(at) * way.y
}

// A tilt also divides each miss by its point's new weight, which a `:weighted` sum undoes.
inline fn Response.squared_miss(self, index: Int) -> F64 {
  if @sum is :weighted { 0.0 } else { @errors[index].length_squared() }
}

inline fn Response.model(self) -> Model {
  var slope = Point.zero(), xx = 0.0, xy = 0.0, yy = 0.0
  for index, at in @points {
    (by_x, by_y) = (@move(index, point(1, 0)), @move(index, point(0, 1)))
    (error, pull) = (@errors[index], at * @squared_miss(index))
    slope += pull - point(error.dot(by_x), error.dot(by_y))
    xx += by_x.dot(by_x) - pull.x * at.x
    xy += by_x.dot(by_y) - pull.x * at.y
    yy += by_y.dot(by_y) - pull.y * at.y
  }

  Model.of(slope, xx, xy, yy)
}

// Along the x axis this is `xx` above, but for how the last product is rounded. Grouping the two
// alike would change the last bits of many steep maps.
inline fn Response.curvature_along(self, way: Point) -> F64 {
  var curvature = 0.0
  for index, at in @points {
    curvature += @move(index, way).length_squared() - @squared_miss(index) * way.dot(at).powi(2)
  }

  curvature
}

// Takes the slope and the matrix of curvatures in the frame's own axes.
fn Model.of(slope: Point, xx: F64, xy: F64, yy: F64) -> Model {
  (mean, half) = ((xx + yy) / 2, (xx - yy) / 2)
  gap = half.hypot(xy)
  longer = half.abs() + gap
  toward = if half >= 0 { point(longer, xy) } else { point(xy, longer) }
  first = if longer > 0 { (toward / longer).normalize_or_zero() } else { point(1, 0) }
  second = first.perpendicular()
  Model {
    steepest: Parabola { direction: first, slope: slope.dot(first), curvature: mean + gap },
    flattest: Parabola { direction: second, slope: slope.dot(second), curvature: mean - gap },
  }
}

pub fn Model.gain(self, tilt: Point) -> F64 {
  [@steepest, @flattest].sum(one => {
    length = tilt.dot(one.direction)
    -length * (2 * one.slope + length * one.curvature)
  })
}

// Adds up a step along each of the two directions, given the slope and the curvature there.
pub fn Model.along_axes(self, step: fn(F64, F64) -> F64) -> Point {
  @steepest.direction * step(@steepest.slope, @steepest.curvature)
    + @flattest.direction * step(@flattest.slope, @flattest.curvature)
}
