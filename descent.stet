// Finds, in floats, a map that makes the sum of some pairs' squared misses least. It searches for
// the horizon by Newton's method, and each step tilts the frame that the last one left.
import math
import vectors { Vec3 }
import ./frames { Axes, Frame, Rows }
import ./matrix { Matrix }
import ./pairs { Pair }
import ./problems { Problem, Trial, rounding_share }
import ./shapes { Point, point }

// A map whose images are correlated with the targets by less than this has flattened the plane to
// a line, and only rounding gives it an inverse.
const least_correlation = 1e-9

pub data Estimate {
  // The map applies `source`, then `rows`, and then undoes `target`.
  source: Axes,
  rows: Rows,
  target: Axes,
  // The sum of the squared misses, in the target's axes.
  cost: F64,
  steps: Int,
  // If this is false, the descent ran out of steps, or was flattening the plane. If it's true,
  // `is_settled` still has the last word.
  is_least: Bool,
}

// Returns infinity if the pair has no miss.
pub inline fn Estimate.miss(self, pair: Pair) -> F64 {
  image = @rows.apply(@source.apply(pair.source)) else return F64.infinity()
  offset = image - @target.apply(pair.target)

  // Next to one huge target, the others' squares vanish. `hypot` avoids that, but is slower.
  length = if offset.length() > 1e-150 { offset.length() } else { offset.x.hypot(offset.y) }
  miss = length / @target.scale.x
  if miss.is_nan() { F64.infinity() } else { miss }
}

// Whether this is a minimum whose horizon stays clear of the pairs that it was fitted to. One
// that's steeper is more often a dip that rounding made, on the way to flattening the plane.
pub fn Estimate.is_clear_of(self, pairs: [Pair]) -> Bool {
  var least = F64.infinity(), most = 0.0
  for pair in pairs {
    weight = @rows.w.dot(Vec3.of(@source.apply(pair.source), 1))
    (least, most) = (min(least, weight), max(most, weight))
  }

  @is_least and least > most * 1e-6
}

// The three steps are multiplied exactly, so a distant origin costs no precision.
pub fn Estimate.matrix(self) -> Matrix {
  @source.rows().exact().then(@rows.exact()).then(@target.rows().exact().inverse())
}

// Descends from one guess, which is close if the pairs agree well.
pub fn nearest(pairs: [Pair], most_steps: Int) -> Estimate? {
  problem = Problem.of(pairs)
  start = try problem.start()
  descend(problem, try guess(problem, start), most_steps)
}

// Descends from the affine map that fits best, so that the answer has a horizon only if that helps.
pub fn from_affine(pairs: [Pair]) -> Estimate? {
  problem = Problem.of(pairs)
  descend(problem, try problem.start())
}

// Returns the local minimums that can be found, the lowest first. If some pairs are badly wrong
// there may be several, or none, so this also starts with a horizon on each of 16 sides.
pub fn minimums(pairs: [Pair]) -> List<Estimate> {
  problem = Problem.of(pairs)
  start = problem.start() else return []
  var starts: List<Trial?> = [guess(problem, start), start]
  for side in 0..16 {
    angle = F64(side) * math.tau / 16
    toward = point(angle.cos(), angle.sin())
    closeness = if side % 2 == 0 { 0.7 } else { 0.97 }  // At 1, the horizon would touch a point.
    tilt = toward * (closeness / (1 - start.frame.least_weight(toward)))
    starts.push(problem.tilted(start, tilt))
  }

  starts
    .filter_map(trial => descend(problem, try trial))
    .filter(estimate => estimate.is_least)
    .sorted_by(estimate => estimate.cost)
}

// Whether the sum is least with the sources left just where they are, given how far rounding may
// have moved each one. A descent can't tell that for itself. As it flattens the plane, the sum
// levels off and rounding is magnified, until a dip that rounding made looks like a minimum.
pub fn is_settled(pairs: [Pair], blurs: [F64]) -> Bool {
  problem = Problem.of(pairs)
  trial = problem.start() else return false
  scale = problem.target.scale.x
  var sum = 0.0, doubt = 0.0  // The doubt is well over what rounding can do to the sum.
  for index, pair in pairs {
    miss = ((pair.source - pair.target) * scale).length()
    blur = blurs[index] * scale + rounding_share / 10 * problem.spread
    sum += miss * miss
    doubt += 16 * blur * (miss + blur)
  }

  // The sum has to curve up both ways by more than that, from a bottom that's right here.
  model = problem.model(trial, :true_misses)
  tilt = model.along_axes((slope, curvature) => -slope / curvature)
  model.flattest.curvature > doubt
    and trial.frame.is_slight(tilt)
    and sum - (trial.cost - model.gain(tilt)) < doubt
}

// Multiplying each miss by its point's weight makes the problem linear, so one step solves that.
// It's exact for pairs that match exactly. Its horizon is pulled back if it would cut off a point.
fn guess(problem: Problem, start: Trial) -> Trial? {
  model = problem.model(start, :weighted)
  tilt = model.along_axes((slope, curvature) => if curvature > 0 { -slope / curvature } else { 0 })
  weight = start.frame.least_weight(tilt)
  frame = try start.frame.tilted(if weight > 0 { tilt } else { tilt * (0.5 / (1 - weight)) })
  problem.trial(try frame.leveled())
}

fn descend(problem: Problem, take start: Trial, most_steps: Int = 200) -> Estimate {
  var trial = start
  for steps in 0..most_steps {
    model = problem.model(trial, :true_misses)

    // Where the sum curves downward, as at a saddle, there's a lower one either way.
    tilt = model.along_axes((slope, curvature) => {
      if slope.abs() < curvature { -slope / curvature } else { F64.copysign(1, -slope) }
    })

    noise = rounding_share * problem.spread
    if model.gain(tilt) <= noise * trial.cost.sqrt() {
      // The gain also dies away as the horizon closes in on a point, but there the step stays long.
      if trial.frame.is_slight(tilt) {
        return estimate_of(problem, problem.tilted(trial, tilt) else trial, steps, true)
      }

      if trial.cost > noise * noise { return estimate_of(problem, trial, steps, false) }
      return estimate_of(problem, improved(problem, trial, tilt) else trial, steps, true)
    }

    trial = improved(problem, trial, tilt) else return estimate_of(problem, trial, steps, false)
  }

  estimate_of(problem, trial, most_steps, false)
}

// Halves a step until it helps. It mustn't jump to the horizon's edge, where it would be stuck.
fn improved(problem: Problem, trial: Trial, full_tilt: Point) -> Trial? {
  for halvings in 0..30 {
    tilt = full_tilt * F64.ldexp(1, -halvings)
    next = problem.tilted(trial, tilt, margin: 0.1) else continue
    if next.cost < trial.cost { return next }
  }

  none
}

fn estimate_of(problem: Problem, trial: Trial, steps: Int, has_converged: Bool) -> Estimate {
  rows = trial.trend.after(trial.frame.rows)
  is_least = has_converged and rows.is_finite() and not is_flat(problem, trial)
  Estimate {
    source: problem.source,
    rows,
    target: problem.target,
    cost: trial.cost,
    steps,
    is_least,
  }
}

fn is_flat(problem: Problem, trial: Trial) -> Bool {
  axes = Axes.around(problem.goals)
  level = Frame.of(problem.goals.map(goal => axes.apply(goal))) else return true
  trend = trial.frame.trend(index => level.points[index])
  not (trend.per_x.cross(trend.per_y).abs() > least_correlation)
}
