// Finds, in floats, a map that makes the sum of some pairs' squared misses least. It searches for
// the horizon by Newton's method, and each step tilts the frame that the last one left.
import math
import ./frames { Axes, FloatMatrix }
import ./matrix { Matrix }
import ./minimum { Outlook }
import ./pairs { Pair }
import ./problems { Problem, Trial, rounding_share }
import ./shapes { Point, point }

pub data Estimate {
  // The map applies `source`, then `rows`, and then undoes `target`.
  source: Axes,
  rows: FloatMatrix,
  target: Axes,
  // The sum of the squared misses, in the target's axes.
  cost: F64,
  // How many steps the descent took, not counting a last one that gained next to nothing.
  steps: Int,
  outlook: Outlook,
}

// Returns infinity if the pair has no miss.
pub inline fn Estimate.miss(self, pair: Pair) -> F64 {
  image = @rows.apply(@source.apply(pair.source)) else return F64.infinity()
  offset = image - @target.apply(pair.target)

  // Next to one huge target, the others' squares vanish. `hypot` avoids that, but is slower.
  length = if offset.length() > 1e-150 { offset.length() } else { offset.x.hypot(offset.y) }
  miss = length / @target.scale.x
  if miss.is_nan() { F64.infinity() } else { miss }
}

// The three steps are multiplied exactly, so a distant origin costs no precision.
pub fn Estimate.matrix(self) -> Matrix {
  @source.rows().exact().then(@rows.exact()).then(@target.rows().exact().inverse())
}

// Descends from one guess, which is close if the pairs agree well.
pub fn nearest(pairs: [Pair], most_steps: Int) -> Estimate? {
  problem = Problem.of(pairs)
  start = try problem.start()
  descend(problem, try guess(problem, start), most_steps)
}

// Descends from the affine map that fits best, so that the answer has a horizon only if that helps.
pub fn from_affine(pairs: [Pair]) -> Estimate? {
  problem = Problem.of(pairs)
  descend(problem, try problem.start())
}

// Returns what look like local minimums, the lowest first. If some pairs are badly wrong there may
// be several, or none, so this also starts with a horizon on each of 16 sides.
pub fn minimums(pairs: [Pair]) -> List<Estimate> {
  problem = Problem.of(pairs)
  start = problem.start() else return []
  var starts: List<Trial?> = [guess(problem, start), start]
  for side in 0..16 {
    angle = F64(side) * math.tau / 16
    toward = point(angle.cos(), angle.sin())
    closeness = if side % 2 == 0 { 0.7 } else { 0.97 }  // At 1, the horizon would touch a point.
    tilt = toward * (closeness / (1 - start.frame.least_weight(toward)))
    starts.push(problem.tilted(start, tilt))
  }

  starts
    .filter_map(trial => descend(problem, try trial))
    .filter(estimate => estimate.outlook is not :hopeless)
    .sorted_by(estimate => estimate.cost)
}

// Multiplying each miss by its point's weight makes the problem linear, so one step solves that.
// It's exact for pairs that match exactly. Its horizon is pulled back if it would cut off a point.
fn guess(problem: Problem, start: Trial) -> Trial? {
  model = problem.model(start, :weighted)
  tilt = model.along_axes((slope, curvature) => if curvature > 0 { -slope / curvature } else { 0 })
  weight = start.frame.least_weight(tilt)
  frame = try start.frame.tilted(if weight > 0 { tilt } else { tilt * (0.5 / (1 - weight)) })
  problem.trial(try frame.leveled())
}

fn descend(problem: Problem, take start: Trial, most_steps: Int = 200) -> Estimate {
  var trial = start
  for steps in 0..most_steps {
    model = problem.model(trial, :true_misses)

    // Where the sum curves downward, as at a saddle, there's a lower one either way.
    tilt = model.along_axes((slope, curvature) => {
      if slope.abs() < curvature { -slope / curvature } else { F64.copysign(1, -slope) }
    })

    noise = rounding_share * problem.spread
    if model.gain(tilt) <= noise * trial.cost.sqrt() {
      // The gain also dies away as the horizon closes in on a point, but there the step stays long.
      if trial.frame.is_slight(tilt) {
        return estimate_of(problem, problem.tilted(trial, tilt) else trial, steps, true)
      }

      if trial.cost > noise * noise { return estimate_of(problem, trial, steps, false) }
      return estimate_of(problem, improved(problem, trial, tilt) else trial, steps, true)
    }

    trial = improved(problem, trial, tilt) else return estimate_of(problem, trial, steps, false)
  }

  estimate_of(problem, trial, most_steps, false)
}

// Halves a step until it helps. It mustn't jump to the horizon's edge, where it would be stuck.
fn improved(problem: Problem, trial: Trial, full_tilt: Point) -> Trial? {
  for halvings in 0..30 {
    tilt = full_tilt * F64.ldexp(1, -halvings)
    next = problem.tilted(trial, tilt, margin: 0.1) else continue
    if next.cost < trial.cost { return next }
  }

  none
}

fn estimate_of(problem: Problem, trial: Trial, steps: Int, has_converged: Bool) -> Estimate {
  rows = trial.trend.after(trial.frame.rows)
  outlook = minimum.outlook(problem, trial, rows, has_converged)
  Estimate {
    source: problem.source,
    rows,
    target: problem.target,
    cost: trial.cost,
    steps,
    outlook,
  }
}
