// Decides whether a fitted map's sum is least among nearby maps. Some pairs have no such map, since
// their sum keeps shrinking until the plane is flattened. On the way there it levels off and
// rounding is magnified, until a dip that rounding made looks like a minimum.
//
// A map meets four checks, in this order. The first three are quick, and give each descent's
// estimate its `outlook`. Only the last says that a map is least.
// 1. The descent has to converge, to finite numbers. That catches most that flatten the plane.
// 2. `is_flat` catches a sum that does have a minimum, but at a map that flattens the plane to a
//    line.
// 3. `is_steep` refuses nothing. The search of many pairs fits too many sets to give each the last
//    check, so this warns it which ones to try from more starts.
// 4. `is_least` catches the dips that rounding made. That takes images which are right to the last
//    bit, so it's asked of the exact map, once `Homography.polished` has corrected it.
//
// A map that matches every pair exactly needs none of them.
import vectors { Vec3 }
import ./corners
import ./frames { Axes, Frame, FloatMatrix }
import ./pairs { Pair }
import ./problems { Problem, Trial, rounding_share }
import ./shapes { Point, point }

// What the quick checks make of an estimate. Even a likely one may not be least.
pub type Outlook = hopeless | doubtful | likely

// Takes the trial that a descent ended on, and its map.
pub fn outlook(problem: Problem, trial: Trial, rows: FloatMatrix, has_converged: Bool) -> Outlook {
  if not (has_converged and rows.is_finite()) { return :hopeless }
  if is_flat(problem, trial) { return :hopeless }
  if is_steep(problem, rows) { :doubtful } else { :likely }
}

// A map whose images are correlated with the targets by less than this has flattened the plane to
// a line, and only rounding gives it an inverse.
const least_correlation = 1e-9

fn is_flat(problem: Problem, trial: Trial) -> Bool {
  axes = Axes.around(problem.goals)
  level = Frame.of(problem.goals.map(goal => axes.apply(goal))) else return true
  trend = trial.frame.trend(index => level.points[index])
  not (trend.per_x.cross(trend.per_y).abs() > least_correlation)
}

// Whether one source is a million times nearer to the horizon than another. Such a minimum may be
// real, but it's more often a dip that rounding made.
fn is_steep(problem: Problem, rows: FloatMatrix) -> Bool {
  var least = F64.infinity(), most = 0.0
  for pair in problem.pairs {
    weight = rows.w.dot(Vec3.of(problem.source.apply(pair.source), 1))
    (least, most) = (min(least, weight), max(most, weight))
  }

  not (least > most * 1e-6)
}

// Moving an image by its blur changes its squared miss by under 2 × blur × (miss + blur). A blur is
// only an estimate, so this stands in for the 2. It was found by trial: at 2, some flattened maps
// of slanted rows get through, and at 128, some steep maps that are really least are refused.
const doubt_factor = 16

// Working out the sum blurs every image too, by this share of the targets' spread. `rounding_share`
// is generous, and the doubt has a margin of its own. The tenth was found by trial: with all of it,
// the steepest maps that are really least are refused.
const least_blur_share = rounding_share / 10

// Whether a map's sum is least, by more than rounding could account for. `position` applies the
// map, and `carried` is the pairs with each source moved to where it lands.
pub fn is_least(pairs: [Pair], carried: [Pair], position: fn(Point) -> Point?) -> Bool {
  problem = Problem.of(carried)
  trial = problem.start() else return false
  blurs = blurs_of(pairs.map(pair => pair.source), carried.map(pair => pair.source), position)
  scale = problem.target.scale.x
  var sum = 0.0, doubt = 0.0  // The doubt is well over what rounding can do to the sum.
  for index, pair in carried {
    miss = ((pair.source - pair.target) * scale).length()
    blur = blurs[index] * scale + least_blur_share * problem.spread
    sum += miss * miss
    doubt += doubt_factor * blur * (miss + blur)
  }

  model = problem.model(trial, :true_misses)
  tilt = model.along_axes((slope, curvature) => -slope / curvature)
  curves_up = model.flattest.curvature > doubt
  is_at_bottom = trial.frame.is_slight(tilt) and sum - (trial.cost - model.gain(tilt)) < doubt
  curves_up and is_at_bottom
}

// Returns how far rounding may have put each source's image from where it belongs.
//
// Marks in a row are seldom exactly straight as floats. A horizon that all but touches them
// magnifies that into a bend, which can match the error in their clicks, and so the sum has a
// minimum there, with the rest of the plane at one spot.
fn blurs_of(sources: [Point], images: [Point], position: fn(Point) -> Point?) -> List<F64> {
  // A row's rounding is that of its larger numbers, even at a point that's next to the origin.
  usual = point(middle(sources.map(at => at.x.abs())), middle(sources.map(at => at.y.abs())))
  share = F64.ldexp(1, -corners.in_line_bits)
  shifts = List.filled_by(sources.size, index => {
    shift_of(sources[index], images[index], sources[index].abs().max(usual) * share, position)
  })

  // If there's such a row, it runs through the image that shifts most, and the one whose shift
  // times its distance from that is greatest. Adding logarithms ranks those products, which could
  // themselves overflow or vanish.
  first = shifts.find_max_by(shift => shift) else panic("there are pairs")
  offsets = images.map(at => at / 4 - images[first] / 4)  // A quarter can't overflow.
  second = List
      .filled_by(images.size, index => shifts[index].ln() + offsets[index].max_abs_component().ln())
      .find_max_by(score => score)
    else panic("there are pairs")

  along = (offsets[second] / offsets[second].max_abs_component()).normalize_or_zero()
  reach = offsets.map(offset => offset.max_abs_component()).max() else panic("there are pairs")
  List.filled_by(images.size, index => {
    // An image that's still on that line hasn't been moved, so a truly straight row has no blur.
    // But a shift that's near the size of the whole picture means that the source is within
    // rounding of the horizon, and could have its image anywhere.
    (shift, stray) = (shifts[index], 4 * along.cross(offsets[index]).abs())
    bend = if shift > reach / 10 { shift } else { min(shift, most_move_per_stray * stray) }
    bend + images[index].max_abs_component() * F64.epsilon()
  })
}

// A shift may be mostly along the row, so an image can have moved this many times further than it
// strays from it. This was found by trial: at 1, about 40 of 60,000 fits to slanted rows were
// flattened.
const most_move_per_stray = 32

// Returns how far an image moves if its source takes a small step along either axis, or the largest
// float if that leaves it no position.
fn shift_of(source: Point, image: Point, step: Point, position: fn(Point) -> Point?) -> F64 {
  var shift = 0.0
  for inward in [point(step.x.copysign(source.x), 0), point(0, step.y.copysign(source.y))] {
    moved = position(source - inward) else return F64.max_value()
    shift += (moved - image).max_abs_component()
  }

  shift
}

fn middle(take sizes: List<F64>) -> F64 {
  index = sizes.size / 2
  sizes.sorted_by(size => size)[index]
}
