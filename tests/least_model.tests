// Checks that no slight change to a fitted map makes its sum smaller, with a model that shares none
// of the fit's code. For any horizon, the model solves for the matrix's other two rows directly.
import perspective { Homography, Pair, point }
import vectors { Vec3 }

// Each of those rows is a mix of three terms, so the misses are what's left of the targets once
// those are taken out. Doing that one term at a time stays accurate for a steep map.
fn least_sum(pairs: [Pair], horizon: Vec3<F64>) -> F64 {
  terms = pairs.map(one => Vec3.of(one.source, 1) / horizon.dot(Vec3.of(one.source, 1)))
  var basis = List<List<F64>>()
  for column in [terms.map(term => term.z), terms.map(term => term.x), terms.map(term => term.y)] {
    basis.push(without(without(column, basis), basis))
  }

  [pairs.map(one => one.target.x), pairs.map(one => one.target.y)].sum(targets => {
    misses = without(targets, basis)
    dot(misses, misses)
  })
}

fn without(values: [F64], basis: [List<F64>]) -> List<F64> {
  var rest = copy values
  for column in basis {
    share = dot(rest, column) / dot(column, column)
    for index, edit value in rest { value -= share * column[index] }
  }

  rest
}

fn dot(a: [F64], b: [F64]) -> F64 { List.filled_by(a.size, index => a[index] * b[index]).sum() }

// Returns false if the pairs are refused.
pub fn is_fitted_least(pairs: [Pair]) -> Bool {
  fit = Homography.fit(pairs) catch :disagree { return false }
  expect fit.pairs.all(one => one.is_kept)
  sum = fit.root_mean_square.powi(2) * F64(pairs.size)
  [x, y, z] = fit.map.matrix()[2]
  horizon = Vec3 { x, y, z }
  expect least_sum(pairs, horizon).is_near(sum, sum * 1e-9 + 1e-20)  // Clicks may match exactly.

  margin = pairs.map(one => horizon.dot(Vec3.of(one.source, 1))).min() else panic("there are pairs")
  expect margin > 0
  for step in 0..32 {
    nudge = point(F64(step).cos(), F64(step).sin()) * margin * [1e-3, 1e-5][step % 2]
    expect least_sum(pairs, horizon + Vec3.of(nudge, 0)) >= sum * (1 - 1e-11)
  }

  // If the plane has been flattened, it costs nothing to bring the horizon closer still.
  is_close = pairs.any(one => horizon.dot(Vec3.of(one.source, 1)) > 2 * margin)
  closer = horizon - Vec3 { x: 0, y: 0, z: margin / 20 }
  expect not is_close or least_sum(pairs, closer) > sum * (1 + 1e-12)
  true
}
