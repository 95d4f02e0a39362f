// Checks that no slight change to a fitted map makes its sum smaller, with a model that shares none
// of the fit's code. For any horizon, the model solves for the matrix's other two rows directly.
import perspective { Homography, Pair, Point, point }
import random
import vectors { Vec3 }
import ../helpers { noisy_pairs, pair, pitch, random_point }
import ./fit_helpers { road_clicks, road_pairs, with_targets_swapped }

// Each of those rows is a mix of three terms, so the misses are what's left of the targets once
// those are taken out. Doing that one term at a time stays accurate for a steep map.
fn least_sum(pairs: [Pair], horizon: Vec3<F64>) -> F64 {
  terms = pairs.map(one => Vec3.of(one.source, 1) / horizon.dot(Vec3.of(one.source, 1)))
  var basis = List<List<F64>>()
  for column in [terms.map(term => term.z), terms.map(term => term.x), terms.map(term => term.y)] {
    basis.push(without(without(column, basis), basis))
  }

  [pairs.map(one => one.target.x), pairs.map(one => one.target.y)].sum(targets => {
    misses = without(targets, basis)
    dot(misses, misses)
  })
}

fn without(values: [F64], basis: [List<F64>]) -> List<F64> {
  var rest = copy values
  for column in basis {
    share = dot(rest, column) / dot(column, column)
    for index, edit value in rest { value -= share * column[index] }
  }

  rest
}

fn dot(a: [F64], b: [F64]) -> F64 { List.filled_by(a.size, index => a[index] * b[index]).sum() }

// Returns false if the pairs are refused.
fn is_fitted_least(pairs: [Pair]) -> Bool {
  fit = Homography.fit(pairs) catch :disagree { return false }
  expect fit.pairs.all(one => one.is_kept)
  sum = fit.root_mean_square.powi(2) * F64(pairs.size)
  [x, y, z] = fit.map.matrix()[2]
  horizon = Vec3 { x, y, z }
  expect least_sum(pairs, horizon).is_near(sum, sum * 1e-9 + 1e-20)  // Clicks may match exactly.

  margin = pairs.map(one => horizon.dot(Vec3.of(one.source, 1))).min() else panic("there are pairs")
  expect margin > 0
  for step in 0..32 {
    nudge = point(F64(step).cos(), F64(step).sin()) * margin * [1e-3, 1e-5][step % 2]
    expect least_sum(pairs, horizon + Vec3.of(nudge, 0)) >= sum * (1 - 1e-11)
  }

  // If the plane has been flattened, it costs nothing to bring the horizon closer still.
  is_close = pairs.any(one => horizon.dot(Vec3.of(one.source, 1)) > 2 * margin)
  closer = horizon - Vec3 { x: 0, y: 0, z: margin / 20 }
  expect not is_close or least_sum(pairs, closer) > sum * (1 + 1e-12)
  true
}

test "pairs that are a little off are always fitted, and the sum is least" (seed: u32) {
  var rng = random.new(seed)
  expect is_fitted_least(noisy_pairs(edit rng, 6 + rng.below(10), 1))
}

test "the sum is least when some pairs are wrong" {
  var rng = random.new(1), fitted = 0
  for _ in 0..100 {
    var pairs = noisy_pairs(edit rng, 10, 1)
    for edit one in pairs[..3] { one.target = random_point(edit rng, 500) }

    if is_fitted_least(pairs) { fitted += 1 }
  }

  expect fitted > 60
}

// By symmetry, the sum has no slope at the best affine map, but it may be a saddle there.
test "the sum is least when the pairs are symmetric" {
  var rng = random.new(2), fitted = 0
  for _ in 0..100 {
    half = List.filled_by(4, _ => {
      Pair { source: random_point(edit rng, 1), target: random_point(edit rng, 1) }
    })

    if is_fitted_least(half + half.map(one => Pair { source: -one.source, target: -one.target })) {
      fitted += 1
    }
  }

  expect fitted > 30
}

fn few_road_clicks(edit rng: random.Rng) -> List<Pair> {
  pairs = road_clicks(edit rng, 5 + rng.below(3))
  if rng.chance(0.5) { with_targets_swapped(pairs, 0, rng.below(pairs.size)) } else { pairs }
}

test "marks in two rows are refused unless the sum is least" {
  var rng = random.new(4), fitted = 0
  for _ in 0..400 {
    if is_fitted_least(few_road_clicks(edit rng)) { fitted += 1 }
  }

  expect 200 < fitted < 350
}

// Turned, the rows are only straight to within rounding, which a flattened map could magnify.
test "marks in two rows get the same answer when they're turned, or in survey coordinates" {
  var rng = random.new(4)
  offset = each(point(0.1, 0.3), point(500_000.1, 5_400_000.3))
  for _ in 0..200 {
    pairs = few_road_clicks(edit rng)
    turned = pairs.map(one => Pair { ..one, source: one.source.rotate(point(0.6, 0.8)) + offset })
    fit = Homography.fit(pairs) catch _ {
      expect Homography.fit(turned) fails _
      continue
    }

    // Survey coordinates are rounded enough to hide a minimum whose far row is under a pixel wide.
    turned_fit = Homography.fit(turned) catch :disagree {
      expect offset.x > 1 and fit.map.magnification(point(10, 100)) is some(far) and far.most < 0.05
      continue
    }

    expect turned_fit.root_mean_square.is_near(fit.root_mean_square, 1e-3)
  }
}

test "a steep map is given, with the near row on either side" {
  var rng = random.new(5)
  (shrink, side) = (each(1e3, 1e6, 1e8, 1e10), each(0.0, 100.0))
  for _ in 0..20 {
    pairs = road_pairs(edit rng, 5 + rng.below(6), shrink, 0.1 / shrink)
      .map(one => Pair { ..one, source: (one.source - point(0, side)).abs() })

    // The map that made the pairs misses each by less than this.
    expect Homography.fit(pairs).root_mean_square < 0.142 / shrink
  }
}

// The far clicks are one above the other, so the best map puts them a thousandth of a pixel apart.
test "a map that all but flattens the plane is given if its sum is least" {
  near = [pair(9, 0, 910, 1000), pair(13, 0, 1110, 1001), pair(20, 0, 1460, 1001)].list()
  expect is_fitted_least(near + [pair(2, 100, 959, 300), pair(6, 100, 959, 301)])
}

test "a steep map is given though the last step toward it gains next to nothing" {
  near = [
    pair(2, 0, 560, 1000),
    pair(3, 0, 610, 1000),
    pair(4, 0, 660, 999),
    pair(9, 0, 909, 1000),
    pair(11, 0, 1010, 1000),
    pair(12, 0, 1060, 999),
    pair(13, 0, 1111, 999),
    pair(17, 0, 1310, 1000),
    pair(19, 0, 1410, 1000),
    pair(20, 0, 1460, 1000),
  ]

  expect is_fitted_least(near.list() + [pair(12, 100, 962, 299), pair(13, 100, 962, 300)])
}

test "one huge target doesn't get the others a map that's far from least" {
  size = 10.0.powi(each(9..21) * each(1, 15))
  fit = Homography.fit(pitch + [pair(-20, 100, -size, size)]) catch :disagree {
    expect size > 1e12
    return
  }

  expect fit.root_mean_square.is_near(80.416, 0.1)
}

test "all but two of the pairs may be in a line" {
  var pairs = List.filled_by(200, i => pair(F64(i) / 100, 0, F64(i) + F64(i % 3), F64(i % 2)))
  expect is_fitted_least(pairs + [pair(0, 1, 20, 80), pair(2, 1, 180, 80)])
}

// The first three targets are up to a billion times further out than the others.
test "points next to the horizon don't cost the others their precision" (seed: u32) {
  var rng = random.new(seed)
  pairs = List.filled_by(10, index => {
    weight = if index < 3 { F64.ldexp(1, -rng.below(30)) } else { 0.5 + rng.float() }
    source = point(weight - 1, rng.float())
    Pair { source, target: source * 500 / weight + random_point(edit rng, 1) }
  })

  // The map that made the pairs misses each by less than this.
  expect Homography.fit(pairs).root_mean_square < 1.42
}

// Here the images' own rounding gives every correction something to do.
test "pairs whose targets are a few thousand floats apart are fitted" {
  var rng = random.new(3)
  for _ in 0..100 {
    pairs = noisy_pairs(edit rng, 8, 1).map(one => Pair { ..one, target: one.target + 1e15 })
    expect Homography.fit(pairs).root_mean_square < 1.42
  }
}
