// Checks that no slight change to a fitted map makes its sum smaller, with a model that shares none
// of the fit's code. For any horizon, the model solves for the matrix's other two rows directly.
import perspective { Homography, Pair, Point, point }
import random
import vectors { Vec3 }
import ../helpers { noisy_pairs, pair, random_point }

fn least_sum(pairs: [Pair], horizon: Vec3<F64>) -> F64 {
  terms = pairs.map(one => Vec3.of(one.source, 1) / horizon.dot(Vec3.of(one.source, 1)))
  var a = Vec3<F64>.zero(), b = a, c = a, to_x = a, to_y = a
  for index, term in terms {
    (a, b, c) = (a + term * term.x, b + term * term.y, c + term * term.z)
    (to_x, to_y) = (to_x + term * pairs[index].target.x, to_y + term * pairs[index].target.y)
  }

  [x_row, y_row] = [to_x, to_y].map(to => {
    (b.cross(c) * to.x + c.cross(a) * to.y + a.cross(b) * to.z) / a.dot(b.cross(c))
  }) else panic("there are two rows")

  var sum = 0.0
  for index, term in terms {
    sum += (point(x_row.dot(term), y_row.dot(term)) - pairs[index].target).length_squared()
  }

  sum
}

// Returns false if the pairs are refused.
fn is_fitted_least(pairs: [Pair]) -> Bool {
  fit = Homography.fit(pairs) catch :disagree { return false }
  expect fit.pairs.all(one => one.is_kept)
  sum = fit.root_mean_square.powi(2) * F64(pairs.size)
  [x, y, z] = fit.map.matrix()[2]
  horizon = Vec3 { x, y, z }
  expect least_sum(pairs, horizon).is_near(sum, sum * 1e-9)

  margin = pairs.map(one => horizon.dot(Vec3.of(one.source, 1))).min() else panic("there are pairs")
  expect margin > 0
  for step in 0..32 {
    nudge = point(F64(step).cos(), F64(step).sin()) * margin * [1e-3, 1e-5][step % 2]
    expect least_sum(pairs, horizon + Vec3.of(nudge, 0)) >= sum * (1 - 1e-11)
  }

  true
}

test "pairs that are a little off are always fitted, and the sum is least" (seed: u32) {
  var rng = random.new(seed)
  expect is_fitted_least(noisy_pairs(edit rng, 6 + rng.below(10), 1))
}

test "the sum is least when some pairs are wrong" {
  var rng = random.new(1), fitted = 0
  for _ in 0..100 {
    var pairs = noisy_pairs(edit rng, 10, 1)
    for edit one in pairs[..3] { one.target = random_point(edit rng, 500) }

    if is_fitted_least(pairs) { fitted += 1 }
  }

  expect fitted > 60
}

// By symmetry, the sum has no slope at the best affine map, but it may be a saddle there.
test "the sum is least when the pairs are symmetric" {
  var rng = random.new(2), fitted = 0
  for _ in 0..100 {
    half = List.filled_by(4, _ => {
      Pair { source: random_point(edit rng, 1), target: random_point(edit rng, 1) }
    })

    if is_fitted_least(half + half.map(one => Pair { source: -one.source, target: -one.target })) {
      fitted += 1
    }
  }

  expect fitted > 30
}

test "all but two of the pairs may be in a line" {
  var pairs = List.filled_by(200, i => pair(F64(i) / 100, 0, F64(i) + F64(i % 3), F64(i % 2)))
  expect is_fitted_least(pairs + [pair(0, 1, 20, 80), pair(2, 1, 180, 80)])
}

// The first three targets are up to a billion times further out than the others.
test "points next to the horizon don't cost the others their precision" (seed: u32) {
  var rng = random.new(seed)
  pairs = List.filled_by(10, index => {
    weight = if index < 3 { F64.ldexp(1, -rng.below(30)) } else { 0.5 + rng.float() }
    source = point(weight - 1, rng.float())
    Pair { source, target: source * 500 / weight + random_point(edit rng, 1) }
  })

  // The map that made the pairs misses each by less than this.
  expect Homography.fit(pairs).root_mean_square < 1.42
}

// Here the images' own rounding gives every correction something to do.
test "pairs whose targets are a few thousand floats apart are fitted" {
  var rng = random.new(3)
  for _ in 0..100 {
    pairs = noisy_pairs(edit rng, 8, 1).map(one => Pair { ..one, target: one.target + 1e15 })
    expect Homography.fit(pairs).root_mean_square < 1.42
  }
}
