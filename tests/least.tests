// A fit's sum is least, or else it's refused. rows.tests has the marks in two rows, which is where
// that's hardest to tell.
import perspective { Homography, Pair, point }
import random
import ../helpers { noisy_pairs, pair, pitch, random_point }
import ./least_model { is_fitted_least }

test "pairs that are a little off are always fitted, and the sum is least" (seed: u32) {
  var rng = random.new(seed)
  expect is_fitted_least(noisy_pairs(edit rng, 6 + rng.below(10), 1))
}

test "the sum is least when some pairs are wrong" {
  var rng = random.new(1), fitted = 0
  for _ in 0..100 {
    var pairs = noisy_pairs(edit rng, 10, 1)
    for edit one in pairs[..3] { one.target = random_point(edit rng, 500) }

    if is_fitted_least(pairs) { fitted += 1 }
  }

  expect fitted > 60
}

// By symmetry, the sum has no slope at the best affine map, but it may be a saddle there.
test "the sum is least when the pairs are symmetric" {
  var rng = random.new(2), fitted = 0
  for _ in 0..100 {
    half = List.filled_by(4, _ => {
      Pair { source: random_point(edit rng, 1), target: random_point(edit rng, 1) }
    })

    if is_fitted_least(half + half.map(one => Pair { source: -one.source, target: -one.target })) {
      fitted += 1
    }
  }

  expect fitted > 30
}

// Here the sum does have a minimum, but its matrix has no inverse, or only has one by rounding.
test "pairs that would flatten the plane to a line are refused" {
  pairs = [
    pair(2, 1, 20, 0),
    pair(2, 0, 20, 10),
    pair(1, 1, 10, 10),
    pair(0, 1, 0, 10),
    pair(0, 2, 0, 20),
  ]

  expect Homography.fit(pairs) fails :disagree
}

test "one huge target doesn't get the others a map that's far from least" {
  size = 10.0.powi(each(9..21) * each(1, 15))
  fit = Homography.fit(pitch + [pair(-20, 100, -size, size)]) catch :disagree {
    expect size > 1e12
    return
  }

  expect fit.root_mean_square.is_near(80.416, 0.1)
}

test "all but two of the pairs may be in a line" {
  var pairs = List.filled_by(200, i => pair(F64(i) / 100, 0, F64(i) + F64(i % 3), F64(i % 2)))
  expect is_fitted_least(pairs + [pair(0, 1, 20, 80), pair(2, 1, 180, 80)])
}

// The first three targets are up to a billion times further out than the others.
test "points next to the horizon don't cost the others their precision" (seed: u32) {
  var rng = random.new(seed)
  pairs = List.filled_by(10, index => {
    weight = if index < 3 { F64.ldexp(1, -rng.below(30)) } else { 0.5 + rng.float() }
    source = point(weight - 1, rng.float())
    Pair { source, target: source * 500 / weight + random_point(edit rng, 1) }
  })

  // The map that made the pairs misses each by less than this.
  expect Homography.fit(pairs).root_mean_square < 1.42
}

// Here the images' own rounding gives every correction something to do.
test "pairs whose targets are a few thousand floats apart are fitted" {
  var rng = random.new(3)
  for _ in 0..100 {
    pairs = noisy_pairs(edit rng, 8, 1).map(one => Pair { ..one, target: one.target + 1e15 })
    expect Homography.fit(pairs).root_mean_square < 1.42
  }
}
