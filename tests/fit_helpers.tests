// What the tests of fits share.
import perspective { Fit, Homography, Pair, point }
import random
import ../helpers { pair, pitch, random_point }

// The pitch and five more marks, which is one more than every set is tried of.
pub const thirteen: List<Pair> = pitch + [
  pair(0, 34, 274, 519),
  pair(16.5, 34, 490, 519),
  pair(5.5, 24.84, 388, 449),
  pair(5.5, 43.16, 298, 600),
  pair(43.35, 34, 843, 519),
]

pub fn has_misses(fit: Fit, misses: [F64]) -> Bool {
  for index, one in fit.pairs {
    if not (one.miss is some(miss) and miss.is_near(misses[index], 0.002)) { return false }
  }

  fit.pairs.size == misses.size
}

pub fn with_targets_swapped(pairs: [Pair], one: Int, other: Int) -> List<Pair> {
  var swapped = copy pairs
  swapped[one].target = pairs[other].target
  swapped[other].target = pairs[one].target
  swapped
}

// Returns marks in a near row and a far row of a road, with two at least in each. The far row looks
// `shrink` times smaller, and each target is off by up to `noise` both ways.
pub fn road_pairs(edit rng: random.Rng, count: Size, shrink: F64, noise: F64) -> List<Pair> {
  var places = List.filled_by(41, i => F64(i) / 2)
  rng.shuffle(edit places)
  near_count = 2 + rng.below(count - 3)
  List.filled_by(count, index => {
    x = places[index]
    (y, scale, row) = if index < near_count {
      (0.0, 50.0, 1000.0)
    } else {
      (100.0, 50 / shrink, 300.0)
    }

    Pair {
      source: point(x, y),
      target: point(960 + (x - 10) * scale, row) + random_point(edit rng, noise),
    }
  })
}

// The same, but clicked to a whole pixel, with a far row that's 25 to 300 times smaller.
pub fn road_clicks(edit rng: random.Rng, count: Size) -> List<Pair> {
  shrink = [25.0, 100.0, 300.0][rng.below(3)]
  road_pairs(edit rng, count, shrink, 1)
    .map(one => Pair { ..one, target: one.target.map(x => x.round()) })
}

pub fn left_out(fit: Fit) -> List<Int> {
  List.filled_by(fit.pairs.size, index => index).filter(index => not fit.pairs[index].is_kept)
}

// Measures each pair again with the fit's map, as a caller would, and checks the rules.
pub fn expect_truthful(fit: Fit, pairs: [Pair], tolerance: F64?) {
  expect fit.pairs.size == pairs.size
  var kept = List<Pair>(), different = List<Pair>(), worst = 0.0, length = 0.0
  for index, pair in pairs {
    image = fit.map.map_point(pair.source) catch :too_large { none }
    miss = image.map(at => (at.x - pair.target.x).hypot(at.y - pair.target.y)) else F64.infinity()
    expect fit.pairs[index].miss == (if miss.is_finite() { some(miss) } else { none })
    expect fit.pairs[index].is_kept == (tolerance is none or miss <= (tolerance else 0))
    if different.has(pair) { continue }
    different.push(pair)
    if fit.pairs[index].is_kept {
      kept.push(pair)
      (worst, length) = (max(worst, miss), length.hypot(miss / F64(pairs.size)))
    }
  }

  expect worst.is_finite() and fit.root_mean_square <= worst
  expected = length * (F64(pairs.size) / F64(kept.size).sqrt())
  expect fit.root_mean_square.is_near(expected, worst * 1e-9 + 1e-320)
  expect different.size == 4 or (kept.size >= 5 and kept.size * 2 > different.size)

  // The others had no pull on the map.
  expect Homography.fit(kept).map == fit.map
}
