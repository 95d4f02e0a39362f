// What the tests of fits share.
import perspective { Fit, Homography, Pair, Point }

pub fn takes(map: Homography, from: Point, to: Point) -> Bool {
  map.map_point(from) is some(at) and (at - to).max_abs_component() <= 0.002
}

pub fn has_misses(fit: Fit, misses: [F64]) -> Bool {
  for index, one in fit.pairs {
    if not (one.miss is some(miss) and miss.is_near(misses[index], 0.002)) { return false }
  }

  fit.pairs.size == misses.size
}

pub fn with_targets_swapped(pairs: [Pair], one: Int, other: Int) -> List<Pair> {
  var swapped = copy pairs
  swapped[one].target = pairs[other].target
  swapped[other].target = pairs[one].target
  swapped
}

pub fn left_out(fit: Fit) -> List<Int> {
  List.filled_by(fit.pairs.size, index => index).filter(index => not fit.pairs[index].is_kept)
}

// Measures each pair again with the fit's map, as a caller would, and checks the rules.
pub fn expect_truthful(fit: Fit, pairs: [Pair], tolerance: F64?) {
  expect fit.pairs.size == pairs.size
  var kept = List<Pair>(), different = List<Pair>(), worst = 0.0, length = 0.0
  for index, pair in pairs {
    image = fit.map.map_point(pair.source) catch :too_large { none }
    miss = image.map(at => (at.x - pair.target.x).hypot(at.y - pair.target.y)) else F64.infinity()
    expect fit.pairs[index].miss == (if miss.is_finite() { some(miss) } else { none })
    expect fit.pairs[index].is_kept == (tolerance is none or miss <= (tolerance else 0))
    if different.has(pair) { continue }
    different.push(pair)
    if fit.pairs[index].is_kept {
      kept.push(pair)
      (worst, length) = (max(worst, miss), length.hypot(miss / F64(pairs.size)))
    }
  }

  expect worst.is_finite() and fit.root_mean_square <= worst
  expected = length * (F64(pairs.size) / F64(kept.size).sqrt())
  expect fit.root_mean_square.is_near(expected, worst * 1e-9 + 1e-320)
  expect different.size == 4 or (kept.size >= 5 and kept.size * 2 > different.size)

  // The others had no pull on the map.
  expect Homography.fit(kept).map == fit.map
}
