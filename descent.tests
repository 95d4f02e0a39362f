import random
import ./helpers { grid, noisy_pairs, pair, pitch }

test "the pitch's misses are found from every start" {
  misses = [1.550, 0.563, 0.211, 0.514, 1.031, 1.431, 1.263, 0.620]
  found = minimums(pitch) + [nearest(pitch, 10), from_affine(pitch)].filter_map(one => one)
  expect found.size == 20
  for estimate in found {
    expect estimate.is_least
    for index, one in pitch { expect estimate.miss(one).is_near(misses[index], 0.002) }
  }
}

test "the guess alone matches exact pairs, and gives no miss beyond the horizon" {
  estimate = nearest(grid, 0) else panic("the grid isn't a line")
  expect grid.all(one => estimate.miss(one) < 1e-9)
  expect estimate.miss(pair(-2, 1, 24, -12)) == F64.infinity()
}

test "pairs that would fold the picture have no minimum" {
  folded = [pair(0, 0, 0, 0), pair(2, 0, 2, 0), pair(2, 2, 0, 2), pair(0, 2, 2, 2)].list()
  expect minimums(folded + [each(folded[0], pair(1, 1, 1, 1))]).is_empty()
}

// Each pair is within the noise of the map that made it, and the changes keep that so.
test "pairs that some map matches are never ruled out, however thin or far away" (seed: u32) {
  var rng = random.new(seed)
  noise = F64.ldexp(1, 8 - rng.below(60))
  (thinness, offset) = (F64.ldexp(1, -rng.below(30)), F64.ldexp(1, rng.below(50)))
  pairs = noisy_pairs(edit rng, 5 + rng.below(8), noise).map(one => {
    source = point(one.source.x, one.source.x + one.source.y * thinness)
    Pair { source, target: one.target + point(offset, offset) }
  })

  expect not cannot_agree(pairs, noise * 1.42)
}

test "pairs with one that's wrong are ruled out, and the bound isn't far off for good ones" {
  expect cannot_agree(pitch + [pair(30, 30, 700, 500)], 3)
  expect cannot_agree(pitch, 0.5) and not cannot_agree(pitch, 1.55)
}
