import ./helpers { grid, pair, pitch }

test "the pitch's misses are found from every start" {
  misses = [1.550, 0.563, 0.211, 0.514, 1.031, 1.431, 1.263, 0.620]
  found = minimums(pitch) + [nearest(pitch, 10), from_affine(pitch)].filter_map(one => one)
  expect found.size == 20
  for estimate in found {
    expect estimate.outlook is :likely
    for index, one in pitch { expect estimate.miss(one).is_near(misses[index], 0.002) }
  }
}

test "the guess alone matches exact pairs, and gives no miss beyond the horizon" {
  estimate = nearest(grid, 0) else panic("the grid isn't a line")
  expect grid.all(one => estimate.miss(one) < 1e-9)
  expect estimate.miss(pair(-2, 1, 24, -12)) == F64.infinity()
}

test "pairs that would fold the picture have no minimum" {
  folded = [pair(0, 0, 0, 0), pair(2, 0, 2, 0), pair(2, 2, 0, 2), pair(0, 2, 2, 2)].list()
  expect minimums(folded + [each(folded[0], pair(1, 1, 1, 1))]).is_empty()
}
