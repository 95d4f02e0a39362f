// Fits that keep every pair, and refusals.
import perspective { Homography, Pair, Window, point }
import ../helpers { four, grid, lands_near, pair, pitch, square }
import ./fit_helpers { has_misses, with_targets_swapped }

const page: List<Pair> = [
  pair(300, 200, 0, 0),
  pair(500, 200, 210, 0),
  pair(600, 400, 210, 297),
  pair(200, 400, 0, 297),
]

test "four pairs give the map between those corners" {
  fit = Homography.fit(page, each(none, some(3.0), some(5e-324)))
  expect fit.map == Homography.between(four(i => page[i].source), four(i => page[i].target))
  expect fit.pairs.size == 4 and fit.pairs.all(one => one.is_kept and one.miss == 0.0)
  expect fit.root_mean_square == 0
}

test "four pairs are refused as their corners are" {
  expect Homography.fit(with_targets_swapped(page, 2, 3), each(none, some(3.0))) fails :corners(
    :folded([:third, :fourth])
  )

  var spoiled = copy grid[..4]
  spoiled[0].target.x = F64.nan()
  expect Homography.fit(spoiled) fails :corners(:in_line(:source, [:first, :second, :third]))
}

test "the grid is matched exactly" {
  fit = Homography.fit(grid)
  expect fit.pairs.size == 9 and fit.pairs.all(one => one.is_kept and one.miss == 0.0)
  expect fit.map.map_point(point(2, 1)) == point(8, 4)
  expect fit.map.map_point(point(each(-1, -2), 0)) is none
  expect fit.map.inverse().map_point(point(8, 4)) == point(2, 1)
}

test "the pitch is fitted, in survey coordinates too" {
  offset = each(point(0, 0), point(500_000, 5_400_000))
  fit = Homography.fit(pitch.map(one => Pair { ..one, source: one.source + offset }))
  expect has_misses(fit, [1.550, 0.563, 0.211, 0.514, 1.031, 1.431, 1.263, 0.620])
  expect fit.root_mean_square.is_near(1.007, 0.002)
  expect lands_near(fit.map.map_point(point(94, 34) + offset), point(1500.814, 518.418), 0.002)
}

// At 1e15, floats are an eighth of a pixel apart, so the misses are rounded that much.
test "the pitch fits as well as rounding allows when its targets are far from the origin" {
  (offset, rounding) = each((5.4e6, 1e-8), (1e12, 1e-3), (1e15, 0.125))
  fit = Homography.fit(pitch.map(one => Pair { ..one, target: one.target + point(offset, offset) }))
  expect fit.root_mean_square.is_near(Homography.fit(pitch).root_mean_square, rounding)
}

test "the pitch fits as well when it's mirrored, repeated, or of any size in either plane" {
  from = each(point(1, 1), point(-1, 1), point(1e-300, 1e300), point(1e306, -1e306))
  to = each(1.0, 1e-300, 1e305)
  scaled = pitch.map(one => Pair { source: one.source.times(from), target: one.target * to })
  fit = Homography.fit(scaled.repeat(each(1, 3)))
  expect (fit.root_mean_square / to).is_near(Homography.fit(pitch).root_mean_square, 1e-9)
}

test "with no tolerance, wrong pairs are kept" {
  fit = Homography.fit(with_targets_swapped(pitch, 4, 6))
  expect fit.pairs.all(one => one.is_kept) and fit.root_mean_square.is_near(96.355, 0.002)
}

test "too few pairs, a NaN, a line and a fold are refused" {
  expect Homography.fit(grid[..each(0..4)]) fails :too_few
  expect Homography.fit(grid[..5] + [pair(1, 2, F64.nan(), 12)]) fails :not_finite(:target, 5)
  expect Homography.fit(grid[..4] + [grid[3]]) fails :in_line(:source)
  expect Homography.fit(with_targets_swapped(page, 2, 3) + [page[0]]) fails :disagree
}

test "a fitted map inverts, composes and trims" {
  map = Homography.fit(pitch).map
  expect map.then(map.inverse()) == Homography.identity()
  expect map.inverse().map_point(point(500, -2000)) is none

  // This reaches behind the camera, and covers the whole window.
  ground = square.map(at => (at * 2 - 1) * 1e6)
  expect map.map_polygon(ground, Window(point(0, 0), point(1920, 1080))) is :trimmed([piece])
    and piece.size == 4
}
