// Fits that leave wrong pairs out.
import perspective { Homography, Pair, point }
import random
import ../helpers { grid, lands_near, noisy_pairs, pair, pitch, random_point }
import ./fit_helpers {
  expect_truthful, has_misses, left_out, road_clicks, thirteen, with_targets_swapped,
}

test "two swapped marks on the pitch are left out" {
  pairs = with_targets_swapped(pitch, 4, 6)
  fit = Homography.fit(pairs, 3.0)
  expect_truthful(fit, pairs, 3.0)
  expect left_out(fit) == [4, 6]
  expect has_misses(fit, [0.482, 0.862, 0.114, 0.870, 198.723, 1.295, 195.607, 0.450])
  expect fit.root_mean_square.is_near(0.777, 0.002)
  expect lands_near(fit.map.map_point(point(94, 34)), point(1499.523, 518.698), 0.002)
}

test "a pair has no miss beyond the horizon or on it, or if no float holds its image or its miss" {
  most = F64.max_value()
  tenth = each(pair(-2, 1, 24, -12), pair(-1, 1, 0, 0), pair(0, most, 0, 0), pair(1, 1, most, most))
  fit = Homography.fit(grid + [tenth], each(0.01, 5e-324))
  expect left_out(fit) == [9] and fit.pairs[9].miss is none
  expect fit.map.map_point(point(2, 1)) == point(8, 4)
}

test "a miss that equals the tolerance is kept, and one that's a float over isn't" {
  pairs = pitch + [pair(30, 30, 0, 0)]
  miss = Homography.fit(pitch).pairs[0].miss else panic("it's kept")
  expect left_out(Homography.fit(pairs, miss)) == [8]

  fit = Homography.fit(pairs, miss.nextafter(0))
  expect_truthful(fit, pairs, miss.nextafter(0))
  expect left_out(fit).size == 2
}

// The search allows for its own rounding, so it proposes all thirteen both times.
test "of thirteen pairs, one that's a float over the tolerance has no pull on the map" {
  all = Homography.fit(thirteen)
  largest = all.pairs[12].miss else panic("it's kept")
  expect all.root_mean_square.is_near(1.033, 0.002) and largest.is_near(2.077, 0.002)
  expect all.pairs.all(one => one.miss is some(miss) and miss <= largest)
  expect left_out(Homography.fit(thirteen, largest)).is_empty()

  fit = Homography.fit(thirteen, largest.nextafter(0))
  expect left_out(fit) == [12] and fit.pairs[12].miss is some(miss) and miss.is_near(2.571, 0.002)
  expect fit.root_mean_square.is_near(0.843, 0.002)
  expect fit.map == Homography.fit(thirteen[..12]).map
}

test "of two sets of one size, the one with the smaller misses is kept" {
  (marks, worse_miss, root_mean_square) = each((pitch, 7.586, 1.198), (thirteen, 7.184, 1.216))
  (better, worse) = (pair(94, 34, 1501, 515), pair(94, 34, 1501, 524))
  expect [better, worse].all(click => left_out(Homography.fit(marks + [click], 3.0)).is_empty())

  pairs = marks + each([better, worse], [worse, better])
  fit = Homography.fit(pairs, 3.0)
  expect left_out(fit) is [index]
    and pairs[index] == worse
    and fit.pairs[index].miss is some(miss)
    and miss.is_near(worse_miss, 0.002)
  expect fit.root_mean_square.is_near(root_mean_square, 0.002)
}

test "a bad tolerance is refused, after too few pairs and before any other fault" {
  bad = each(0.0, -1.0, F64.nan(), F64.infinity())
  expect Homography.fit(grid[..3], bad) fails :too_few
  expect Homography.fit(grid[..each(4, 9)], bad) fails :bad_tolerance
  expect Homography.fit(grid + [pair(0, 0, F64.nan(), 0)], bad) fails :bad_tolerance
}

test "five pairs at least have to agree, and more than half" {
  expect Homography.fit(pitch, 0.001) fails :disagree
  expect Homography.fit(pitch[..4] + [pair(30, 30, 0, 0)], 3.0) fails :disagree

  wrong = List.filled_by(6, i => pair(F64(7 * i), F64(i * i), F64(i * i * i), F64(2000 - 300 * i)))
  expect left_out(Homography.fit(pitch[..6] + wrong[..5], 3.0)) == [6, 7, 8, 9, 10]
  expect Homography.fit(pitch[..6] + wrong, 3.0) fails :disagree
}

test "pairs that agree aren't enough if they're in a line" {
  line = List.filled_by(7, i => pair(F64(i), 0, F64(i), 0))
  expect Homography.fit(line + [pair(0, 5, 0, 5), pair(6, 5, 3, -9)], 0.01) fails :disagree
}

// Drawing four pairs at a time finds neither of these sets.
test "every set is tried, of nine pairs and of twelve" {
  nine = [
    pair(10, 15, 479, 385),
    pair(30, 10, 713, 354),
    pair(5, 20, 402, 417),
    pair(45, 15, 875, 382),
    pair(5, 5, 455, 326),
    pair(45, 65, 530, 350),
    pair(0, 40, 300, 580),
    pair(40, 10, 690, 330),
    pair(15, 5, 80, 530),
  ]

  fit = Homography.fit(nine, 2.0)
  expect left_out(fit) == [5, 6, 7, 8] and fit.root_mean_square.is_near(0.524, 0.002)

  twelve = [
    pair(45, 15, 874, 384),
    pair(10, 15, 478, 384),
    pair(25, 45, 566, 616),
    pair(0, 60, 98, 789),
    pair(15, 45, 425, 618),
    pair(25, 35, 597, 526),
    pair(10, 65, 222, 856),
    pair(35, 35, 340, 610),
    pair(50, 45, 990, 590),
    pair(45, 5, 930, 610),
    pair(0, 55, 220, 760),
    pair(10, 0, 310, 310),
  ]

  expect left_out(Homography.fit(twelve + [twelve[0]], 2.0)) == [7, 8, 9, 10, 11]
}

test "huge wrong targets among twelve pairs are left out" {
  var rng = random.new(each(0..5))
  var pairs = noisy_pairs(edit rng, 12, 1)
  for edit one in pairs[..5] {
    one.target = random_point(edit rng, F64.ldexp(1, 20 + rng.below(1000)))
  }

  expect left_out(Homography.fit(pairs, 3.0)) == [0, 1, 2, 3, 4]
}

// The slow model fits every set of the pairs, with no tolerance.
fn most_that_agree(pairs: [Pair], tolerance: F64) -> Int {
  var most = 0
  for bits in reverse 0..(1 << pairs.size) {
    indexes = List.filled_by(pairs.size, i => i).filter(i => ((bits >> i) & 1) == 1)
    if indexes.size <= max(most, max(4, pairs.size / 2)) { continue }
    map = Homography.fit(indexes.map(i => pairs[i])).map catch _ { continue }
    within = List.filled_by(pairs.size, i => i).filter(i => {
      map.map_point(pairs[i].source) is some(at) and (at - pairs[i].target).length() <= tolerance
    })

    if within == indexes { most = indexes.size }
  }

  most
}

test "of a few pairs, as many are kept as any set that agrees, even if the tolerance is tight" {
  is_road = each(false, true)
  var rng = random.new(1), refused = 0
  for _ in 0..40 {
    count = 6 + rng.below(3)
    var pairs = if is_road { road_clicks(edit rng, count) } else { noisy_pairs(edit rng, count, 1) }
    for edit one in pairs[..rng.below(3)] { one.target += random_point(edit rng, 20) }

    tolerance = (if is_road { 0.7 } else { 0.2 }) + rng.float()
    most = most_that_agree(pairs, tolerance)
    if most == 0 {
      expect Homography.fit(pairs, tolerance) fails :disagree
      refused += 1
    } else {
      fit = Homography.fit(pairs, tolerance)
      expect_truthful(fit, pairs, tolerance)
      expect left_out(fit).size == pairs.size - most
    }
  }

  expect 0 < refused < 20
}
