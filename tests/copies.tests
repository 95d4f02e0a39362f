// Pairs that are listed more than once count as one.
import perspective { Homography, Pair, point }
import random
import ../helpers { four, lands_near, noisy_pairs, pair, pitch, random_point }
import ./fit_helpers { left_out }

test "a wrong pair that's listed twice doesn't beat five good ones" {
  fit = Homography.fit(pitch[..5] + List.filled(2, pair(21, 11, 350, 150)), 3.0)
  expect left_out(fit) == [5, 6] and fit.root_mean_square.is_near(0.673, 0.002)
  expect fit.pairs[5..].all(one => one.miss is some(miss) and miss.is_near(336.337, 0.002))
  expect lands_near(fit.map.map_point(point(94, 34)), point(1497.038, 520.209), 0.002)
}

test "many copies of a wrong pair don't get the good ones refused" {
  (good, wrong, copies, root_mean_square) = each(
    (7, pair(2, 11, 1110, 530), 5, 1.033),
    (7, pair(2, 11, 1110, 530), 9, 1.033),
    (8, pair(1, 40, 1440, 830), 6, 1.007),
  )

  fit = Homography.fit(pitch[..good] + List.filled(copies, wrong), 3.0)
  expect left_out(fit) == List.filled_by(copies, i => good + i)
  expect fit.root_mean_square.is_near(root_mean_square, 0.002)
}

test "copies of a good pair have no more pull than it does" {
  fit = Homography.fit(pitch + List.filled(10, pitch[0]))
  expect fit.map == Homography.fit(pitch).map
  expect fit.pairs.size == 18 and fit.root_mean_square.is_near(1.007, 0.002)
}

test "four pairs and a copy give the map of the four, but the copy isn't a fifth that agrees" {
  pairs = pitch[..4] + [pitch[0]]
  fit = Homography.fit(pairs, each(none, some(3.0)))
  expect fit.map == Homography.between(four(i => pitch[i].source), four(i => pitch[i].target))
  expect fit.pairs.size == 5 and left_out(fit).is_empty()
  expect Homography.fit(pairs + [pair(21, 11, 350, 150)], 3.0) fails :disagree
}

test "refusals count the list as it was given" {
  four_listed = pitch[..3] + [pitch[0]]
  expect Homography.fit(four_listed) fails :corners(:in_line(:source, [:first, :second, :fourth]))
  expect Homography.fit(four_listed + [pitch[0]]) fails :in_line(:source)

  spoiled = List.filled(3, pitch[0]) + pitch[1..5] + [pair(F64.nan(), 0, 0, 0)]
  expect Homography.fit(spoiled) fails :not_finite(:source, 7)
}

test "pairs that differ by one float, in any of their numbers, count separately" {
  near = 5e-324
  fifth = each(pair(near, 0, 0, 0), pair(0, near, 0, 0), pair(0, 0, near, 0), pair(0, 0, 0, near))

  corners = [pair(0, 0, 0, 0), pair(9, 0, 9, 0), pair(9, 9, 9, 9), pair(0, 9, 0, 9)].list()
  expect left_out(Homography.fit(corners + [fifth, pair(3, 4, 90, 70)], 0.1)) == [5]
}

// The sizes run from too few pairs to more than every set is tried of. Whole numbers give ties and
// zeros, and a copy may have the other zero, or come before its pair.
test "listing pairs again, anywhere, changes nothing but the number of entries" (seed: u32) {
  var rng = random.new(seed)
  var pairs = noisy_pairs(edit rng, 3 + rng.below(13), 1)
  for edit one in pairs[..rng.below(pairs.size / 2 + 1)] {
    one.target = random_point(edit rng, 500)
  }

  if rng.chance(0.3) {
    for edit one in pairs { one.source = (one.source * 2).map(x => x.round()) }
  }

  var longer = copy pairs
  for _ in 0..=rng.below(10) {
    again = pairs[rng.below(min(pairs.size, 3))]
    source = again.source.map(x => if x == 0 { -x } else { x })
    longer.insert(rng.below(longer.size + 1), Pair { ..again, source })
  }

  tolerance = [none, some(3.0), some(1.0), some(300.0)][rng.below(4)]
  once = Homography.fit(pairs, tolerance) catch _ {
    expect Homography.fit(longer, tolerance) fails _
    return
  }

  fit = Homography.fit(longer, tolerance)
  expect fit.map == once.map and fit.root_mean_square == once.root_mean_square
  expect fit.pairs == longer.map(one => once.pairs[pairs.find(one) else panic("it's a copy")])
}

// These are at the edge of counting as in a line, and two are equally far from the smallest.
test "a copy that comes first doesn't change whether marks count as in a line" {
  pairs = [
    pair(-3, 3, -3, 3.9e15),
    pair(4, 1.2000000000000004, 4, 0.4440892098500626),
    pair(0, 0, 0, 0),
    pair(-4, -1.2000000000000026, -4, -2.6645352591003757),
    pair(2, 0.5999999999999999, 2, -0.11102230246251565),
    pair(-2, -0.5999999999999988, -2, 1.2212453270876722),
  ].list()

  expect map_of([pairs[each(0..6)]].list() + pairs) == map_of(pairs)
}

fn map_of(pairs: [Pair]) -> Homography? {
  Homography.fit(pairs).map catch _ { none }
}
