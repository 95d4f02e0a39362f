// Fits of marks in a near row and a far row, as on a road. Their maps are steep, and a sum that
// keeps shrinking until the plane is flattened is never far away.
import perspective { Homography, Pair, Point, point }
import random
import ../helpers { lands_near, pair }
import ./fit_helpers { expect_truthful, left_out, road_clicks, road_pairs, with_targets_swapped }
import ./least_model { is_fitted_least }

// A mark's x in the source, and its click.
type Mark = (F64, F64, F64)

fn near_row(marks: [Mark]) -> List<Pair> { marks.map(((x, to_x, to_y)) => pair(x, 0, to_x, to_y)) }

fn far_row(marks: [Mark]) -> List<Pair> { marks.map(((x, to_x, to_y)) => pair(x, 100, to_x, to_y)) }

// Turned, the rows are only straight to within rounding, which a flattened map could magnify.
fn slanted(pairs: [Pair], offset: Point = point(0.1, 0.3)) -> List<Pair> {
  pairs.map(one => Pair { ..one, source: one.source.rotate(point(0.6, 0.8)) + offset })
}

test "pairs that would flatten the plane to a spot are refused" {
  far_clicks_swapped = near_row([(2, 559, 1000), (5, 709, 1000), (20, 1461, 999)])
    + far_row([(17, 976, 300), (18, 973, 301)])
  far_clicks_crowded = near_row([(6, 759, 1000), (9, 910, 1001), (20, 1459, 999)])
    + far_row([(13, 968, 300), (14, 967, 299)])
  near_clicks_swapped = near_row([(6, 1060, 999), (12, 760, 1000)])
    + far_row([(2, 561, 300), (15, 1211, 300), (17, 1308, 299)])

  pairs = each(far_clicks_swapped, far_clicks_crowded, near_clicks_swapped)
  expect Homography.fit(pairs, each(none, some(5.0))) fails :disagree
}

// In the first, the row's rounding is mostly magnified along it. In the second, one of its marks is
// next to the origin, and has next to no rounding of its own.
test "the rounding of a slanted row doesn't get a flattened map accepted" {
  along = near_row([(13, 1110, 1001), (15, 967, 300), (16, 1259, 1000)])
    + far_row([(8, 958, 300), (14, 963, 299), (15, 965, 301), (17, 1209, 1000)])
  at_origin = near_row([(0, 1460, 1000), (11, 1011, 1000), (20, 461, 1000)])
    + far_row([(0, 955, 300), (14, 962, 299)])

  expect Homography.fit(slanted(each(along, at_origin))) fails :disagree
}

// The far clicks are one above the other, so the best map puts them a thousandth of a pixel apart.
test "a map that all but flattens the plane is given if its sum is least" {
  near = near_row([(9, 910, 1000), (13, 1110, 1001), (20, 1460, 1001)])
  far = far_row([(2, 959, 300), (6, 959, 301)])
  expect is_fitted_least(near + far)
}

test "a steep map is given though the last step toward it gains next to nothing" {
  near = near_row([
    (2, 560, 1000),
    (3, 610, 1000),
    (4, 660, 999),
    (9, 909, 1000),
    (11, 1010, 1000),
    (12, 1060, 999),
    (13, 1111, 999),
    (17, 1310, 1000),
    (19, 1410, 1000),
    (20, 1460, 1000),
  ])

  far = far_row([(12, 962, 299), (13, 962, 300)])
  expect is_fitted_least(near + far)
}

fn few_road_clicks(edit rng: random.Rng) -> List<Pair> {
  pairs = road_clicks(edit rng, 5 + rng.below(3))
  if rng.chance(0.5) { with_targets_swapped(pairs, 0, rng.below(pairs.size)) } else { pairs }
}

test "marks in two rows are refused unless the sum is least" {
  var rng = random.new(4), fitted = 0
  for _ in 0..400 {
    if is_fitted_least(few_road_clicks(edit rng)) { fitted += 1 }
  }

  expect 200 < fitted < 350
}

test "marks in two rows get the same answer when they're turned, or in survey coordinates" {
  var rng = random.new(4)
  offset = each(point(0.1, 0.3), point(500_000.1, 5_400_000.3))
  for _ in 0..200 {
    pairs = few_road_clicks(edit rng)
    turned = slanted(pairs, offset)
    fit = Homography.fit(pairs) catch _ {
      expect Homography.fit(turned) fails _
      continue
    }

    // Survey coordinates are rounded enough to hide a minimum whose far row is under a pixel wide.
    turned_fit = Homography.fit(turned) catch :disagree {
      expect offset.x > 1 and fit.map.magnification(point(10, 100)) is some(far) and far.most < 0.05
      continue
    }

    expect turned_fit.root_mean_square.is_near(fit.root_mean_square, 1e-3)
  }
}

test "a steep map is given, with the near row on either side" {
  var rng = random.new(5)
  (shrink, side) = (each(1e3, 1e6, 1e8, 1e10), each(0.0, 100.0))
  for _ in 0..20 {
    pairs = road_pairs(edit rng, 5 + rng.below(6), shrink, 0.1 / shrink)
      .map(one => Pair { ..one, source: (one.source - point(0, side)).abs() })

    // The map that made the pairs misses each by less than this.
    expect Homography.fit(pairs).root_mean_square < 0.142 / shrink
  }
}

test "one wrong click doesn't get exact marks called wrong" {
  near = near_row([(0, 460, 1000), (8, 860, 1000), (16, 1260, 1000), (19, 1410, 1000)])
  far = far_row([(0, 950, 300), (3, 953, 301), (4, 953, 300), (13, 1364, 871)])
  fit = Homography.fit(near + far, 3.0)
  expect left_out(fit) == [7] and fit.root_mean_square.is_near(0.380, 0.002)
  expect lands_near(fit.map.map_point(point(10, 0)), point(960.002, 1000), 0.002)
}

test "one wrong click doesn't get five good ones refused" {
  near = near_row([(13, 1111, 1000), (15, 1210, 999), (18, 1361, 1001)])
  far = far_row([(3, 954, 301), (4, 955, 300), (11, 424, 380)])
  fit = Homography.fit(near + far, 5.0)
  expect left_out(fit) == [5] and fit.root_mean_square.is_near(0.589, 0.002)
}

test "one wrong click doesn't get 29 good ones refused" {
  near = near_row([
    (0, 460, 1001),
    (1, 510, 1000),
    (2, 560, 1000),
    (3, 610, 1000),
    (4, 660, 1000),
    (6, 760, 1000),
    (9, 910, 1000),
    (10, 959, 1000),
    (11, 1010, 999),
    (12, 1059, 1001),
    (13, 1110, 999),
    (14, 1161, 1000),
    (15, 1210, 1000),
    (16, 1260, 1000),
    (19, 1411, 1000),
    (20, 1460, 1000),
  ])

  far = far_row([
    (0, 955, 301),
    (1, 955, 301),
    (3, 956, 300),
    (4, 957, 300),
    (6, 958, 300),
    (7, 958, 300),
    (8, 959, 300),
    (9, 959, 300),
    (11, 961, 300),
    (12, 960, 301),
    (14, 962, 299),
    (15, 963, 300),
    (16, 498, 579),
    (20, 965, 300),
  ])

  fit = Homography.fit(near + far, 3.0)
  expect left_out(fit) == [28] and fit.root_mean_square.is_near(0.662, 0.002)
}

// Returns false if the good marks that were drawn don't agree alone, or their map fits a wrong one.
fn keeps_the_good_marks(edit rng: random.Rng, count: Size, wrong_count: Size) -> Bool {
  var good = road_clicks(edit rng, count)
  wrong = List.filled_by(wrong_count, _ => {
    Pair {
      ..good.remove(rng.below(good.size)),
      target: point(rng.float() * 1920, rng.float() * 1080),
    }
  })

  alone = Homography.fit(good) catch _ { return false }
  if alone.pairs.any(one => one.miss is some(miss) and miss > 3) { return false }
  if wrong.any(
    one => alone.map.map_point(one.source) is some(at) and (at - one.target).length() <= 3
  ) {
    return false
  }

  fit = Homography.fit(good + wrong, 3.0)
  expect_truthful(fit, good + wrong, 3.0)
  expect left_out(fit).size <= wrong_count
  true
}

test "of up to twelve marks, as many are kept as the good ones that agree alone" {
  set_time_limit(120s)
  var rng = random.new(each(0..3)), checked = 0
  for _ in 0..50 {
    count = 6 + rng.below(7)
    if keeps_the_good_marks(edit rng, count, 1 + rng.below(count / 5)) { checked += 1 }
  }

  expect checked > 30
}

test "of more marks, as many are kept as the good ones that agree alone" {
  set_time_limit(120s)
  var rng = random.new(each(0..3)), checked = 0
  for _ in 0..30 {
    if keeps_the_good_marks(edit rng, 13 + rng.below(25), 1 + rng.below(3)) { checked += 1 }
  }

  expect checked > 20
}
