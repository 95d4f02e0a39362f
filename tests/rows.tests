// Marks in a near row and a far row, with wrong clicks among them.
import perspective { Homography, Pair, point }
import random
import ../helpers { lands_near, pair }
import ./fit_helpers { expect_truthful, left_out, road_clicks }

// Each mark is its x in the source, and its click.
fn row(y: F64, marks: [(F64, F64, F64)]) -> List<Pair> {
  marks.map(((x, to_x, to_y)) => pair(x, y, to_x, to_y))
}

test "one wrong click doesn't get exact marks called wrong" {
  near = row(0, [(0, 460, 1000), (8, 860, 1000), (16, 1260, 1000), (19, 1410, 1000)])
  far = row(100, [(0, 950, 300), (3, 953, 301), (4, 953, 300), (13, 1364, 871)])
  fit = Homography.fit(near + far, 3.0)
  expect left_out(fit) == [7] and fit.root_mean_square.is_near(0.380, 0.002)
  expect lands_near(fit.map.map_point(point(10, 0)), point(960.002, 1000), 0.002)
}

test "one wrong click doesn't get five good ones refused" {
  near = row(0, [(13, 1111, 1000), (15, 1210, 999), (18, 1361, 1001)])
  far = row(100, [(3, 954, 301), (4, 955, 300), (11, 424, 380)])
  fit = Homography.fit(near + far, 5.0)
  expect left_out(fit) == [5] and fit.root_mean_square.is_near(0.589, 0.002)
}

test "one wrong click doesn't get 29 good ones refused" {
  near = row(0, [
    (0, 460, 1001),
    (1, 510, 1000),
    (2, 560, 1000),
    (3, 610, 1000),
    (4, 660, 1000),
    (6, 760, 1000),
    (9, 910, 1000),
    (10, 959, 1000),
    (11, 1010, 999),
    (12, 1059, 1001),
    (13, 1110, 999),
    (14, 1161, 1000),
    (15, 1210, 1000),
    (16, 1260, 1000),
    (19, 1411, 1000),
    (20, 1460, 1000),
  ])

  far = row(100, [
    (0, 955, 301),
    (1, 955, 301),
    (3, 956, 300),
    (4, 957, 300),
    (6, 958, 300),
    (7, 958, 300),
    (8, 959, 300),
    (9, 959, 300),
    (11, 961, 300),
    (12, 960, 301),
    (14, 962, 299),
    (15, 963, 300),
    (16, 498, 579),
    (20, 965, 300),
  ])

  fit = Homography.fit(near + far, 3.0)
  expect left_out(fit) == [28] and fit.root_mean_square.is_near(0.662, 0.002)
}

// Returns false if the good marks that were drawn don't agree alone, or their map fits a wrong one.
fn keeps_the_good_marks(edit rng: random.Rng, count: Size, wrong_count: Size) -> Bool {
  var good = road_clicks(edit rng, count)
  wrong = List.filled_by(wrong_count, _ => {
    Pair {
      ..good.remove(rng.below(good.size)),
      target: point(rng.float() * 1920, rng.float() * 1080),
    }
  })

  alone = Homography.fit(good) catch _ { return false }
  if alone.pairs.any(one => one.miss is some(miss) and miss > 3) { return false }
  if wrong.any(
    one => alone.map.map_point(one.source) is some(at) and (at - one.target).length() <= 3
  ) {
    return false
  }

  fit = Homography.fit(good + wrong, 3.0)
  expect_truthful(fit, good + wrong, 3.0)
  expect left_out(fit).size <= wrong_count
  true
}

test "of up to twelve marks, as many are kept as the good ones that agree alone" {
  set_time_limit(120s)
  var rng = random.new(each(0..3)), checked = 0
  for _ in 0..50 {
    count = 6 + rng.below(7)
    if keeps_the_good_marks(edit rng, count, 1 + rng.below(count / 5)) { checked += 1 }
  }

  expect checked > 30
}

test "of more marks, as many are kept as the good ones that agree alone" {
  set_time_limit(120s)
  var rng = random.new(each(0..3)), checked = 0
  for _ in 0..30 {
    if keeps_the_good_marks(edit rng, 13 + rng.below(25), 1 + rng.below(3)) { checked += 1 }
  }

  expect checked > 20
}
