// Pairs that are listed more than once count as one.
import perspective { Homography, point }
import ../helpers { four, pair, pitch }
import ./fit_helpers { left_out, takes }

test "a wrong pair that's listed twice doesn't beat five good ones" {
  fit = Homography.fit(pitch[..5] + List.filled(2, pair(21, 11, 350, 150)), 3.0)
  expect left_out(fit) == [5, 6] and fit.root_mean_square.is_near(0.673, 0.002)
  expect fit.pairs[5..].all(one => one.miss is some(miss) and miss.is_near(336.337, 0.002))
  expect takes(fit.map, point(94, 34), point(1497.038, 520.209))
}

test "many copies of a wrong pair don't get the good ones refused" {
  (good, wrong, copies, root_mean_square) = each(
    (7, pair(2, 11, 1110, 530), 5, 1.033),
    (7, pair(2, 11, 1110, 530), 9, 1.033),
    (8, pair(1, 40, 1440, 830), 6, 1.007),
  )

  fit = Homography.fit(pitch[..good] + List.filled(copies, wrong), 3.0)
  expect left_out(fit) == List.filled_by(copies, i => good + i)
  expect fit.root_mean_square.is_near(root_mean_square, 0.002)
}

test "copies of a good pair have no more pull than it does" {
  fit = Homography.fit(pitch + List.filled(10, pitch[0]))
  expect fit.map == Homography.fit(pitch).map
  expect fit.pairs.size == 18 and fit.root_mean_square.is_near(1.007, 0.002)
}

test "four pairs and a copy give the map of the four, but the copy isn't a fifth that agrees" {
  pairs = pitch[..4] + [pitch[0]]
  fit = Homography.fit(pairs, each(none, some(3.0)))
  expect fit.map == Homography.between(four(i => pitch[i].source), four(i => pitch[i].target))
  expect fit.pairs.size == 5 and left_out(fit).is_empty()
  expect Homography.fit(pairs + [pair(21, 11, 350, 150)], 3.0) fails :disagree
}
