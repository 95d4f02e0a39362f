// Pairs whose sum keeps shrinking until the plane is flattened are refused.
import perspective { Homography, Pair }
import ../helpers { pair }

const far_clicks_swapped: List<Pair> = [
  pair(2, 0, 559, 1000),
  pair(5, 0, 709, 1000),
  pair(17, 100, 976, 300),
  pair(18, 100, 973, 301),
  pair(20, 0, 1461, 999),
]

const far_clicks_crowded: List<Pair> = [
  pair(6, 0, 759, 1000),
  pair(9, 0, 910, 1001),
  pair(13, 100, 968, 300),
  pair(14, 100, 967, 299),
  pair(20, 0, 1459, 999),
]

const near_clicks_swapped: List<Pair> = [
  pair(2, 100, 561, 300),
  pair(6, 0, 1060, 999),
  pair(12, 0, 760, 1000),
  pair(15, 100, 1211, 300),
  pair(17, 100, 1308, 299),
]

test "pairs that would flatten the plane to a spot are refused" {
  pairs = each(far_clicks_swapped, far_clicks_crowded, near_clicks_swapped)
  expect Homography.fit(pairs, each(none, some(5.0))) fails :disagree
}

// Here the sum does have a minimum, but its matrix has no inverse, or only has one by rounding.
test "pairs that would flatten the plane to a line are refused" {
  pairs = [
    pair(2, 1, 20, 0),
    pair(2, 0, 20, 10),
    pair(1, 1, 10, 10),
    pair(0, 1, 0, 10),
    pair(0, 2, 0, 20),
  ]

  expect Homography.fit(pairs) fails :disagree
}
