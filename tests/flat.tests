// Pairs whose sum keeps shrinking until the plane is flattened are refused.
import perspective { Homography, Pair, point }
import ../helpers { pair }

const far_clicks_swapped: List<Pair> = [
  pair(2, 0, 559, 1000),
  pair(5, 0, 709, 1000),
  pair(17, 100, 976, 300),
  pair(18, 100, 973, 301),
  pair(20, 0, 1461, 999),
]

const far_clicks_crowded: List<Pair> = [
  pair(6, 0, 759, 1000),
  pair(9, 0, 910, 1001),
  pair(13, 100, 968, 300),
  pair(14, 100, 967, 299),
  pair(20, 0, 1459, 999),
]

const near_clicks_swapped: List<Pair> = [
  pair(2, 100, 561, 300),
  pair(6, 0, 1060, 999),
  pair(12, 0, 760, 1000),
  pair(15, 100, 1211, 300),
  pair(17, 100, 1308, 299),
]

test "pairs that would flatten the plane to a spot are refused" {
  pairs = each(far_clicks_swapped, far_clicks_crowded, near_clicks_swapped)
  expect Homography.fit(pairs, each(none, some(5.0))) fails :disagree
}

// In the first, the row's rounding is mostly magnified along it. In the second, one of its marks is
// next to the origin, and has next to no rounding of its own.
test "the rounding of a slanted row doesn't get a flattened map accepted" {
  along = [
    pair(13, 0, 1110, 1001),
    pair(15, 0, 967, 300),
    pair(16, 0, 1259, 1000),
    pair(8, 100, 958, 300),
    pair(14, 100, 963, 299),
    pair(15, 100, 965, 301),
    pair(17, 100, 1209, 1000),
  ]

  at_origin = [
    pair(0, 0, 1460, 1000),
    pair(11, 0, 1011, 1000),
    pair(20, 0, 461, 1000),
    pair(0, 100, 955, 300),
    pair(14, 100, 962, 299),
  ]

  turned = each(along.list(), at_origin.list()).map(one => {
    Pair { ..one, source: one.source.rotate(point(0.6, 0.8)) + point(0.1, 0.3) }
  })

  expect Homography.fit(turned) fails :disagree
}

// Here the sum does have a minimum, but its matrix has no inverse, or only has one by rounding.
test "pairs that would flatten the plane to a line are refused" {
  pairs = [
    pair(2, 1, 20, 0),
    pair(2, 0, 20, 10),
    pair(1, 1, 10, 10),
    pair(0, 1, 0, 10),
    pair(0, 2, 0, 20),
  ]

  expect Homography.fit(pairs) fails :disagree
}
