import random
import ./helpers { square }
import ./shapes { point }

// The slow model tries every four of the points as corners.
fn has_four_corners(points: [Point]) -> Bool {
  for a in 0..points.size {
    for b in 0..a {
      for c in 0..b {
        for d in 0..c {
          four = [points[a], points[b], points[c], points[d]]
          _ = corners.check(four, four) catch _ { continue }
          return true
        }
      }
    }
  }

  false
}

test "points have landmarks just when four of them could be corners" (seed: u32) {
  var rng = random.new(seed)
  (scale, shift) = rng.choice([
    (point(1, 1), point(0, 0)),
    (point(0.1, 0.3), point(-0.1, 0)),
    (point(0.1, 0.3), point(500_000, 5_400_000)),
    (point(1e-300, 1e300), point(0, 0)),
    (point(5e-324, 5e-324), point(0, 0)),
  ]) else panic("there are choices")

  points = List.filled_by(4 + rng.below(4), _ => {
    point(F64(rng.below(3)), F64(rng.below(3))).times(scale) + shift
  })

  expect (landmarks(points) is not none) == has_four_corners(points)
  if landmarks(points) is some(indexes) { expect has_four_corners(indexes.map(i => points[i])) }
}

test "decimals in a line and one repeated spot have no landmarks, but a second spot gives some" {
  line = [point(0.1, 0.3), point(0.2, 0.6), point(0.3, 0.9), point(0.4, 1.2)].list()
  spot = each(point(5, 0), point(0, 0.1), point(0.25, 0.7), point(1e300, -1e300))
  expect landmarks(line) is none
  expect landmarks(line + [spot, spot]) is none
  expect landmarks([spot, spot * F64.nextafter(1, 2)].list() + line) is none
  expect landmarks(line + [spot, point(7, 1)]) is not none
}

test "points that are all on the sides of a triangle can have landmarks" {
  expect landmarks([point(0, 0), point(1, 0), point(2, 0), point(0, 1), point(0, 2)]) is not none
}

test "two huge points don't put a small square in their line" {
  huge = point(1, 1) * each(1e20, F64.max_value())
  expect landmarks([huge, -huge].list() + square) is not none
}
