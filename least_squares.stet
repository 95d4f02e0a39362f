// Fitting a map to a set of pairs, all of which are kept. A descent in floats proposes the map,
// which is then held exactly and polished. minimum.stet has the checks that it meets on the way.
part of perspective

// Returns a map at which the sum of all the pairs' squared misses is least, if one can be found.
fn least_squares(pairs: [Pair]) -> Homography? {
  // Pairs that match exactly get their exact map, which floats would only come close to.
  through_four = through_landmarks(pairs)
  if through_four is some(map) and pairs.all(pair => map.miss(pair) == 0.0) { return map }

  // If the coordinates differ hugely in size, the exact map through four is the better start.
  [lowest_minimum(pairs), through_four?.polished(pairs)]
    .filter_map(map => map)
    .min_by(map => Choice.of(map, pairs, none).root_mean_square)
}

fn lowest_minimum(pairs: [Pair]) -> Homography? {
  for estimate in descent.minimums(pairs) {
    if Homography.invertible(estimate.matrix())?.polished(pairs) is some(map) { return map }
  }

  none
}

// Returns a map that takes four well spread pairs to their matches.
fn through_landmarks(pairs: [Pair]) -> Homography? {
  marks = (try spread.landmarks(pairs.map(pair => pair.source))).map(index => pairs[index])
  for d in 3..6 {
    for c in 2..d {
      for b in 1..c {
        for a in 0..b {
          return between_pairs(marks[a], marks[b], marks[c], marks[d]) catch _ { continue }
        }
      }
    }
  }

  none
}

// One or two corrections are usual. The limit is for pairs whose images are rounded so much that
// every correction finds something to do.
const most_corrections = 5

// Fits a second map from this one's images to the targets, and returns the two composed. Those
// images are right to the last bit, so that takes out what an estimate lost to rounding, as it does
// near the horizon. Returns none unless the sum is then least.
fn Homography.polished(self, pairs: [Pair]) -> Homography? {
  var map = self, carried = try @carried(pairs)
  for round in 1..=most_corrections {
    correction = try descent.from_affine(carried)
    if correction.outlook is :hopeless { return none }
    map = try Homography.invertible(map.exact.then(correction.matrix()))
    carried = try map.carried(pairs)

    // From close by, Newton's method needs one step at most. A correction that took more had far to
    // go, so it lost to rounding as the estimate did, and is corrected in turn.
    had_far_to_go = correction.steps > 1
    if had_far_to_go and round < most_corrections { continue }
    if minimum.is_least(pairs, carried, at => map.position(at)) { return map }
  }

  none
}

// Returns the pairs with each source moved to where it lands.
fn Homography.carried(self, pairs: [Pair]) -> List<Pair>? {
  var rest = List<Pair>()
  for pair in pairs {
    rest.push(Pair { ..pair, source: try @position(pair.source) })
  }

  rest
}

fn Homography.invertible(matrix: Matrix) -> Homography? {
  if matrix.determinant().is_zero() { none } else { Homography.of(matrix) }
}
