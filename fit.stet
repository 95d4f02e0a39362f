// Fitting a map to many pairs. The search is in floats, and only proposes a map. What the caller is
// told is then measured with that map itself.
part of perspective

pub data Fit {
  map: Homography,
  root_mean_square: F64,  // This is of the kept pairs' misses, with copies counted once.
  pairs: List<PairFit>,   // There's one for each pair, in the same order.
}

// The miss is the distance from where a pair's source lands to its target. There's none if the
// source is on or beyond the horizon, or if no float holds its image or its miss.
pub data PairFit { miss: F64?, is_kept: Bool }

// Returns the map that makes the sum of the kept pairs' squared misses least. With no tolerance,
// every pair is kept, and with one, just those that this map misses by no more than that. Misses
// are measured in the target, so that's where clicked or measured points belong. Pairs that
// are equal in all four numbers count as one.
pub fn Homography.fit(pairs: [Pair], tolerance: F64? = none) -> Fit fails FitError {
  spec is_valid = tolerance is none or (tolerance is some(most) and most.is_finite() and most > 0)

  claim if succeeds { result.is_true_of(pairs, tolerance) }
  claim if succeeds and pairs.size > 4 {
    different = pair_lists.different(pairs)
    if tolerance is none {
      result.pairs.all(one => one.is_kept)
    } else {
      different.size <= 4 or result.map.keeps_enough(different, tolerance)
    }
  }

  // No pair is kept unless a caller could map it, and no miss is a NaN or an infinity.
  claim if succeeds {
    every index, one in result.pairs {
      (not one.is_kept or result.map.position(pairs[index].source) is not none)
        and (one.miss is none or (one.miss is some(miss) and miss.is_finite()))
    }
  }

  claim (fails :too_few) == (pairs.size < 4)
  claim (fails :bad_tolerance) == (pairs.size >= 4 and not is_valid)
  claim if pairs.size > 4 and is_valid {
    (fails :not_finite(_, _)) == pairs.any(pair => not pair.is_finite())
  }

  claim if fails :not_finite(plane, index) { pair_lists.is_first_not_finite(pairs, plane, index) }
  claim if pairs is [a, b, c, d] and is_valid {
    source = [a.source, b.source, c.source, d.source]
    target = [a.target, b.target, c.target, d.target]
    if Homography.between(source, target) fails CornerError(error) {
      fails :corners(same) and same == error
    } else {
      succeeds and identical(result.map, Homography.between(source, target))
    }
  }

  if pairs.size < 4 { fail :too_few }
  if tolerance is some(most) and not (most.is_finite() and most > 0) { fail :bad_tolerance }
  if pairs is [a, b, c, d] {
    return Fit.of(between_pairs(a, b, c, d) catch error { fail :corners(error) }, pairs, tolerance)
  }

  pair_lists.check(pairs)
  found = fit_different(pair_lists.different(pairs), tolerance) else fail :disagree
  fit = Fit { ..Fit.of(found.map, pairs, tolerance), root_mean_square: found.root_mean_square }
  if tolerance is none and not fit.is_all_kept() { panic("a copy is kept if its pair is") }
  fit
}

// Fits pairs that are all different. Nothing from here on sees a copy.
fn fit_different(pairs: [Pair], tolerance: F64?) -> Fit? {
  claim if result is some(fit) and pairs.size > 4 { fit.map.keeps_enough(pairs, tolerance) }

  if pairs is [a, b, c, d] {
    return Fit.of(between_pairs(a, b, c, d) catch _ { return none }, pairs, tolerance)
  }

  if least_squares(pairs) is some(map) {
    fit = Fit.of(map, pairs, tolerance)
    if fit.is_all_kept() { return fit }
  }

  most = try tolerance
  if pairs.size <= most_for_every_set {
    best_of_every_set(pairs, most)
  } else {
    best_found(pairs, most)
  }
}

// Whether each pair has the miss that the map gives it, and is kept just if that's within the
// tolerance.
spec fn Fit.is_true_of(self, pairs: [Pair], tolerance: F64?) -> Bool {
  @pairs.size == pairs.size and every index, one in @pairs {
    identical(one.miss, @map.miss(pairs[index])) and one.is_kept == is_within(one.miss, tolerance)
  }
}

spec fn is_within(miss: F64?, tolerance: F64?) -> Bool {
  match (miss, tolerance) {
    (none, _) => false
    (some(_), none) => true
    (some(size), some(most)) => size <= most
  }
}

spec fn Homography.keeps_enough(self, pairs: [Pair], tolerance: F64?) -> Bool {
  kept = pairs.count(pair => is_within(@miss(pair), tolerance))
  kept >= 5 and 2 * kept > pairs.size
}

// Up to this many pairs, every set that's large enough is tried.
const most_for_every_set = 12

// Each set gets the very fit that it would alone, so none that agrees alone can be missed.
fn best_of_every_set(pairs: [Pair], tolerance: F64) -> Fit? {
  claim if result is some(fit) { fit.map.keeps_enough(pairs, tolerance) }

  var best: Fit? = none
  for is_kept in consensus.every_set(pairs, tolerance) {
    if best is some(found) and found.kept_count() > is_kept.count(kept => kept) { break }
    if descent.cannot_agree(consensus.chosen(pairs, is_kept), tolerance) { continue }
    fit = fit_of_set(pairs, tolerance, is_kept) else continue
    to_beat = best?.root_mean_square else F64.infinity()
    if fit.kept() == is_kept and fit.root_mean_square < to_beat { best = fit }
  }

  best
}

// The first set that the search proposes nearly always holds up, and at once. It may not if a miss
// is within rounding of the tolerance, or if the set is in a line.
const most_proposals = 16
const most_refits = 8

fn best_found(pairs: [Pair], tolerance: F64) -> Fit? {
  claim if result is some(fit) { fit.map.keeps_enough(pairs, tolerance) }

  var best: Fit? = none
  for proposal in consensus.search(pairs, tolerance).first_items(most_proposals) {
    to_beat = best?.kept_count() else 0
    if proposal.count <= to_beat { break }
    if confirmed(pairs, tolerance, proposal.is_kept) is some(fit) and fit.kept_count() > to_beat {
      best = fit
    }
  }

  best
}

// Returns a fit that keeps exactly the pairs that its map was fitted to, starting from a proposal.
fn confirmed(pairs: [Pair], tolerance: F64, proposal: [Bool]) -> Fit? {
  claim if result is some(fit) { fit.map.keeps_enough(pairs, tolerance) }

  var is_kept = proposal.list()
  for _ in 0..most_refits {
    fit = try fit_of_set(pairs, tolerance, is_kept)
    if fit.kept() == is_kept { return fit }
    is_kept = fit.kept()
  }

  none
}

// Fits a map to some of the pairs, and measures them all. Returns none unless it keeps enough.
fn fit_of_set(pairs: [Pair], tolerance: F64, is_chosen: [Bool]) -> Fit? {
  claim if result is some(fit) { fit.map.keeps_enough(pairs, tolerance) }

  chosen = consensus.chosen(pairs, is_chosen)
  if pair_lists.plane_in_line(chosen) is not none { return none }
  fit = Fit.of(try least_squares(chosen), pairs, tolerance)
  if consensus.is_enough(fit.kept_count(), pairs.size) { fit } else { none }
}

fn Fit.kept(self) -> List<Bool> { @pairs.map(one => one.is_kept) }

fn Fit.is_all_kept(self) -> Bool { @pairs.all(one => one.is_kept) }

fn Fit.kept_count(self) -> Int { @pairs.count(one => one.is_kept) }

fn Fit.of(take map: Homography, pairs: [Pair], tolerance: F64?) -> Fit {
  claim identical(result.map, map) and result.is_true_of(pairs, tolerance)
  claim result.kept_count() == pairs.count(pair => is_within(map.miss(pair), tolerance))

  fits = pairs.map(pair => {
    miss = map.miss(pair)
    PairFit { miss, is_kept: miss is some(size) and size <= (tolerance else F64.infinity()) }
  })

  misses = fits.filter_map(one => if one.is_kept { one.miss } else { none })
  Fit { map, root_mean_square: root_mean_square(misses), pairs: fits }
}

fn Homography.miss(self, pair: Pair) -> F64? {
  claim match @position(pair.source) {
    none => result is none
    some(image) => {
      distance = (image.x - pair.target.x).hypot(image.y - pair.target.y)
      if distance.is_finite() { identical(result, some(distance)) } else { result is none }
    }
  }

  offset = (try @position(pair.source)) - pair.target
  miss = offset.x.hypot(offset.y)
  if miss.is_finite() { miss } else { none }
}

// Dividing by the largest first keeps the squares from overflowing or vanishing.
fn root_mean_square(misses: [F64]) -> F64 {
  var largest = 0.0
  for miss in misses { largest = max(largest, miss) }

  if largest == 0 { return 0 }
  largest * (misses.sum(miss => (miss / largest).powi(2)) / F64(misses.size)).sqrt()
}

fn between_pairs(a: Pair, b: Pair, c: Pair, d: Pair) -> Homography fails CornerError {
  source = [a.source, b.source, c.source, d.source]
  Homography.between(source, [a.target, b.target, c.target, d.target])
}

// Returns a map at which the sum of all the pairs' squared misses is least, if one can be found.
fn least_squares(pairs: [Pair]) -> Homography? {
  // Pairs that match exactly get their exact map, which floats would only come close to.
  through_four = through_landmarks(pairs)
  if through_four is some(map) and pairs.all(pair => map.miss(pair) == 0.0) { return map }

  // If the coordinates differ hugely in size, the exact map through four is the better start.
  [lowest_minimum(pairs), through_four?.polished(pairs)]
    .filter_map(map => map)
    .min_by(map => Fit.of(map, pairs, none).root_mean_square)
}

fn lowest_minimum(pairs: [Pair]) -> Homography? {
  for estimate in descent.minimums(pairs) {
    if Homography.invertible(estimate.matrix())?.polished(pairs) is some(map) { return map }
  }

  none
}

// Returns a map that takes four well spread pairs to their matches.
fn through_landmarks(pairs: [Pair]) -> Homography? {
  marks = (try spread.landmarks(pairs.map(pair => pair.source))).map(index => pairs[index])
  for d in 3..6 {
    for c in 2..d {
      for b in 1..c {
        for a in 0..b {
          return between_pairs(marks[a], marks[b], marks[c], marks[d]) catch _ { continue }
        }
      }
    }
  }

  none
}

// Fits a second map from this one's images to the targets, and returns the two composed. Those
// images are right to the last bit, so that takes out what an estimate lost to rounding, as it does
// near the horizon. A correction that had far to go may need correcting too.
// Returns none unless the sum is then least.
fn Homography.polished(self, pairs: [Pair]) -> Homography? {
  var map = self, rest = try @carried(pairs)
  for rounds_left in reverse 0..5 {
    correction = try descent.from_affine(rest)
    if not correction.is_least { return none }
    map = try Homography.invertible(map.exact.then(correction.matrix()))
    rest = try map.carried(pairs)
    if correction.steps > 1 and rounds_left > 0 { continue }
    blurs = map.blurs(pairs.map(pair => pair.source), rest.map(pair => pair.source))
    if descent.is_settled(rest, blurs) { return map }
  }

  none
}

// Returns the pairs with each source moved to where it lands.
fn Homography.carried(self, pairs: [Pair]) -> List<Pair>? {
  var rest = List<Pair>()
  for pair in pairs {
    rest.push(Pair { ..pair, source: try @position(pair.source) })
  }

  rest
}

fn Homography.invertible(matrix: Matrix) -> Homography? {
  if matrix.determinant().is_zero() { none } else { Homography.of(matrix) }
}
