// Fitting a map to many pairs, and the caller's report, which is measured with that map itself.
// choice.stet chooses the pairs to keep, and least_squares.stet finds their map.
part of perspective

pub data Fit {
  map: Homography,
  root_mean_square: F64,  // This is of the kept pairs' misses, with copies counted once.
  pairs: List<PairFit>,   // There's one for each pair, in the same order.
}

// The miss is the distance from where a pair's source lands to its target. There's none if the
// source is on or beyond the horizon, or if no float holds its image or its miss.
pub data PairFit { miss: F64?, is_kept: Bool }

// Returns the map that makes the sum of the kept pairs' squared misses least. With no tolerance,
// every pair is kept, and with one, just those that this map misses by no more than that. Misses
// are measured in the target, so that's where clicked or measured points belong. Pairs that
// are equal in all four numbers count as one.
pub fn Homography.fit(pairs: [Pair], tolerance: F64? = none) -> Fit fails FitError {
  spec is_valid = tolerance is none or (tolerance is some(most) and most.is_finite() and most > 0)

  claim if succeeds { result.is_true_of(pairs, tolerance) }
  claim if succeeds and pairs.size > 4 {
    different = pair_lists.different(pairs)
    if tolerance is none {
      result.pairs.all(one => one.is_kept)
    } else {
      different.size <= 4 or result.map.keeps_enough(different, tolerance)
    }
  }

  // No pair is kept unless a caller could map it, and no miss is a NaN or an infinity.
  claim if succeeds {
    every index, one in result.pairs {
      (not one.is_kept or result.map.position(pairs[index].source) is not none)
        and (one.miss is none or (one.miss is some(miss) and miss.is_finite()))
    }
  }

  claim (fails :too_few) == (pairs.size < 4)
  claim (fails :bad_tolerance) == (pairs.size >= 4 and not is_valid)
  claim if pairs.size > 4 and is_valid {
    (fails :not_finite(_, _)) == pairs.any(pair => not pair.is_finite())
  }

  claim if fails :not_finite(plane, index) { pair_lists.is_first_not_finite(pairs, plane, index) }
  claim if pairs is [a, b, c, d] and is_valid {
    source = [a.source, b.source, c.source, d.source]
    target = [a.target, b.target, c.target, d.target]
    if Homography.between(source, target) fails CornerError(error) {
      fails :corners(same) and same == error
    } else {
      succeeds and identical(result.map, Homography.between(source, target))
    }
  }

  if pairs.size < 4 { fail :too_few }
  if tolerance is some(most) and not (most.is_finite() and most > 0) { fail :bad_tolerance }

  // Exactly four pairs are corners, which `between` checks in the order that they were given.
  are_corners = pairs.size == 4
  distinct = if are_corners { copy pairs } else { pair_lists.checked(pairs) }
  choice = if distinct is [a, b, c, d] {
    map = between_pairs(a, b, c, d) catch error {
      fail if are_corners { :corners(error) } else { :disagree }
    }

    Choice { map, is_kept: List.filled(4, true), root_mean_square: 0 }  // Corners land exactly.
  } else {
    choose(distinct, tolerance) else fail :disagree
  }

  fit = Fit.of(choice, pairs, tolerance)

  // With no tolerance, every pair has to be kept, which it isn't if no float holds its miss.
  if tolerance is none and not are_corners and not fit.is_all_kept() { fail :disagree }
  fit
}

// Reports on the pairs as they were given, so a copy has its own entry.
fn Fit.of(take choice: Choice, pairs: [Pair], tolerance: F64?) -> Fit {
  claim identical(result.map, choice.map) and result.is_true_of(pairs, tolerance)

  fits = pairs.map(pair => choice.map.measure(pair, tolerance))
  Fit { map: take choice.map, root_mean_square: choice.root_mean_square, pairs: fits }
}

fn Fit.is_all_kept(self) -> Bool { @pairs.all(one => one.is_kept) }

// Whether each pair has the miss that the map gives it, and is kept just if that's within the
// tolerance.
spec fn Fit.is_true_of(self, pairs: [Pair], tolerance: F64?) -> Bool {
  @pairs.size == pairs.size and every index, one in @pairs {
    identical(one.miss, @map.miss(pairs[index])) and one.is_kept == is_within(one.miss, tolerance)
  }
}

spec fn is_within(miss: F64?, tolerance: F64?) -> Bool {
  match (miss, tolerance) {
    (none, _) => false
    (some(_), none) => true
    (some(size), some(most)) => size <= most
  }
}

spec fn Homography.keeps_enough(self, pairs: [Pair], tolerance: F64?) -> Bool {
  kept = pairs.count(pair => is_within(@miss(pair), tolerance))
  kept >= 5 and 2 * kept > pairs.size
}

fn Homography.measure(self, pair: Pair, tolerance: F64?) -> PairFit {
  claim identical(result.miss, @miss(pair)) and result.is_kept == is_within(result.miss, tolerance)

  miss = @miss(pair)
  PairFit { miss, is_kept: miss is some(size) and size <= (tolerance else F64.infinity()) }
}

fn Homography.miss(self, pair: Pair) -> F64? {
  claim match @position(pair.source) {
    none => result is none
    some(image) => {
      distance = (image.x - pair.target.x).hypot(image.y - pair.target.y)
      if distance.is_finite() { identical(result, some(distance)) } else { result is none }
    }
  }

  offset = (try @position(pair.source)) - pair.target
  miss = offset.x.hypot(offset.y)
  if miss.is_finite() { miss } else { none }
}

fn between_pairs(a: Pair, b: Pair, c: Pair, d: Pair) -> Homography fails CornerError {
  source = [a.source, b.source, c.source, d.source]
  Homography.between(source, [a.target, b.target, c.target, d.target])
}
