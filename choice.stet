// Choosing which pairs a fit keeps. The searches are in floats, and only propose a set. It's taken
// if the map that's fitted to it keeps just that set. The pairs here are all different.
part of perspective

// A map, which of the pairs it keeps, and the root mean square of their misses.
data Choice { map: Homography, is_kept: List<Bool>, root_mean_square: F64 }

fn Choice.of(take map: Homography, pairs: [Pair], tolerance: F64?) -> Choice {
  claim identical(result.map, map) and result.is_kept.size == pairs.size
  claim result.kept_count() == pairs.count(pair => is_within(map.miss(pair), tolerance))

  fits = pairs.map(pair => map.measure(pair, tolerance))
  misses = fits.filter_map(one => if one.is_kept { one.miss } else { none })
  Choice { map, is_kept: fits.map(one => one.is_kept), root_mean_square: root_mean_square(misses) }
}

fn Choice.kept_count(self) -> Int { @is_kept.count(kept => kept) }

// Dividing by the largest first keeps the squares from overflowing or vanishing.
fn root_mean_square(misses: [F64]) -> F64 {
  var largest = 0.0
  for miss in misses { largest = max(largest, miss) }

  if largest == 0 { return 0 }
  largest * (misses.sum(miss => (miss / largest).powi(2)) / F64(misses.size)).sqrt()
}

// Takes five pairs or more. With no tolerance there's nothing to choose, and all of them are
// fitted.
fn choose(pairs: [Pair], tolerance: F64?) -> Choice? {
  claim if result is some(choice) and tolerance is not none and pairs.size > 4 {
    choice.map.keeps_enough(pairs, tolerance)
  }

  of_all = least_squares(pairs).map(map => Choice.of(map, pairs, tolerance))
  most = tolerance else return of_all
  if of_all?.kept_count() == pairs.size {
    of_all
  } else if pairs.size <= most_for_every_set {
    best_of_every_set(pairs, most)
  } else {
    best_found(pairs, most)
  }
}

// The first set that the search proposes nearly always holds up, and at once. It may not if a miss
// is within rounding of the tolerance, or if the set is in a line.
const most_proposals = 16
const most_refits = 8

fn best_found(pairs: [Pair], tolerance: F64) -> Choice? {
  claim if result is some(choice) { choice.map.keeps_enough(pairs, tolerance) }

  var best: Choice? = none
  for proposal in consensus.search(pairs, tolerance).first_items(most_proposals) {
    to_beat = best?.kept_count() else 0
    if proposal.count <= to_beat { break }
    if confirmed(pairs, tolerance, proposal.is_kept) is some(choice)
        and choice.kept_count() > to_beat {
      best = choice
    }
  }

  best
}

// Returns a choice that keeps exactly the pairs that its map was fitted to, starting from a
// proposal.
fn confirmed(pairs: [Pair], tolerance: F64, proposal: [Bool]) -> Choice? {
  claim if result is some(choice) { choice.map.keeps_enough(pairs, tolerance) }

  var is_kept = proposal.list()
  for _ in 0..most_refits {
    choice = try choice_of_set(pairs, tolerance, is_kept)
    if choice.is_kept == is_kept { return choice }
    is_kept = choice.is_kept
  }

  none
}

// Fits a map to some of the pairs, and measures them all. Returns none unless it keeps enough.
fn choice_of_set(pairs: [Pair], tolerance: F64, is_chosen: [Bool]) -> Choice? {
  claim if result is some(choice) { choice.map.keeps_enough(pairs, tolerance) }

  chosen = consensus.chosen(pairs, is_chosen)
  if pair_lists.plane_in_line(chosen) is not none { return none }
  choice = Choice.of(try least_squares(chosen), pairs, tolerance)
  if consensus.is_enough(choice.kept_count(), pairs.size) { choice } else { none }
}
