// Choosing which pairs a fit keeps. The searches are in floats, and only propose a set. It's taken
// if the map that's fitted to it keeps just that set.
part of perspective

// Fits pairs that are all different. Nothing from here on sees a copy.
fn fit_different(pairs: [Pair], tolerance: F64?) -> Fit? {
  claim if result is some(fit) and pairs.size > 4 { fit.map.keeps_enough(pairs, tolerance) }

  if pairs is [a, b, c, d] {
    return Fit.of(between_pairs(a, b, c, d) catch _ { return none }, pairs, tolerance)
  }

  if least_squares(pairs) is some(map) {
    fit = Fit.of(map, pairs, tolerance)
    if fit.is_all_kept() { return fit }
  }

  most = try tolerance
  if pairs.size <= most_for_every_set {
    best_of_every_set(pairs, most)
  } else {
    best_found(pairs, most)
  }
}

// Up to this many pairs, every set that's large enough is tried.
const most_for_every_set = 12

// Each set gets the very fit that it would alone, so none that agrees alone can be missed.
fn best_of_every_set(pairs: [Pair], tolerance: F64) -> Fit? {
  claim if result is some(fit) { fit.map.keeps_enough(pairs, tolerance) }

  var best: Fit? = none
  for is_kept in consensus.every_set(pairs, tolerance) {
    if best is some(found) and found.kept_count() > is_kept.count(kept => kept) { break }
    if descent.cannot_agree(consensus.chosen(pairs, is_kept), tolerance) { continue }
    fit = fit_of_set(pairs, tolerance, is_kept) else continue
    to_beat = best?.root_mean_square else F64.infinity()
    if fit.kept() == is_kept and fit.root_mean_square < to_beat { best = fit }
  }

  best
}

// The first set that the search proposes nearly always holds up, and at once. It may not if a miss
// is within rounding of the tolerance, or if the set is in a line.
const most_proposals = 16
const most_refits = 8

fn best_found(pairs: [Pair], tolerance: F64) -> Fit? {
  claim if result is some(fit) { fit.map.keeps_enough(pairs, tolerance) }

  var best: Fit? = none
  for proposal in consensus.search(pairs, tolerance).first_items(most_proposals) {
    to_beat = best?.kept_count() else 0
    if proposal.count <= to_beat { break }
    if confirmed(pairs, tolerance, proposal.is_kept) is some(fit) and fit.kept_count() > to_beat {
      best = fit
    }
  }

  best
}

// Returns a fit that keeps exactly the pairs that its map was fitted to, starting from a proposal.
fn confirmed(pairs: [Pair], tolerance: F64, proposal: [Bool]) -> Fit? {
  claim if result is some(fit) { fit.map.keeps_enough(pairs, tolerance) }

  var is_kept = proposal.list()
  for _ in 0..most_refits {
    fit = try fit_of_set(pairs, tolerance, is_kept)
    if fit.kept() == is_kept { return fit }
    is_kept = fit.kept()
  }

  none
}

// Fits a map to some of the pairs, and measures them all. Returns none unless it keeps enough.
fn fit_of_set(pairs: [Pair], tolerance: F64, is_chosen: [Bool]) -> Fit? {
  claim if result is some(fit) { fit.map.keeps_enough(pairs, tolerance) }

  chosen = consensus.chosen(pairs, is_chosen)
  if pair_lists.plane_in_line(chosen) is not none { return none }
  fit = Fit.of(try least_squares(chosen), pairs, tolerance)
  if consensus.is_enough(fit.kept_count(), pairs.size) { fit } else { none }
}
