// Trying every set of a few pairs. Each gets the very fit that it would alone, so none that agrees
// alone can be missed. That's slow, so two quicker tests first skip sets that no map could match:
// one by the turns of their triangles, and one by a bound on their sum.
part of perspective

// Up to this many pairs, every set that's large enough is tried.
const most_for_every_set = 12

// Returns the largest set that agrees, and of those the one with the smallest misses.
fn best_of_every_set(pairs: [Pair], tolerance: F64) -> Choice? {
  claim if result is some(choice) { choice.map.keeps_enough(pairs, tolerance) }

  triangles = Triangles.of(pairs, tolerance)
  var best: Choice? = none
  for size in reverse 0..=pairs.size {
    if best is not none or not consensus.is_enough(size, pairs.size) { break }
    for is_kept in sets_of(size, pairs.size, set => not triangles.rule_out(set)) {
      if cannot_agree(consensus.chosen(pairs, is_kept), tolerance) { continue }
      choice = choice_of_set(pairs, tolerance, is_kept) else continue
      to_beat = best?.root_mean_square else F64.infinity()
      if choice.is_kept == is_kept and choice.root_mean_square < to_beat { best = choice }
    }
  }

  best
}

// Returns every possible way to keep `size` of the pairs, as a flag for each pair.
fn sets_of(size: Int, total: Size, is_possible: fn([Bool]) -> Bool) -> List<List<Bool>> {
  var is_kept = List.filled_by(total, index => index < size), sets = List<List<Bool>>()
  loop {
    if is_possible(is_kept) { sets.push(is_kept) }

    // The first flag with room to move up does so, and those below it go back to the start.
    lowest = is_kept.find(true) else return sets
    gap = lowest + (is_kept[lowest..].find(false) else return sets)
    is_kept.swap(gap - 1, gap)
    is_kept[..gap - 1].reverse()
  }
}

// A map keeps the turn of every three points that are in front, or else reverses them all. So these
// are the threes that show it isn't mirrored, and that it is, as indexes of pairs. Three that no
// map could match are in both lists.
data Triangles { unmirrored: List<[Int; 3]>, mirrored: List<[Int; 3]> }

// The pairs have to be finite.
fn Triangles.of(pairs: [Pair], tolerance: F64) -> Triangles {
  sources = pairs.map(pair => Vector.of_point(pair.source) catch _ { panic("it's finite") })
  var triangles = Triangles { unmirrored: [], mirrored: [] }
  for c in 0..pairs.size {
    for b in 1..c {
      side = sources[b].cross(sources[c])
      for a in 0..b {
        after =
          sure_turn([pairs[a].target, pairs[b].target, pairs[c].target], tolerance) else continue
        before = sign_of(side.dot(sources[a]))
        if before != -after { triangles.unmirrored.push([a, b, c]) }
        if before != after { triangles.mirrored.push([a, b, c]) }
      }
    }
  }

  triangles
}

// If this is true, no map has all of a set's pairs within the tolerance. That holds for most sets
// with a badly wrong pair, however large its numbers are.
fn Triangles.rule_out(self, is_kept: [Bool]) -> Bool {
  has_any(is_kept, @unmirrored) and has_any(is_kept, @mirrored)
}

// Counting is faster than `and` here, whose branches can't be predicted.
fn has_any(is_kept: [Bool], triangles: [[Int; 3]]) -> Bool {
  triangles.any(([a, b, c]) => Int(is_kept[a]) + Int(is_kept[b]) + Int(is_kept[c]) == 3)
}

// Returns 1 or -1 for the way that three points turn, or none if moving each by the tolerance might
// put them in a line.
fn sure_turn(points: [Point; 3], tolerance: F64) -> Int? {
  // With the largest point last, only the other two's rounding counts.
  last = points.find_max_by(at => at.max_abs_component()) else panic("there are three")
  (a, b, c) = (points[(last + 1) % 3], points[(last + 2) % 3], points[last])
  size = max(a.max_abs_component(), b.max_abs_component())

  (to_b, to_c) = (b / 4 - a / 4, c / 4 - a / 4)  // A quarter can't overflow below.
  longest = max(side_length(to_b), max(side_length(to_c), side_length(to_c - to_b)))
  width = 4 * to_b.cross(to_c / longest)
  leeway = 3 * tolerance + size * 1e-14 + F64.smallest_normal()
  if width > leeway { 1 } else if width < -leeway { -1 } else { none }
}

fn side_length(side: Point) -> F64 { side.x.hypot(side.y) }

// If this is true, no map at all has every miss within the tolerance. If one did, its `:weighted`
// sum would be at most the tolerance squared times the sum of its squared weights. Both sums are
// exactly quadratic in the tilt, so it takes no descent to see that the first is always the larger.
fn cannot_agree(pairs: [Pair], tolerance: F64) -> Bool {
  problem = Problem.of(pairs)
  start = problem.start() else return false

  // This allows for rounding in the squares, in leveling thin sources, and in the images.
  stretch = max(start.frame.rows.x.max_abs_component(), start.frame.rows.y.max_abs_component())
  slack = (1e-6 + rounding_share * stretch) * problem.spread + rounding_share

  // In a level frame, the mean squared weight is 1 + tilt · tilt.
  allowed = F64(pairs.size) * (tolerance * problem.target.scale.x + slack).powi(2)
  model = problem.model(start, :weighted)
  gain = [model.steepest, model.flattest].sum(one => one.slope.powi(2) / (one.curvature - allowed))
  model.flattest.curvature > allowed and start.cost - gain > allowed
}
