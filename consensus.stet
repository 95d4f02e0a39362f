// Looks, in floats, for large sets of pairs that agree: the map that's fitted to such a set has
// just those pairs within the tolerance.
import random
import ./descent { Estimate }
import ./pairs { Pair, plane_in_line }
import ./shapes { Point }

// Pairs that agree seldom take this many steps. For others, a rough map is enough to show which to
// drop.
const most_steps = 40

const most_rounds = 100

pub data Agreement {
  is_kept: List<Bool>,
  count: Int,
  cost: F64,  // The sum of the kept pairs' squared misses, in tolerances.
  estimate: Estimate,
}

// Returns the sets that were found and are large enough, the best first.
pub fn search(pairs: [Pair], tolerance: F64) -> List<Agreement> {
  // Each try takes longer with more pairs, but there one pair more or less hardly moves the map.
  draws = min(100 * pairs.size, 1000 + 2_000_000 / pairs.size)
  rounds = 100 + 100_000 / pairs.size
  retries = 2 + 4000 / pairs.size
  var search = Search { pairs, tolerance: tolerance + rounding_slack(pairs), retries }
  search.try_draws(draws, rounds)
  search.grow(search.rounds + rounds)
  search.found.filter(one => is_enough(one.count, pairs.size)).sorted_by(one => one.rank())
}

// Any four pairs make a map, so it takes a fifth to agree with it.
pub fn is_enough(kept: Size, total: Size) -> Bool { kept >= 5 and kept > total - kept }

pub fn chosen(pairs: [Pair], is_kept: [Bool]) -> List<Pair> {
  var kept = List<Pair>()
  for index, pair in pairs {
    if is_kept[index] { kept.push(pair) }
  }

  kept
}

fn Agreement.rank(self) -> (Int, F64) { (-@count, @cost) }

// An estimate's rounding shouldn't be what leaves a pair out, so that's left to the exact map. This
// goes by the middle target, since a wrong one may be of any size.
fn rounding_slack(pairs: [Pair]) -> F64 {
  pairs.map(pair => pair.target.max_abs_component()).sorted_by(size => size)[pairs.size / 2] * 1e-13
}

type Search {
  pairs: [Pair],
  tolerance: F64,
  tried: Set<u64> = Set(),  // The fingerprint of each set that has been fitted.
  found: List<Agreement> = [],
  rounds: Int = 0,
  retries: Int,       // How many more sets may be fitted from every start.
  to_match: Int = 0,  // The size of the largest set that's been found with a likely minimum.
}

// Draws maps through four pairs at a time, and settles those that the most pairs agree with. If
// half are right, about one draw in 16 has no wrong pair. The seed is fixed, so the answer is too.
fn Search.try_draws(edit self, draws: Int, last_round: Int) {
  var rng = random.new(0), drawn = List<(Int, Estimate)>()
  for number in 0..draws {
    four = draw_four(@pairs, number % 2 == 1, edit rng)
    estimate = descent.nearest(four, 0) else continue
    if four.any(pair => estimate.miss(pair) > @tolerance) { continue }  // They fold, say.
    drawn.push((@pairs.count(pair => estimate.miss(pair) <= @tolerance), estimate))
  }

  drawn.sort_by(((count, _)) => -count)
  for (_, estimate) in drawn {
    if @rounds >= last_round { return }

    // A map through four pairs has all of their error, so it may miss good ones by a lot.
    for looseness in [3.0, 1.0] {
      @settle(@pairs.map(pair => estimate.miss(pair) <= @tolerance * looseness))
    }
  }
}

// If most of the pairs are in a line or at one spot, four random ones seldom make a map. So when
// `is_spread` is set, each is the one of several that's furthest out of line with those before it.
fn draw_four(pairs: [Pair], is_spread: Bool, edit rng: random.Rng) -> List<Pair> {
  var four = List<Pair>()
  for _ in 0..4 {
    rivals = if is_spread { F64(pairs.size).pow(rng.float()).to_int_clamped() } else { 0 }
    var best = pairs[rng.below(pairs.size)]
    for _ in 0..rivals {
      rival = pairs[rng.below(pairs.size)]
      if clearance(four, rival.source) > clearance(four, best.source) { best = rival }
    }

    four.push(best)
  }

  four
}

// Returns the distance from one source, or the least area that's made with two of them.
fn clearance(drawn: [Pair], at: Point) -> F64 {
  match drawn {
    [a] => (a.source - at).max_abs_component()
    [a, b] => area(a, b, at)
    [a, b, c] => min(area(a, b, at), min(area(b, c, at), area(c, a, at)))
    else => 0
  }
}

fn area(a: Pair, b: Pair, at: Point) -> F64 { (a.source - at).cross(b.source - at).abs() }

// A pair that's missed while it's left out may be within the tolerance once it pulls on the map.
fn Search.grow(edit self, last_round: Int) {
  var count = 0
  while @found.min_by(one => one.rank()) is some(found) and found.count > count {
    best = copy found
    count = best.count
    nearest = List
      .filled_by(@pairs.size, index => index)
      .filter(index => not best.is_kept[index])
      .sorted_by(index => best.estimate.miss(@pairs[index]))

    // The nearest are offered together, twice as many each time, and then one by one.
    var offers = List<[Int]>(), size = 2
    while size / 2 < nearest.size {
      offers.push(nearest.first_items(size))
      size *= 2
    }

    for offer in offers + nearest.chunks(1).list() {
      if @rounds >= last_round { return }
      var is_kept = copy best.is_kept
      for index in offer { is_kept[index] = true }

      @settle(is_kept)
      if @found.last() is some(latest) and latest.count > count { break }
    }
  }
}

// Fits a set, and then chooses it again by that map, until it stays the same. A wrong pair pulls
// the map away from good ones too, so each round only drops those that miss by nearly the most.
fn Search.settle(edit self, take start: List<Bool>) {
  var is_kept = start
  for _ in 0..most_rounds {
    @rounds += 1
    kept = chosen(@pairs, is_kept)
    if kept.size < 4 or not @tried.add(fingerprint(is_kept)) { return }
    estimate = @fit(kept) else return
    var worst = 0.0
    for pair in kept { worst = max(worst, estimate.miss(pair)) }

    next = List.filled_by(@pairs.size, index => {
      miss = estimate.miss(@pairs[index])
      miss <= @tolerance or (is_kept[index] and miss < 0.7 * worst)
    })

    if next == is_kept {
      cost = kept.sum(pair => (estimate.miss(pair) / @tolerance).powi(2))
      if estimate.outlook is :likely { @to_match = max(@to_match, kept.size) }
      if estimate.outlook is not :hopeless {
        @found.push(Agreement { is_kept, count: kept.size, cost, estimate })
      }

      return
    }

    is_kept = next
  }
}

// One guess is usually enough. But with marks in a near row and a far row, it can lead toward a
// flattened map, so a set that could win then gets all the starts that it would alone.
fn Search.fit(edit self, kept: [Pair]) -> Estimate? {
  estimate = try descent.nearest(kept, most_steps)
  could_win = kept.size >= @to_match and is_enough(kept.size, @pairs.size)
  if not could_win or @retries == 0 or estimate.outlook is :likely { return estimate }
  @retries -= 1
  if plane_in_line(kept) is not none { return estimate }
  descent.minimums(kept).first_where(one => one.outlook is :likely) else estimate
}

fn fingerprint(is_kept: [Bool]) -> u64 {
  var hash: u64 = 0
  for kept in is_kept {
    hash = (hash ^ (hash >> 29) ^ (if kept { u64(1) } else { u64(2) })) *% 0x9e37_79b9_7f4a_7c15
  }

  hash
}
