// Looks, in floats, for large sets of pairs that agree: the map that's fitted to such a set has
// just those pairs within the tolerance.
import ./descent { Estimate }
import ./pairs { Pair }

// Up to this many pairs, every set that's large enough is tried.
const most_for_every_set = 12

// Pairs that agree take a few steps. For others, a rough map is enough to show which to drop.
const most_steps = 12

const most_rounds = 100

pub data Agreement {
  is_kept: List<Bool>,
  count: Int,
  cost: F64,  // The sum of the kept pairs' squared misses, in tolerances.
  estimate: Estimate,
}

// Returns the sets that were found and are large enough, the best first.
pub fn search(pairs: [Pair], tolerance: F64) -> List<Agreement> {
  var search = Search { pairs, tolerance: tolerance + rounding_slack(pairs) }
  if pairs.size <= most_for_every_set {
    search.try_every_set()
  } else {
    search.settle(List.filled(pairs.size, true))
  }

  search.found.filter(one => is_enough(one.count, pairs.size)).sorted_by(one => one.rank())
}

// Any four pairs make a map, so it takes a fifth to agree with it.
pub fn is_enough(kept: Size, total: Size) -> Bool { kept >= 5 and kept > total - kept }

pub fn chosen(pairs: [Pair], is_kept: [Bool]) -> List<Pair> {
  var kept = List<Pair>()
  for index, pair in pairs {
    if is_kept[index] { kept.push(pair) }
  }

  kept
}

fn Agreement.rank(self) -> (Int, F64) { (-@count, @cost) }

// An estimate's rounding shouldn't be what leaves a pair out, so that's left to the exact map. This
// goes by the middle target, since a wrong one may be of any size.
fn rounding_slack(pairs: [Pair]) -> F64 {
  pairs.map(pair => pair.target.max_abs_component()).sorted_by(size => size)[pairs.size / 2] * 1e-13
}

type Search {
  pairs: [Pair],
  tolerance: F64,
  tried: Set<u64> = Set(),  // The fingerprint of each set that has been fitted.
  found: List<Agreement> = [],
}

fn Search.try_every_set(edit self) {
  for bits in 0..(1 << @pairs.size) {
    is_kept = List.filled_by(@pairs.size, index => ((bits >> index) & 1) == 1)
    if is_enough(is_kept.count(kept => kept), @pairs.size) { @settle(is_kept) }
  }
}

// Fits a set, and then chooses it again by that map, until it stays the same. A wrong pair pulls
// the map away from good ones too, so each round only drops those that miss by nearly the most.
fn Search.settle(edit self, take start: List<Bool>) {
  var is_kept = start
  for _ in 0..most_rounds {
    kept = chosen(@pairs, is_kept)
    if kept.size < 4 or not @tried.add(fingerprint(is_kept)) { return }
    estimate = descent.nearest(kept, most_steps) else return
    var worst = 0.0
    for pair in kept { worst = max(worst, estimate.miss(pair)) }

    next = List.filled_by(@pairs.size, index => {
      miss = estimate.miss(@pairs[index])
      miss <= @tolerance or (is_kept[index] and miss < 0.7 * worst)
    })

    if next == is_kept {
      cost = kept.sum(pair => (estimate.miss(pair) / @tolerance).powi(2))
      if estimate.is_least {
        @found.push(Agreement { is_kept, count: kept.size, cost, estimate })
      }

      return
    }

    is_kept = next
  }
}

fn fingerprint(is_kept: [Bool]) -> u64 {
  var hash: u64 = 0
  for kept in is_kept {
    hash = (hash ^ (hash >> 29) ^ (if kept { u64(1) } else { u64(2) })) *% 0x9e37_79b9_7f4a_7c15
  }

  hash
}
