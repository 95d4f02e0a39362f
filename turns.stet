// A map keeps the turn of every three points that are in front, or else reverses them all. That
// rules out most sets with a badly wrong pair, however large its numbers are, without fitting them.
import ./exact { Vector, sign_of, turn }
import ./pairs { Pair }
import ./shapes { Point }

// The sets of three pairs that show a map isn't mirrored, and that it is. Each has a bit for each
// pair. Three that no map could match are in both lists.
pub type Turns { kept: List<u64>, reversed: List<u64> }

// The pairs have to be finite, and few.
pub fn Turns.of(pairs: [Pair], tolerance: F64) -> Turns {
  sources = pairs.map(pair => Vector.of_point(pair.source) catch _ { panic("it's finite") })
  var turns = Turns { kept: [], reversed: [] }
  for c in 0..pairs.size {
    for b in 0..c {
      for a in 0..b {
        after =
          sure_turn([pairs[a].target, pairs[b].target, pairs[c].target], tolerance) else continue
        before = sign_of(turn(sources[a], sources[b], sources[c]))
        three = (u64(1) << a) | (u64(1) << b) | (u64(1) << c)
        if before != -after { turns.kept.push(three) }
        if before != after { turns.reversed.push(three) }
      }
    }
  }

  turns
}

// If this is true, no map has all of a set's pairs within the tolerance.
pub fn Turns.rule_out(self, set: u64) -> Bool {
  @kept.any(three => (three & set) == three) and @reversed.any(three => (three & set) == three)
}

// Returns 1 or -1 for the way that three points turn, or none if moving each by the tolerance might
// put them in a line.
fn sure_turn(points: [Point; 3], tolerance: F64) -> Int? {
  // With the largest point last, only the other two's rounding counts.
  last = points.find_max_by(at => at.max_abs_component()) else panic("there are three")
  (a, b, c) = (points[(last + 1) % 3], points[(last + 2) % 3], points[last])
  size = max(a.max_abs_component(), b.max_abs_component())

  (to_b, to_c) = (b / 4 - a / 4, c / 4 - a / 4)  // A quarter can't overflow below.
  longest = max(length(to_b), max(length(to_c), length(to_c - to_b)))
  width = 4 * to_b.cross(to_c / longest)
  leeway = 3 * tolerance + size * 1e-14 + F64.smallest_normal()
  if width > leeway { 1 } else if width < -leeway { -1 } else { none }
}

fn length(side: Point) -> F64 { side.x.hypot(side.y) }
