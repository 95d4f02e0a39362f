// Decides whether two sets of four corners can be matched, and names the corners at fault if not.
import big
import ./algebra
import ./exact { Vector, sign_of, turn }
import ./quads
import ./shapes { NumberError, Point }

// Three corners count as in a line if changing their coordinates by about 2^-50 of their size would
// put them in one. Decimals such as 0.1 and 0.3 are rounded before they get here, and a map that
// was built from that rounding would be noise.
pub const in_line_bits = 50

pub type Plane = source | target

// A corner is named by its place in the list that the caller gave.
pub type Corner = first | second | third | fourth

pub type CornerError =
  | not_finite(Plane, Corner)
  | in_line(Plane, [Corner; 3])
  // The one or two corners at which the outlines bend differently, compared with the other corners.
  | folded(List<Corner>)

pub CornerError is Shown {
  fn text(self) -> Text {
    match self {
      :not_finite(plane, corner) => "the {plane.name}'s {corner.name} corner is NaN or infinite"
      :in_line(plane, [a, b, c]) =>
        "the {plane.name}'s {a.name}, {b.name} and {c.name} corners are in a line"
      :folded(corners) => {
        names = corners.map(corner => corner.name).join(" and ")
        noun = if corners.size == 1 { "corner" } else { "corners" }
        "the picture would fold at the {names} {noun}"
      }
    }
  }
}

// Returns the source's and the target's corners as Vectors, if a map can match them without a fold.
pub fn check(source: [Point; 4], target: [Point; 4]) -> ([Vector; 4], [Vector; 4])
    fails CornerError {
  claim if succeeds { quads.can_match(quads.of(result.0), quads.of(result.1)) }
  claim if not (are_finite(source) and are_finite(target)) { fails }
  claim if vectors(source) returns from and vectors(target) returns to {
    if quads.is_acceptable(quads.of(from), quads.of(to)) {
      succeeds and result.0 == from and result.1 == to
    } else {
      fails
    }
  }

  claim if fails :not_finite(plane, corner) {
    not (if plane is :source { source } else { target })[Int(corner)].is_finite()
  }

  claim if fails :in_line(plane, named)
      and vectors(if plane is :source { source } else { target }) returns corners {
    names_a_line(named, corners)
  }

  claim if fails :folded(named) and vectors(source) returns from and vectors(target) returns to {
    quads.is_spread(quads.of(from))
      and quads.is_spread(quads.of(to))
      and names_a_fold(named, left_turns(from), left_turns(to))
  }

  // A fold is only refused if no map at all could match the corners.
  claim if fails :folded(_) and vectors(source) returns from and vectors(target) returns to {
    quads.cannot_match(quads.of(from), quads.of(to))
  }

  from = check_quadrilateral(:source, source)
  to = check_quadrilateral(:target, target)
  folds = folded_corners(left_turns(from), left_turns(to))
  proof quads.folds_cannot_match(quads.of(from), quads.of(to))
  if not folds.is_empty() { fail :folded(folds) }
  (from, to)
}

pub fn vectors(points: [Point; 4]) -> [Vector; 4] fails NumberError {
  claim succeeds == are_finite(points)
  claim if succeeds {
    every index in 0..4 { identical(result[index], Vector.of_point(points[index])) }
  }

  [a, b, c, d] = points
  [Vector.of_point(a), Vector.of_point(b), Vector.of_point(c), Vector.of_point(d)]
}

pub spec fn are_finite(points: [Point; 4]) -> Bool {
  points[0].is_finite()
    and points[1].is_finite()
    and points[2].is_finite()
    and points[3].is_finite()
}

pub spec fn names_a_line(named: [Corner; 3], corners: [Vector; 4]) -> Bool {
  (a, b, c) = (Int(named[0]), Int(named[1]), Int(named[2]))
  a < b < c and quads.is_nearly_in_line(corners[a].value(), corners[b].value(), corners[c].value())
}

// Whether one or two corners are named, whose turns are all reversed while the others' are all
// kept. If it's just one, it may also be the other way around.
pub spec fn names_a_fold(named: [Corner], from: [Bool; 4], to: [Bool; 4]) -> Bool {
  are_reversed = every corner: Corner {
    named.has(corner) == (from[Int(corner)] != to[Int(corner)])
  }

  are_kept = every corner: Corner { named.has(corner) == (from[Int(corner)] == to[Int(corner)]) }
  (named.size == 1 and (are_reversed or are_kept)) or (named.size == 2 and are_reversed)
}

fn check_quadrilateral(plane: Plane, points: [Point; 4]) -> [Vector; 4] fails CornerError {
  claim if succeeds {
    quads.are_points(quads.of(result)) and quads.all_turn(quads.turns(quads.of(result)))
  }

  claim if succeeds { are_finite(points) }
  claim if succeeds and vectors(points) returns corners { identical(result, corners) }
  claim if vectors(points) returns corners { succeeds == quads.is_spread(quads.of(corners)) }
  claim if fails :in_line(_, named) and vectors(points) returns corners {
    names_a_line(named, corners)
  }

  claim if fails :not_finite(named, corner) {
    named == plane and not points[Int(corner)].is_finite()
  }

  claim if fails :in_line(named, _) { named == plane }
  claim never fails :folded(_)

  if points.find_where(at => not at.is_finite()) is some(index) {
    fail :not_finite(plane, Corner.all[index])
  }

  corners = vectors(points) catch _ { panic("every corner is finite") }
  [a, b, c, d] = corners
  if is_in_line(a, b, c) { fail :in_line(plane, [:first, :second, :third]) }
  if is_in_line(a, b, d) { fail :in_line(plane, [:first, :second, :fourth]) }
  if is_in_line(a, c, d) { fail :in_line(plane, [:first, :third, :fourth]) }
  if is_in_line(b, c, d) { fail :in_line(plane, [:second, :third, :fourth]) }
  proof quads.spread_corners_turn(quads.of(corners))  // This only shortens the search.
  corners
}

pub fn is_in_line(a: Vector, b: Vector, c: Vector) -> Bool {
  claim if algebra.determinant(a.value(), b.value(), c.value()) == 0 { result }
  claim result == quads.is_nearly_in_line(a.value(), b.value(), c.value())

  leeway = sway(a, b, c).add(sway(b, c, a)).add(sway(c, a, b))
  proof big.power_of_two_is_shift(in_line_bits)
  turn(a, b, c).magnitude.compare(leeway.shr(in_line_bits)) <= 0
}

// Adds up each of a corner's coordinates' size, times how fast the turn changes with it.
fn sway(corner: Vector, next: Vector, last: Vector) -> big.Nat {
  claim result.value() == quads.sway(corner.value(), next.value(), last.value())

  opposite = next.cross(last)
  corner.x.mul(opposite.x).magnitude.add(corner.y.mul(opposite.y).magnitude)
}

fn left_turns(corners: [Vector; 4]) -> [Bool; 4] {
  spec turns = quads.turns(quads.of(corners))

  claim result[0] == (turns.c > 0)
    and result[1] == (turns.d > 0)
    and result[2] == (turns.a > 0)
    and result[3] == (turns.b < 0)

  proof quads.outline_turns(quads.of(corners))
  [a, b, c, d] = corners
  [turns_left(d, a, b), turns_left(a, b, c), turns_left(b, c, d), turns_left(c, d, a)]
}

fn turns_left(a: Vector, b: Vector, c: Vector) -> Bool { sign_of(turn(a, b, c)) > 0 }

// A map keeps the direction of every turn on one side of its horizon, or as a mirror reverses every
// one. So if only some are reversed, the horizon runs between the corners. This returns the odd one
// out, or if it's two against two, the pair whose turns are reversed.
fn folded_corners(source_turns: [Bool; 4], target_turns: [Bool; 4]) -> List<Corner> {
  claim result.is_empty() == every index in 1..4 {
    (source_turns[index] == target_turns[index]) == (source_turns[0] == target_turns[0])
  }

  claim result.is_empty() or names_a_fold(result, source_turns, target_turns)

  reversed = Corner.all.filter(corner => source_turns[Int(corner)] != target_turns[Int(corner)])
  if reversed.size <= 2 { reversed } else { Corner.all.filter(corner => not reversed.has(corner)) }
}
