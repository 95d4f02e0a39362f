// Decides whether two sets of four corners can be matched, and names the corners at fault if not.
import big
import ./algebra
import ./exact { Vector, turn }
import ./quads
import ./shapes { Point }

// Three corners count as in a line if changing their coordinates by about 2^-50 of their size would
// put them in one. Decimals such as 0.1 and 0.3 are rounded before they get here, and a map that
// was built from that rounding would be noise.
const trusted_bits = 50

pub type Plane = source | target

// A corner is named by its place in the list that the caller gave.
pub type Corner = first | second | third | fourth

pub type CornerError =
  | not_finite(Plane, Corner)
  | in_line(Plane, [Corner; 3])
  // The one or two corners at which the outlines bend differently, compared with the other corners.
  | folded(List<Corner>)

pub CornerError is Shown {
  fn text(self) -> Text {
    match self {
      :not_finite(plane, corner) => "the {plane.name}'s {corner.name} corner is NaN or infinite"
      :in_line(plane, [a, b, c]) =>
        "the {plane.name}'s {a.name}, {b.name} and {c.name} corners are in a line"
      :folded(corners) => {
        names = corners.map(corner => corner.name).join(" and ")
        noun = if corners.size == 1 { "corner" } else { "corners" }
        "the picture would fold at the {names} {noun}"
      }
    }
  }
}

// Returns the source's and the target's corners as Vectors, if a map can match them without a fold.
pub fn check(source: [Point; 4], target: [Point; 4]) -> ([Vector; 4], [Vector; 4])
    fails CornerError {
  claim if succeeds { quads.can_match(quads.of(result.0), quads.of(result.1)) }

  from = check_quadrilateral(:source, source)
  to = check_quadrilateral(:target, target)
  folds = folded_corners(left_turns(from), left_turns(to))
  if not folds.is_empty() { fail :folded(folds) }
  (from, to)
}

fn check_quadrilateral(plane: Plane, points: [Point; 4]) -> [Vector; 4] fails CornerError {
  claim if succeeds {
    quads.are_points(quads.of(result)) and quads.all_turn(quads.turns(quads.of(result)))
  }

  corners = [
    exact_corner(plane, :first, points),
    exact_corner(plane, :second, points),
    exact_corner(plane, :third, points),
    exact_corner(plane, :fourth, points),
  ]

  [a, b, c, d] = corners
  if is_in_line(a, b, c) { fail :in_line(plane, [:first, :second, :third]) }
  if is_in_line(a, b, d) { fail :in_line(plane, [:first, :second, :fourth]) }
  if is_in_line(c, a, d) { fail :in_line(plane, [:first, :third, :fourth]) }
  if is_in_line(b, c, d) { fail :in_line(plane, [:second, :third, :fourth]) }
  corners
}

fn exact_corner(plane: Plane, corner: Corner, points: [Point; 4]) -> Vector fails CornerError {
  Vector.of_point(points[Int(corner)]) catch _ { fail :not_finite(plane, corner) }
}

fn is_in_line(a: Vector, b: Vector, c: Vector) -> Bool {
  claim if algebra.determinant(a.value(), b.value(), c.value()) == 0 { result }

  // Each coordinate's size, times how fast the turn changes with that coordinate.
  var leeway = big.Nat.zero()
  for (corner, opposite) in [(a, b.cross(c)), (b, c.cross(a)), (c, a.cross(b))] {
    leeway = leeway.add(corner.x.mul(opposite.x).magnitude).add(corner.y.mul(opposite.y).magnitude)
  }

  turn(a, b, c).magnitude.compare(leeway.shr(trusted_bits)) <= 0
}

fn left_turns(corners: [Vector; 4]) -> [Bool; 4] {
  spec turns = quads.turns(quads.of(corners))

  claim result[0] == (turns.c > 0)
    and result[1] == (turns.d > 0)
    and result[2] == (turns.a > 0)
    and result[3] == (turns.b < 0)

  proof quads.outline_turns(quads.of(corners))
  [a, b, c, d] = corners
  [turns_left(d, a, b), turns_left(a, b, c), turns_left(b, c, d), turns_left(c, d, a)]
}

fn turns_left(a: Vector, b: Vector, c: Vector) -> Bool { turn(a, b, c).sign() > 0 }

// A map keeps the direction of every turn on one side of its horizon, or as a mirror reverses every
// one. So if only some are reversed, the horizon runs between the corners. This returns the odd one
// out, or if it's two against two, the pair whose turns are reversed.
fn folded_corners(source_turns: [Bool; 4], target_turns: [Bool; 4]) -> List<Corner> {
  claim result.is_empty() == every index in 1..4 {
    (source_turns[index] == target_turns[index]) == (source_turns[0] == target_turns[0])
  }

  reversed = Corner.all.filter(corner => source_turns[Int(corner)] != target_turns[Int(corner)])
  if reversed.size <= 2 { reversed } else { Corner.all.filter(corner => not reversed.has(corner)) }
}
