// Which corners can be matched, and the proof that the matrix which is built from them takes each
// to its match. None of this is compiled.
import ./algebra { Rows, Triple, apply, cofactors, cross, determinant, dot, mix, scale, sign }
import ./exact { Vector }

pub spec data Quad { a: Triple, b: Triple, c: Triple, d: Triple }

pub spec fn of(corners: [Vector; 4]) -> Quad {
  Quad {
    a: corners[0].value(),
    b: corners[1].value(),
    c: corners[2].value(),
    d: corners[3].value(),
  }
}

// The turns of the four triangles that a Quad's corners make, each named for the corner left out.
pub spec data Turns { a: Int, b: Int, c: Int, d: Int }

pub spec fn turns(quad: Quad) -> Turns {
  Turns {
    a: determinant(quad.b, quad.c, quad.d),
    b: determinant(quad.c, quad.a, quad.d),
    c: determinant(quad.a, quad.b, quad.d),
    d: determinant(quad.a, quad.b, quad.c),
  }
}

// No three corners are in a line.
pub spec fn all_turn(t: Turns) -> Bool { t.a != 0 and t.b != 0 and t.c != 0 and t.d != 0 }

// Either every turn is kept or every turn is reversed.
pub spec fn turn_alike(from: Turns, to: Turns) -> Bool {
  all_turn(from)
    and all_turn(to)
    and ((from.a > 0) == (to.a > 0)) == ((from.d > 0) == (to.d > 0))
    and ((from.b > 0) == (to.b > 0)) == ((from.d > 0) == (to.d > 0))
    and ((from.c > 0) == (to.c > 0)) == ((from.d > 0) == (to.d > 0))
}

pub spec fn are_points(quad: Quad) -> Bool {
  quad.a.w > 0 and quad.b.w > 0 and quad.c.w > 0 and quad.d.w > 0
}

pub spec fn can_match(source: Quad, target: Quad) -> Bool {
  are_points(source) and are_points(target) and turn_alike(turns(source), turns(target))
}

// How much the turn changes, to first order, if a corner's coordinates change by their own size.
pub spec fn sway(corner: Triple, next: Triple, last: Triple) -> Int {
  (corner.x * cross(next, last).x).abs() + (corner.y * cross(next, last).y).abs()
}

pub spec fn is_nearly_in_line(a: Triple, b: Triple, c: Triple) -> Bool {
  opaque

  determinant(a, b, c).abs() * (1 << 50) <= sway(a, b, c) + sway(b, c, a) + sway(c, a, b)
}

pub spec fn is_spread(quad: Quad) -> Bool {
  not is_nearly_in_line(quad.a, quad.b, quad.c)
    and not is_nearly_in_line(quad.a, quad.b, quad.d)
    and not is_nearly_in_line(quad.a, quad.c, quad.d)
    and not is_nearly_in_line(quad.b, quad.c, quad.d)
}

pub spec fn is_acceptable(source: Quad, target: Quad) -> Bool {
  is_spread(source) and is_spread(target) and turn_alike(turns(source), turns(target))
}

// The image is in front of the horizon, and at the target's position.
pub spec fn lands_on(image: Triple, target: Triple) -> Bool {
  image.w > 0
    and image.x * target.w == target.x * image.w
    and image.y * target.w == target.y * image.w
}

pub spec fn takes(m: Rows, source: Quad, target: Quad) -> Bool {
  lands_on(apply(m, source.a), target.a)
    and lands_on(apply(m, source.b), target.b)
    and lands_on(apply(m, source.c), target.c)
    and lands_on(apply(m, source.d), target.d)
}

pub spec fn cannot_match(source: Quad, target: Quad) -> Bool {
  every m: Rows { not takes(m, source, target) }
}

pub spec fn images(target: Quad, from: Turns, to: Turns) -> Rows {
  Rows {
    x: scale(target.a, to.a * from.b * from.c),
    y: scale(target.b, to.b * from.c * from.a),
    w: scale(target.c, to.c * from.a * from.b),
  }
}

pub spec fn unsigned(source: Quad, target: Quad) -> Rows {
  algebra.product(
    cofactors(source.a, source.b, source.c),
    algebra.transposed(images(target, turns(source), turns(target))),
  )
}

pub spec fn signed(m: Rows, front: Triple) -> Rows { algebra.scale_rows(m, sign(dot(m.w, front))) }

// What each corner's match is multiplied by.
spec fn factors(from: Turns, to: Turns) -> Turns {
  Turns {
    a: to.a * from.b * from.c * from.d,
    b: to.b * from.c * from.a * from.d,
    c: to.c * from.a * from.b * from.d,
    d: to.d * from.a * from.b * from.c,
  }
}

spec fn have_one_sign(k: Turns) -> Bool {
  (k.a > 0 and k.b > 0 and k.c > 0 and k.d > 0) or (k.a < 0 and k.b < 0 and k.c < 0 and k.d < 0)
}

spec fn scales(m: Rows, source: Quad, target: Quad, k: Turns) -> Bool {
  apply(m, source.a) == scale(target.a, k.a)
    and apply(m, source.b) == scale(target.b, k.b)
    and apply(m, source.c) == scale(target.c, k.c)
    and apply(m, source.d) == scale(target.d, k.d)
}

// An outline that goes from c to d to a turns the opposite way to the triangle c, a, d.
pub proof fn outline_turns(quad: Quad) {
  claim determinant(quad.d, quad.a, quad.b) == turns(quad).c
  claim determinant(quad.c, quad.d, quad.a) == -turns(quad).b
}

pub proof fn spread_corners_turn(quad: Quad) {
  require is_spread(quad)

  claim all_turn(turns(quad))
}

pub proof fn corners_land(source: Quad, target: Quad) {
  require can_match(source, target)

  claim takes(signed(unsigned(source, target), source.d), source, target)

  spec m = unsigned(source, target)
  spec k = factors(turns(source), turns(target))
  spec lines = cofactors(source.a, source.b, source.c)
  cofactors_pick(source)
  cramers_rule(target)
  images_add_up(lines, source, target, turns(source), turns(target))
  factors_agree(turns(source), turns(target))
  signed_lands(m, source, target, k)
}

spec fn picks(lines: Rows, quad: Quad, t: Turns) -> Bool {
  apply(lines, quad.a) == Triple { x: t.d, y: 0, w: 0 }
    and apply(lines, quad.b) == Triple { x: 0, y: t.d, w: 0 }
    and apply(lines, quad.c) == Triple { x: 0, y: 0, w: t.d }
    and apply(lines, quad.d) == Triple { x: t.a, y: t.b, w: t.c }
}

proof fn cofactors_pick(quad: Quad) {
  claim picks(cofactors(quad.a, quad.b, quad.c), quad, turns(quad))
}

spec fn mixes_to_last(quad: Quad, t: Turns) -> Bool {
  mix(Rows { x: quad.a, y: quad.b, w: quad.c }, Triple { x: t.a, y: t.b, w: t.c })
    == scale(quad.d, t.d)
}

proof fn cramers_rule(quad: Quad) { claim mixes_to_last(quad, turns(quad)) }

proof fn images_add_up(lines: Rows, source: Quad, target: Quad, from: Turns, to: Turns) {
  require picks(lines, source, from), mixes_to_last(target, to)

  spec columns = algebra.transposed(images(target, from, to))
  claim scales(algebra.product(lines, columns), source, target, factors(from, to))

  algebra.product_applies_both(lines, columns, source.a)
  algebra.product_applies_both(lines, columns, source.b)
  algebra.product_applies_both(lines, columns, source.c)
  algebra.product_applies_both(lines, columns, source.d)
  last_adds_up(target, from, to)
}

proof fn last_adds_up(target: Quad, from: Turns, to: Turns) {
  require mixes_to_last(target, to)

  claim apply(algebra.transposed(images(target, from, to)), Triple {
    x: from.a,
    y: from.b,
    w: from.c,
  }) == scale(target.d, factors(from, to).d)
}

proof fn factors_agree(from: Turns, to: Turns) {
  require turn_alike(from, to)

  claim have_one_sign(factors(from, to))
}

proof fn signed_lands(m: Rows, source: Quad, target: Quad, k: Turns) {
  require are_points(target), have_one_sign(k), scales(m, source, target, k)

  claim takes(signed(m, source.d), source, target)

  spec flip = sign(dot(m.w, source.d))
  prove flip == sign(k.d)
  one_lands(m, source.a, target.a, k.a, flip)
  one_lands(m, source.b, target.b, k.b, flip)
  one_lands(m, source.c, target.c, k.c, flip)
  one_lands(m, source.d, target.d, k.d, flip)
}

proof fn one_lands(m: Rows, corner: Triple, target: Triple, factor: Int, flip: Int) {
  require target.w > 0, factor != 0, flip == sign(factor), apply(m, corner) == scale(target, factor)

  claim lands_on(apply(algebra.scale_rows(m, flip), corner), target)
}

pub proof fn folds_cannot_match(source: Quad, target: Quad) {
  require are_points(target), all_turn(turns(target))

  claim turn_alike(turns(source), turns(target)) or cannot_match(source, target)

  prove every m: Rows {
    if takes(m, source, target) { turn_alike(turns(source), turns(target)) }
  } by {
    matching_keeps_turns(m, source, target)
  }
}

pub proof fn matching_keeps_turns(m: Rows, source: Quad, target: Quad) {
  require are_points(target), all_turn(turns(target)), takes(m, source, target)

  claim turn_alike(turns(source), turns(target))
  claim algebra.is_invertible(m)

  keeps_turn(m, source.b, source.c, source.d, target.b, target.c, target.d)
  keeps_turn(m, source.c, source.a, source.d, target.c, target.a, target.d)
  keeps_turn(m, source.a, source.b, source.d, target.a, target.b, target.d)
  keeps_turn(m, source.a, source.b, source.c, target.a, target.b, target.c)
  signs_agree(determinant(m.x, m.y, m.w), turns(source), turns(target))
}

spec fn follows(to: Int, factor: Int, from: Int) -> Bool {
  (to > 0) == (factor * from > 0) and (to < 0) == (factor * from < 0)
}

proof fn signs_agree(factor: Int, from: Turns, to: Turns) {
  require all_turn(to)
  require follows(to.a, factor, from.a), follows(to.b, factor, from.b)
  require follows(to.c, factor, from.c), follows(to.d, factor, from.d)

  claim factor != 0 and turn_alike(from, to)
}

proof fn keeps_turn(m: Rows, a: Triple, b: Triple, c: Triple, p: Triple, q: Triple, r: Triple) {
  require p.w > 0, q.w > 0, r.w > 0
  require lands_on(apply(m, a), p), lands_on(apply(m, b), q), lands_on(apply(m, c), r)

  claim follows(determinant(p, q, r), determinant(m.x, m.y, m.w), determinant(a, b, c))

  algebra.determinants_multiply(m, a, b, c)
  same_points_turn_alike(apply(m, a), apply(m, b), apply(m, c), p, q, r)
}

proof fn same_points_turn_alike(a: Triple, b: Triple, c: Triple, p: Triple, q: Triple, r: Triple) {
  require p.w > 0, q.w > 0, r.w > 0, lands_on(a, p), lands_on(b, q), lands_on(c, r)

  claim follows(determinant(p, q, r), 1, determinant(a, b, c))

  algebra.scaling_keeps_turns(a, b, c, p.w, q.w, r.w)
  algebra.scaling_keeps_turns(p, q, r, a.w, b.w, c.w)
}
