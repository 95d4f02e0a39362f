// Exact 3 by 3 matrices. Multiplying one by a positive number leaves its map as it was, but its
// sign matters, since that says which side of the horizon is in front.
import big { Integer }
import ./exact { Vector, turn }

// Each row gives one part of the output, so `w` is also the horizon, as a line.
pub data Matrix { x: Vector, y: Vector, w: Vector }

pub fn Matrix.apply(self, vector: Vector) -> Vector {
  Vector { x: @x.dot(vector), y: @y.dot(vector), w: @w.dot(vector) }
}

// Returns the matrix that takes four points to four others, with the last of them in front.
pub fn Matrix.matching(source: [Vector; 4], target: [Vector; 4]) -> Matrix {
  [a, b, c, d] = source
  [p, q, r, s] = target

  // The line through two of a, b and c is 0 at those two, so it picks out the third and sends it
  // to its match. The factors leave that so, and make the three add up to s at d.
  (at_a, at_b, at_c) = (turn(b, c, d), turn(c, a, d), turn(a, b, d))
  to_p = p.scale(turn(q, r, s).mul(at_b).mul(at_c))
  to_q = q.scale(turn(r, p, s).mul(at_c).mul(at_a))
  to_r = r.scale(turn(p, q, s).mul(at_a).mul(at_b))
  matrix = Matrix { x: b.cross(c), y: c.cross(a), w: a.cross(b) }.then(
    Matrix { x: to_p, y: to_q, w: to_r }.transposed()
  )

  if matrix.w.dot(d).negative { matrix.negated() } else { matrix }
}

// Returns the matrix that applies this one and then `next`.
pub fn Matrix.then(self, next: Matrix) -> Matrix {
  Matrix { x: @pull_back(next.x), y: @pull_back(next.y), w: @pull_back(next.w) }
}

// Returns the line in the source that's mapped to a line in the target.
pub fn Matrix.pull_back(self, line: Vector) -> Vector {
  @x.scale(line.x).add(@y.scale(line.y)).add(@w.scale(line.w))
}

fn Matrix.transposed(self) -> Matrix {
  Matrix {
    x: Vector { x: @x.x, y: @y.x, w: @w.x },
    y: Vector { x: @x.y, y: @y.y, w: @w.y },
    w: Vector { x: @x.w, y: @y.w, w: @w.w },
  }
}

fn Matrix.negated(self) -> Matrix { Matrix { x: @x.negated(), y: @y.negated(), w: @w.negated() } }

// Divides out the entries' common factor, so that equal maps have equal matrices.
pub fn Matrix.reduced(self) -> Matrix {
  var common = big.Nat.zero()
  for entry in @entries() { common = common.gcd(entry.magnitude) }
  divisor = common.to_integer()
  @map(entry => entry.div_rem_truncated(divisor)?.quotient else panic("the matrix isn't all zeros"))
}

fn Matrix.entries(self) -> [Integer; 9] { [@x.x, @x.y, @x.w, @y.x, @y.y, @y.w, @w.x, @w.y, @w.w] }

fn Matrix.map(self, change: fn(Integer) -> Integer) -> Matrix {
  Matrix {
    x: Vector { x: change(@x.x), y: change(@x.y), w: change(@x.w) },
    y: Vector { x: change(@y.x), y: change(@y.y), w: change(@y.w) },
    w: Vector { x: change(@w.x), y: change(@w.y), w: change(@w.w) },
  }
}
