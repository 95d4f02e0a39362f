import random
import ./corners
import ./helpers { moved, random_corners, random_point }

fn matrix_between(source: [Point; 4], target: [Point; 4]) -> Matrix {
  (from, to) = corners.check(source, target)
  Matrix.matching(from, to)
}

// Returns whether there was a quick answer, after checking it against the exact one.
fn check_answer(matrix: Matrix, quick: QuickMatrix, at: Point) -> Bool {
  image = matrix.apply(Vector.of_point(at))
  match quick.map_point(at) {
    :unsure => return false
    :beyond_horizon => expect image.w.negative
    :position(position) => {
      expect image.w.sign() > 0
      expect is_nearest(position.x, image.x, image.w) and is_nearest(position.y, image.y, image.w)
    }
  }

  true
}

// Whether `number` is the nearest float to a value that matches the fraction for 68 bits.
fn is_nearest(number: F64, numerator: Integer, denominator: Integer) -> Bool {
  (scaled, divisor) = (numerator.shl(68), denominator.shl(68))
  [scaled.sub(numerator), scaled.add(numerator)].any(end => quotient(end, divisor) == number)
}

test "ordinary points get quick answers, and they're right" (seed: u32) {
  var rng = random.new(seed)
  matrix = matrix_between(random_corners(edit rng), random_corners(edit rng))
  quick = QuickMatrix.of(matrix)
  expect [0; 50].count(_ => check_answer(matrix, quick, random_point(edit rng, 10))) >= 49
}

test "answers stay right as a point nears the horizon, or its image nears an axis" (seed: u32) {
  var rng = random.new(seed)
  matrix = matrix_between(random_corners(edit rng), random_corners(edit rng))
  quick = QuickMatrix.of(matrix)
  for line in [matrix.x, matrix.y, matrix.w] {
    x = rng.float()
    upright = Vector.of_point(point(x, 0)).cross(Vector.of_point(point(x, 1)))
    crossing = line.cross(upright)
    y = quotient(crossing.y, crossing.w)
    for bits in 0..60 {
      _ = check_answer(matrix, quick, point(x, y + (rng.float() - 0.5).ldexp(-bits)))
    }
  }
}

test "answers stay right at every scale" (seed: u32) {
  var rng = random.new(seed)
  (from, to) = (F64.ldexp(1, rng.between(-400, 400)), F64.ldexp(1, rng.between(-400, 400)))
  matrix = matrix_between(
    moved(random_corners(edit rng), p => p * from),
    moved(random_corners(edit rng), p => p * to),
  )

  quick = QuickMatrix.of(matrix)
  for exponent in -1074..1024 by 25 {
    _ = check_answer(matrix, quick, random_point(edit rng, F64.ldexp(1, exponent)))
    _ = check_answer(matrix, quick, random_point(edit rng, from))
  }
}

// Returns 0 now and then, and otherwise a number that has more bits than two floats hold.
fn random_entry(edit rng: random.Rng, spread: Int) -> Integer {
  if rng.chance(0.2) { return Integer.from_int(0) }
  Integer.from_int(rng.between(-1_000_000, 1_000_000)).pow(7).shl(rng.below(spread))
}

fn random_row(edit rng: random.Rng, spread: Int) -> Vector {
  entries = List.filled_by(3, _ => random_entry(edit rng, spread))
  Vector { x: entries[0], y: entries[1], w: entries[2] }
}

// Any two of the horizon's terms may be the ones that cancel, and an entry may underflow.
test "the floats around any horizon are never put on its wrong side" (seed: u32) {
  var rng = random.new(seed)
  for spread in [1, 60, 400, 1400] {
    rows = List.filled_by(3, _ => random_row(edit rng, spread))
    matrix = Matrix { x: rows[0], y: rows[1], w: rows[2] }
    quick = QuickMatrix.of(matrix)
    for direction in [point(1, 0), point(0, 1)] {
      start = random_point(edit rng, F64.ldexp(1, rng.between(-spread, min(spread, 1000))))
      crossing = matrix.w.cross(Vector.of_point(start).cross(Vector.of_direction(direction)))
      on_horizon = (if crossing.w.negative {
        crossing.negated()
      } else {
        crossing
      }).to_point() catch _ {
        none
      }

      at = on_horizon else start
      for bits in 0..=54 by 3 {
        for step in [direction, -direction] {
          nudged = at + at * step * F64.ldexp(1, -bits)
          if nudged.is_finite() { _ = check_answer(matrix, quick, nudged) }
        }
      }
    }
  }
}
