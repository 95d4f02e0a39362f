// Compares the package with a model that shares none of its code or its method. The model goes by
// way of the unit square, with Heckbert's formulas, on whole numbers that are small enough for
// Ints.
import perspective { Corner, Homography, Point, point }
import random
import ../helpers { four }

data Cell { x: Int, y: Int }
type IntMatrix = [[Int; 3]; 3]

fn Cell.point(self) -> Point { point(F64(@x), F64(@y)) }

fn from_unit_square(corners: [Cell; 4]) -> IntMatrix {
  [a, b, c, d] = corners
  (sum_x, sum_y) = (a.x - b.x + c.x - d.x, a.y - b.y + c.y - d.y)
  divisor = (b.x - c.x) * (d.y - c.y) - (d.x - c.x) * (b.y - c.y)
  g = sum_x * (d.y - c.y) - (d.x - c.x) * sum_y
  h = (b.x - c.x) * sum_y - sum_x * (b.y - c.y)
  [
    [(b.x - a.x) * divisor + g * b.x, (d.x - a.x) * divisor + h * d.x, a.x * divisor],
    [(b.y - a.y) * divisor + g * b.y, (d.y - a.y) * divisor + h * d.y, a.y * divisor],
    [g, h, divisor],
  ]
}

// Returns x, y and the divisor, whose sign tells the horizon's two sides apart.
fn model_image(source: [Cell; 4], target: [Cell; 4], at: Cell) -> List<Int> {
  rows = from_unit_square(source)

  // This is Cramer's rule, less the common divisor.
  in_square = [0, 1, 2].map(column => {
    var replaced = copy rows
    for index, value in [at.x, at.y, 1] { replaced[index][column] = value }
    [[a, b, c], [d, e, f], [g, h, i]] = replaced
    a * (e * i - f * h) - b * (d * i - f * g) + c * (d * h - e * g)
  })

  from_unit_square(target).map(row => {
    row[0] * in_square[0] + row[1] * in_square[1] + row[2] * in_square[2]
  })
}

fn are_in_line(a: Cell, b: Cell, c: Cell) -> Bool {
  (b.x - a.x) * (c.y - a.y) == (c.x - a.x) * (b.y - a.y)
}

fn has_three_in_line(corners: [Cell; 4]) -> Bool {
  [0, 1, 2, 3].any(i => are_in_line(corners[i], corners[(i + 1) % 4], corners[(i + 2) % 4]))
}

fn bends_left(corners: [Cell; 4], at: Int) -> Bool {
  (before, here, after) = (corners[(at + 3) % 4], corners[at], corners[(at + 1) % 4])
  (here.x - before.x) * (after.y - here.y) > (after.x - here.x) * (here.y - before.y)
}

// The bend at a corner is made by every corner but the opposite one. So the corner that bends
// differently is opposite one that the horizon cuts off, which tells it without looking at a bend.
fn model_folds(source: [Cell; 4], target: [Cell; 4], sides: [Int]) -> List<Corner> {
  if sides.find_where(side => sides.count(other => other == side) == 1) is some(cut_off) {
    return [Corner.all[(cut_off + 2) % 4]]
  }

  Corner.all.filter(corner => bends_left(source, Int(corner)) != bends_left(target, Int(corner)))
}

fn random_cells(edit rng: random.Rng) -> [Cell; 4] {
  four(_ => Cell { x: rng.below(9) - 4, y: rng.below(9) - 4 })
}

test "corners are refused, and points are mapped, just as the model says" {
  var rng = random.new(1), accepted = 0, lined_up = 0, folded = 0
  for _ in 0..3000 {
    (source, target) = (random_cells(edit rng), random_cells(edit rng))
    is_in_line = has_three_in_line(source) or has_three_in_line(target)
    sides = source.map(corner => model_image(source, target, corner)[2].sign())
    is_folded = sides.any(side => side != sides[0])
    (from, to) = (four(i => source[i].point()), four(i => target[i].point()))
    map = Homography.between(from, to) catch error {
      match error {
        :in_line(plane, [a, b, c]) => {
          named = if plane is :source { source } else { target }
          expect (plane is :source) == has_three_in_line(source)
          expect Int(a) < Int(b) < Int(c)
          expect are_in_line(named[Int(a)], named[Int(b)], named[Int(c)])
          lined_up += 1
        }
        :folded(corners) => {
          expect is_folded and not is_in_line and 1 <= corners.size <= 2
          expect corners == model_folds(source, target, sides)
          folded += 1
        }
        :not_finite(_, _) => panic("every corner is finite")
      }

      continue
    }

    expect not is_in_line and not is_folded
    accepted += 1
    for x in -5..=5 {
      for y in -5..=5 {
        expect_same_image(map, source, target, Cell { x, y }, sides[0])
      }
    }
  }

  expect accepted > 100 and lined_up > 100 and folded > 100
}

fn expect_same_image(map: Homography, source: [Cell; 4], target: [Cell; 4], at: Cell, front: Int) {
  [x, y, divisor] = model_image(source, target, at) else panic("there are three rows")
  if divisor.sign() == front {
    expect map.map_point(at.point()) == point(F64(x), F64(y)) / F64(divisor)
  } else {
    expect map.map_point(at.point()) is none
  }
}
