import random
import ./helpers { dart, four, moved, random_point, reordered, square }
import ./shapes { point }

test "three corners in a line are named, with their plane" {
  (line, off) = ([point(0, 0), point(1, 1), point(3, 3)], point(5, 0))
  expect check([line[0], line[1], line[2], off], square) fails :in_line(:source, [
    :first,
    :second,
    :third,
  ])
  expect check([line[0], line[1], off, line[2]], square) fails :in_line(:source, [
    :first,
    :second,
    :fourth,
  ])
  expect check(square, [line[0], off, line[1], line[2]]) fails :in_line(:target, [
    :first,
    :third,
    :fourth,
  ])
  expect check(square, [off, line[0], line[1], line[2]]) fails :in_line(:target, [
    :second,
    :third,
    :fourth,
  ])
}

test "a repeated corner is in a line with any other" {
  expect check(reordered(square, [0, 1, 2, 2]), square) fails :in_line(:source, [
    :first,
    :third,
    :fourth,
  ])
}

test "decimals that were in a line before they were rounded are refused" {
  corners = [point(0.1, 0.3), point(0.2, 0.6), point(0.3, 0.9), point(0, 1)]
  expect check(corners, square) fails :in_line(:source, [:first, :second, :third])
}

// Moving each coordinate of (1, 1), (2, 2) and (3, 3) by 2^-50 of itself can open a gap of 2^-47.
test "corners are refused up to 2^-50 of their size from a line, and accepted just past that" {
  (scale, side) = (F64.ldexp(1, each(-900, 0, 900)), each(1.0, -1.0))
  (first, is_transposed) = (each(0..4), each(false, true))
  for (share, is_refused) in [(15.0 / 16, true), (17.0 / 16, false)] {
    y = 2 + (side * share).ldexp(-47)
    shape = [point(1, 1), point(2, y), point(3, 3), point(0, 5)]
    corners = moved(reordered(shape, four(index => (first + index) % 4)), p => {
      (if is_transposed { point(p.y, p.x) } else { p }) * scale
    })

    if is_refused {
      expect check(corners, corners) fails :in_line(:source, _)
    } else {
      expect check(corners, corners) succeeds
    }
  }
}

test "at any angle, a midpoint is refused, and one that's 2^-46 off is accepted" (seed: u32) {
  var rng = random.new(seed)
  (center, angle) = (random_point(edit rng, 0.5), rng.float() * 7)
  (along, across) = (point(angle.cos(), angle.sin()) / 2, point(-angle.sin(), angle.cos()))
  (from, to) = (center - along, center + along)
  expect check(square, [from, (from + to) / 2, to, center + across]) fails :in_line(:target, [
    :first,
    :second,
    :third,
  ])
  expect check(square, [from, center - across * F64.ldexp(1, -46), to, center + across]) succeeds
}

test "a thin, tiny, huge or distant rectangle is accepted" {
  (width, height) = each((1.0, 1e-30), (1e-300, 1e-300), (1e300, 1e300))
  _ = check(moved(square, p => point(p.x * width, p.y * height)), square)
  _ = check(moved(square, p => p * 0.001 + 5e6), square)
}

test "a corner that isn't finite is named" {
  var corners = square
  corners[2].y = each(F64.nan(), F64.infinity())
  expect check(square, corners) fails :not_finite(:target, :third)
}

test "the source's fault is reported before the target's, and either before a fold" {
  lined_up = [point(0, 0), point(1, 1), point(3, 3), point(5, 0)]
  infinite = [point(0, 0), point(F64.infinity(), 0), point(1, 1), point(0, 1)]
  expect check(lined_up, each(lined_up, infinite, square, dart)) fails :in_line(:source, _)
  expect check(infinite, each(lined_up, infinite)) fails :not_finite(:source, :second)
  expect check(each(square, dart), lined_up) fails :in_line(:target, _)
}

test "two swapped corners are named" {
  expect check(square, reordered(square, [0, 1, 3, 2])) fails :folded([:third, :fourth])
  expect check(reordered(square, [0, 2, 1, 3]), square) fails :folded([:second, :third])
}

test "a dent is named, in a mirror image too" {
  expect check(square, dart) fails :folded([:third])
  expect check(dart, square) fails :folded([:third])
  expect check(square, reordered(dart, [3, 2, 1, 0])) fails :folded([:second])
}

test "a mirror image, a shared dent and a shared crossing don't fold" {
  _ = check(square, reordered(square, [3, 2, 1, 0]))
  _ = check(dart, [point(0, 0), point(9, 0), point(2, 3), point(0, 7)])
  _ = check(reordered(square, [0, 1, 3, 2]), [point(1, 0), point(2, 0), point(0, 1), point(3, 1)])
}

test "the messages name the corners" {
  expect "{CornerError.in_line(:target, [:first, :third, :fourth])}"
    == "the target's first, third and fourth corners are in a line"
  expect "{CornerError.folded([:third])}" == "the picture would fold at the third corner"
  expect "{CornerError.folded([:third, :fourth])}"
    == "the picture would fold at the third and fourth corners"
  expect "{CornerError.not_finite(:source, :second)}"
    == "the source's second corner is NaN or infinite"
}
