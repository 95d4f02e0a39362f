import ./helpers { moved, dart, reordered, square }
import ./shapes { point }

test "three corners in a line are named, with their plane" {
  (line, off) = ([point(0, 0), point(1, 1), point(3, 3)], point(5, 0))
  expect check([line[0], line[1], line[2], off], square) fails :in_line(:source, [
    :first,
    :second,
    :third,
  ])
  expect check([line[0], line[1], off, line[2]], square) fails :in_line(:source, [
    :first,
    :second,
    :fourth,
  ])
  expect check(square, [line[0], off, line[1], line[2]]) fails :in_line(:target, [
    :first,
    :third,
    :fourth,
  ])
  expect check(square, [off, line[0], line[1], line[2]]) fails :in_line(:target, [
    :second,
    :third,
    :fourth,
  ])
}

test "a repeated corner is in a line with any other" {
  expect check(reordered(square, [0, 1, 2, 2]), square) fails :in_line(:source, [
    :first,
    :third,
    :fourth,
  ])
}

test "decimals that were in a line before they were rounded are refused" {
  corners = [point(0.1, 0.3), point(0.2, 0.6), point(0.3, 0.9), point(0, 1)]
  expect check(corners, square) fails :in_line(:source, [:first, :second, :third])
}

test "a thin, tiny, huge or distant rectangle is accepted" {
  (width, height) = each((1.0, 1e-30), (1e-300, 1e-300), (1e300, 1e300))
  _ = check(moved(square, p => point(p.x * width, p.y * height)), square)
  _ = check(moved(square, p => p * 0.001 + 5e6), square)
}

test "a corner that isn't finite is named" {
  var corners = square
  corners[2].y = each(F64.nan(), F64.infinity())
  expect check(square, corners) fails :not_finite(:target, :third)
}

test "two swapped corners are named" {
  expect check(square, reordered(square, [0, 1, 3, 2])) fails :folded([:third, :fourth])
  expect check(reordered(square, [0, 2, 1, 3]), square) fails :folded([:second, :third])
}

test "a dent is named, in a mirror image too" {
  expect check(square, dart) fails :folded([:third])
  expect check(dart, square) fails :folded([:third])
  expect check(square, reordered(dart, [3, 2, 1, 0])) fails :folded([:second])
}

test "a mirror image, a shared dent and a shared crossing don't fold" {
  _ = check(square, reordered(square, [3, 2, 1, 0]))
  _ = check(dart, [point(0, 0), point(9, 0), point(2, 3), point(0, 7)])
  _ = check(reordered(square, [0, 1, 3, 2]), [point(1, 0), point(2, 0), point(0, 1), point(3, 1)])
}

test "the messages name the corners" {
  expect "{CornerError.in_line(:target, [:first, :third, :fourth])}"
    == "the target's first, third and fourth corners are in a line"
  expect "{CornerError.folded([:third])}" == "the picture would fold at the third corner"
  expect "{CornerError.folded([:third, :fourth])}"
    == "the picture would fold at the third and fourth corners"
  expect "{CornerError.not_finite(:source, :second)}"
    == "the source's second corner is NaN or infinite"
}
