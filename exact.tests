import ./shapes { point }

test "any finite point comes back unchanged" (x: F64, y: F64) {
  if x.is_finite() and y.is_finite() {
    expect Vector.of_point(point(x, y)).to_point() == point(x, y)
  } else {
    expect Vector.of_point(point(x, y)) fails :not_finite
  }
}

test "the largest and smallest floats can share a point" {
  extreme = point(F64.max_value(), -5e-324)
  expect Vector.of_point(extreme).to_point() == extreme
}

test "a vector whose weight isn't positive has no position" {
  expect Vector { ..Vector.of_point(point(1, 2)), w: Integer.from_int(each(0, -1)) }.to_point()
    is none
}

test "a position that no float holds is refused" {
  far = Vector.of_point(point(1e308, 0))
  expect Vector { ..far, x: far.x.mul_int(2) }.to_point() fails :too_large
}

test "a turn of one rounding step is seen" {
  (a, b) = (Vector.of_point(point(-1e30, -1e30)), Vector.of_point(point(1e30, 1e30)))
  expect turn(a, b, Vector.of_point(point(0.1, 0.1))).sign() == 0
  expect turn(a, b, Vector.of_point(point(0.1, F64.nextafter(0.1, 1)))).sign() == 1
  expect turn(a, b, Vector.of_point(point(0.1, F64.nextafter(0.1, 0)))).sign() == -1
}
