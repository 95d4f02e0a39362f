import perspective { Homography, Window, point }
import ../helpers { pitch }
import ./fit_helpers { left_out, with_targets_swapped }

test "the example in README.md" {
  photo = [point(300, 200), point(500, 200), point(600, 400), point(200, 400)]
  page = [point(0, 0), point(210, 0), point(210, 297), point(0, 297)]
  flatten = Homography.between(photo, page)
  expect flatten.map_point(point(400, 300)) == point(105, 198)
  expect flatten.map_point(point(400, -50)) is none
  expect flatten.inverse().vanishing_point(point(0, 1)) == point(400, 0)

  shadow = [point(350, 300), point(450, 300), point(400, -50)]
  expect flatten.map_polygon(shadow, Window(page[0], page[2])) is :trimmed([piece])
    and piece.size == 4
}

test "the fit in README.md" {
  fit = Homography.fit(with_targets_swapped(pitch, 4, 6), tolerance: 3.0)
  expect fit.root_mean_square.to_fixed(2) == "0.78" and left_out(fit) == [4, 6]
  expect fit.map.inverse().map_point(point(1500, 519)) is some(at)
    and at.map(metres => metres.round()) == point(94, 34)
}
