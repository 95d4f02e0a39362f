import math
import perspective { Homography, Magnification, point }
import random
import ../helpers { moved, random_corners, road_map, square }

fn stretch(x: F64, y: F64) -> Homography {
  Homography.between(square, moved(square, p => point(p.x * x, p.y * y)))
}

test "a stretch magnifies the same everywhere" {
  at = each(point(0, 0), point(-70.5, 0.001))
  expect stretch(2, 3).magnification(at)
    == Magnification { area: 6, most: 3, least: 2, is_mirrored: false }
  expect stretch(-2, 3).magnification(at)
    == Magnification { area: 6, most: 3, least: 2, is_mirrored: true }
}

test "a rotation stretches evenly, and rounding never puts the least stretch above the most" {
  for cosine in 1..12 {
    for sine in 1..12 {
      (x_axis, y_axis) = (point(F64(cosine), F64(sine)), point(F64(-sine), F64(cosine)))
      rotation = Homography.between(square, moved(square, p => x_axis * p.x + y_axis * p.y))
      expect rotation.magnification(point(0, 0)) is some(found)
        and found.least <= found.most
        and found.least.is_near(x_axis.length(), 1e-14)
        and found.most.is_near(x_axis.length(), 1e-14)
    }
  }
}

test "magnification grows toward the horizon, and ends there" {
  flatten = road_map()
  expect flatten.magnification(point(0, 3))
    == Magnification { area: 2, most: 4, least: 0.5, is_mirrored: false }
  expect flatten.magnification(point(0, each(4, 5))) is none
}

test "it matches what happens to a tiny circle" (seed: u32) {
  set_time_limit(120s)  // Each spoke is also checked against `map_point`'s tested claim.
  var rng = random.new(seed)
  source = random_corners(edit rng)
  map = Homography.between(source, random_corners(edit rng))
  (center, radius) = ((source[0] + source[1] + source[2]) / 3, 1e-7)
  middle = map.map_point(center) else panic("it's between the corners")
  spokes = List.filled_by(720, step => {
    angle = F64(step) * math.tau / 720
    rim = map.map_point(center + point(angle.cos(), angle.sin()) * radius)
      else panic("it's close by")
    (rim - middle) / radius
  })

  found = map.magnification(center) else panic("it's between the corners")
  lengths = spokes.map(spoke => spoke.length())
  area = spokes[0].cross(spokes[180])
  expect lengths.max() is some(most) and most.is_near(found.most, 1e-4 * found.most)
  expect area.abs().is_near(found.area, 1e-4 * found.area) and found.is_mirrored == (area < 0)
  expect (found.most * found.least).is_near(found.area, 1e-15 * found.area)
}

test "extreme scales give an answer or a refusal, and never a NaN" {
  origin = point(0, 0)
  tiny = stretch(1e-200, 1e-200)
  expect tiny.magnification(origin)
    == Magnification { area: 0, most: 1e-200, least: 1e-200, is_mirrored: false }
  expect tiny.then(tiny).magnification(origin)
    == Magnification { area: 0, most: 0, least: 0, is_mirrored: false }
  expect tiny.inverse().magnification(origin) fails :too_large
  expect tiny.magnification(point(F64.nan(), 0)) fails :not_finite
}

test "a stretch that's too large is refused, even if its parts along the axes aren't" {
  shear = Homography.between(square, moved(square, p => point(p.x, p.x + p.y)))
  expect stretch(1.5e308, 1e-300).then(shear).magnification(point(0, 0)) fails :too_large
}
