// Times the package on a photo's worth of points, a large polygon and a long chain of maps.
import math
import perspective { Homography, Window, point }

const photo = [
  point(412.3, 288.1),
  point(3571.9, 402.7),
  point(3890.2, 2811.4),
  point(95.6, 2650.8),
]

const page = [point(0, 0), point(297, 0), point(297, 210), point(0, 210)]

fn main() {
  flatten = Homography.between(photo, page)
  time("12 million points", () => {
    var total = point(0, 0)
    for y in 0..3000 {
      for x in 0..4000 {
        if flatten.map_point(point(F64(x), F64(y))) is some(image) { total += image }
      }
    }

    total.x + total.y
  })

  // Each of the star's spikes reaches far past the photo, and many cross the horizon.
  star = List.filled_by(200_000, index => {
    angle = F64(index) * math.tau / 200_000
    point(2000, 1500) + point(angle.cos(), angle.sin()) * (if index % 2 == 0 { 900.0 } else { 1e5 })
  })

  time("a star of 200,000 vertices, trimmed", () => {
    F64(flatten.map_polygon(star, Window(page[0], page[2])).pieces().sum(piece => piece.size))
  })

  time("10,000 maps, built and chained", () => {
    var chain = Homography.identity()
    for frame in 0..10_000 {
      var shaken = photo
      for edit p in shaken {
        p += point((p.x * F64(frame)).sin(), (p.y * F64(frame)).sin())
      }

      chain = chain.then(Homography.between(photo, shaken))
    }

    chain.matrix()[0][0]
  })
}

// The work returns a number, which is printed so that the work can't be optimized away.
fn time<E>(name: Str, work: fn() -> F64 fails E) fails E {
  start = Clock.monotonic()
  checksum = work()
  Console.print("{name}: {(Clock.monotonic() - start).ms()} ms (checksum {checksum})")
}
