// Times fits of ten thousand noisy pairs, 40% of them wrong, and exits with 1 if one is too slow.
import perspective { Homography, Pair, point }
import random

fn main() -> u8 {
  var rng = random.new(1)
  pairs = List.filled_by(10_000, index => {
    source = point(rng.float(), rng.float()) * 100
    error = point(rng.normal(), rng.normal()) * (if index % 5 < 2 { 300.0 } else { 1.0 })
    Pair { source, target: source * 1200 / (100 + source.x) + error }
  })

  // The tighter tolerance cuts through the noise, so the set that agrees takes longer to settle.
  for tolerance in [5.0, 2.2] {
    start = Clock.monotonic()
    kept = Homography.fit(pairs, tolerance).pairs.count(one => one.is_kept)
    time = Clock.monotonic() - start
    Console.print("a tolerance of {tolerance}: {time.ms()} ms, and {kept} pairs kept")
    if time >= 2s { return 1 }
  }

  0
}
