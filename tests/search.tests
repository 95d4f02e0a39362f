// Fits with a tolerance, and too many pairs to try every set of.
import perspective { Homography, Pair, point }
import random
import ../helpers { lands_near, noisy_pairs, pair, random_point }
import ./fit_helpers { expect_truthful, left_out }

test "of ten thousand pairs, just the 4,000 wrong ones are left out" {
  set_time_limit(120s)
  pairs = List.filled_by(10_000, i => {
    (x, y) = (F64(i % 100), F64(i / 100))
    error = if i % 5 < 2 { F64(50 + i % 97) } else { 0.0 }
    pair(x, y, 1200 * x / (100 + x) + error, 1200 * y / (100 + x))
  })

  fit = Homography.fit(pairs, 1.0)
  expect left_out(fit) == List.filled_by(10_000, i => i).filter(i => i % 5 < 2)
  expect lands_near(fit.map.map_point(point(50, 25)), point(400, 200), 0.002)
}

type Fault = scattered | shifted | all_zero | huge

test "a bare majority is found, whatever is wrong with the rest" {
  (count, fault) = (each(13, 21, 101), each(Fault.all))
  var rng = random.new(count)
  var pairs = noisy_pairs(edit rng, count, 1)
  for edit one in pairs[..count / 2] {
    one.target = match fault {
      :scattered => random_point(edit rng, 5000)
      :shifted => one.target + point(500, 0)  // These agree on a map of their own.
      :all_zero => point(0, 0)
      :huge => random_point(edit rng, F64.ldexp(1, 20 + rng.below(1000)))
    }
  }

  fit = Homography.fit(pairs, 3.0)
  expect_truthful(fit, pairs, 3.0)
  expect left_out(fit) == List.filled_by(count / 2, i => i)
  expect Homography.fit(pairs, 3.0) == fit
  expect Homography.fit(pairs[..count - 1], 3.0) fails :disagree
}

// Next to these, every other pair's squared miss once rounded to 0, and crowded out the true map.
test "many huge targets don't hide the pairs that agree" {
  var rng = random.new(1)
  var pairs = noisy_pairs(edit rng, 2000, 1)
  for edit one in pairs[..900] {
    one.source.x *= [1, 1e30, 1e300][rng.below(3)]
    one.target.x = F64.ldexp(rng.float() - 0.5, 20 + rng.below(1000))
  }

  expect left_out(Homography.fit(pairs, 3.0)) == List.filled_by(900, i => i)
}

// A third of the thousand are wrong, and three more pairs are off their line.
fn mostly_along_a_line(place: fn(Int) -> F64) -> List<Pair> {
  pairs = List.filled_by(1000, i => {
    pair(place(i), 0, 2 * place(i), if i % 3 == 0 { F64(50 + i) } else { 0.0 })
  })

  pairs + [pair(0, 500, 0, 1000), pair(900, 700, 1800, 1400), pair(400, -300, 800, -600)]
}

test "the few pairs that pin the map down are found among many in a line, or at two spots" {
  is_line = each(true, false)
  pairs = mostly_along_a_line(i => if is_line { F64(i) } else { F64(i % 2) * 1000 + F64(i) * 1e-9 })
  fit = Homography.fit(pairs, 0.5)
  expect left_out(fit) == List.filled_by(334, i => 3 * i)
  expect lands_near(fit.map.map_point(point(100, 100)), point(200, 200), 0.002)
}

test "copies of good pairs don't make a majority" {
  expect Homography.fit(mostly_along_a_line(i => F64(i % 2) * 1000), 0.5) fails :disagree
}

test "a distant pair is kept, though the map of the others alone misses it by far" {
  var rng = random.new(1)
  near = List.filled_by(40, _ => {
    source = random_point(edit rng, 10)
    Pair { source, target: source + random_point(edit rng, 0.5) }
  })

  distant = pair(300, 200, 300, 200)
  expect Homography.fit(near).map.map_point(distant.source) is some(at)
    and (at - distant.target).length() > 10
  expect left_out(Homography.fit(near + [distant, pair(1, 1, 9, 9)], 1.0)) == [41]
}

test "a tolerance that cuts through the noise still gives a truthful fit" {
  var rng = random.new(each(0..10))
  pairs = noisy_pairs(edit rng, 100, 1)
  fit = Homography.fit(pairs, 1.0)
  expect_truthful(fit, pairs, 1.0)

  // The map that made them has about 79 within the tolerance.
  expect 5 < left_out(fit).size < 30
}
