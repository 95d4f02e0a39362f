import random
import ./helpers { noisy_pairs, pair, pitch }
import ./shapes { point }

test "pairs that a map matches are never ruled out, mirrored or not, at any size" (seed: u32) {
  var rng = random.new(seed)
  noise = F64.ldexp(1, 8 - rng.below(70))
  scale = F64.ldexp(1, rng.below(2070) - 1060)
  (mirror, thinness) = (point([1.0, -1.0][rng.below(2)], 1), F64.ldexp(1, -rng.below(60)))
  pairs = noisy_pairs(edit rng, 12, noise).map(one => {
    target = point(one.target.x + one.target.y * thinness, one.target.x - one.target.y * thinness)
    Pair { source: one.source.times(mirror), target: target * scale }
  })

  expect not Turns.of(pairs, 2.83 * noise * scale).rule_out(0xfff)
}

test "a wrong pair rules out just the sets that it's in, however far off it is" {
  turns = Turns.of(pitch + [pair(30, 30, each(3000, 1e20, F64.max_value()), 500)], 3)
  expect turns.rule_out(0b1_0000_1111) and not turns.rule_out(0b0_1111_1111)
}

test "a row of marks is ruled out if its clicks are further out of line than the tolerance allows" {
  row = [pair(0, 0, 0, 0), pair(1, 0, 50, 10), pair(2, 0, 100, 0)]
  expect Turns.of(row, 3).rule_out(0b111) and not Turns.of(row, 5).rule_out(0b111)
}
