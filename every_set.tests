import random
import ./helpers { noisy_pairs, pair, pitch }

test "each set of a size is listed once" {
  (size, total, count) = each((0, 3, 1), (5, 5, 1), (5, 6, 6), (5, 9, 126), (7, 12, 792))
  sets = sets_of(size, total, _ => true)
  expect sets.size == count and Set.of(sets).size == count
  expect sets.all(set => set.size == total and set.count(kept => kept) == size)
}

test "pairs that a map matches are never ruled out, mirrored or not, at any size" (seed: u32) {
  var rng = random.new(seed)
  noise = F64.ldexp(1, 8 - rng.below(70))
  scale = F64.ldexp(1, rng.below(2070) - 1060)
  (mirror, thinness) = (point([1.0, -1.0][rng.below(2)], 1), F64.ldexp(1, -rng.below(60)))
  pairs = noisy_pairs(edit rng, 12, noise).map(one => {
    target = point(one.target.x + one.target.y * thinness, one.target.x - one.target.y * thinness)
    Pair { source: one.source.times(mirror), target: target * scale }
  })

  expect not Triangles.of(pairs, 2.83 * noise * scale).rule_out([true; 12])
}

test "a wrong pair rules out just the sets that it's in, however far off it is" {
  triangles = Triangles.of(pitch + [pair(30, 30, each(3000, 1e20, F64.max_value()), 500)], 3)
  expect triangles.rule_out(List.filled_by(9, index => index < 4 or index == 8))
  expect not triangles.rule_out(List.filled_by(9, index => index < 8))
}

test "a row of marks is ruled out if its clicks are further out of line than the tolerance allows" {
  row = [pair(0, 0, 0, 0), pair(1, 0, 50, 10), pair(2, 0, 100, 0)]
  expect Triangles.of(row, 3).rule_out([true; 3]) and not Triangles.of(row, 5).rule_out([true; 3])
}

// Each pair is within the noise of the map that made it, and the changes keep that so.
test "pairs that some map matches are never ruled out, however thin or far away" (seed: u32) {
  var rng = random.new(seed)
  noise = F64.ldexp(1, 8 - rng.below(60))
  (thinness, offset) = (F64.ldexp(1, -rng.below(30)), F64.ldexp(1, rng.below(50)))
  pairs = noisy_pairs(edit rng, 5 + rng.below(8), noise).map(one => {
    source = point(one.source.x, one.source.x + one.source.y * thinness)
    Pair { source, target: one.target + point(offset, offset) }
  })

  expect not cannot_agree(pairs, noise * 1.42)
}

test "pairs with one that's wrong are ruled out, and the bound isn't far off for good ones" {
  expect cannot_agree(pitch + [pair(30, 30, 700, 500)], 3)
  expect cannot_agree(pitch, 0.5) and not cannot_agree(pitch, 1.55)
}
