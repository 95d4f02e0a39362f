import random
import ./helpers { pitch, random_point }

test "the model has the sum's slope and curvature, even if the misses are large" (seed: u32) {
  var rng = random.new(seed)
  wrong = pitch.map(one => Pair { ..one, target: one.target + random_point(edit rng, 400) })
  problem = Problem.of(wrong)
  start = problem.start() else panic("the pitch isn't a line")
  tilt = random_point(edit rng, 1e-4)
  next = problem.tilted(start, tilt) else panic("the tilt is small")
  expect problem.model(start, :true_misses).gain(tilt).is_near(start.cost - next.cost, 1e-10)
}
