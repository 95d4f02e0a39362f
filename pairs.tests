import ./helpers { grid, pitch }
import ./shapes { point }

test "the grid and the pitch are accepted" {
  pairs = each(grid, pitch)
  expect checked(pairs).size == pairs.size
}

test "the first pair that isn't finite is named, with its plane" {
  var spoiled = copy grid
  bad = each(F64.nan(), F64.infinity(), -F64.infinity())
  spoiled[7].source.x = bad
  expect checked(spoiled) fails :not_finite(:source, 7)
  spoiled[5].target.y = bad
  expect checked(spoiled) fails :not_finite(:target, 5)
  spoiled[5].source.y = bad
  expect checked(spoiled) fails :not_finite(:source, 5)
}

test "the plane that's in a line is named, the source first, and after any NaN" {
  line = [point(0.1, 0.3), point(0.2, 0.6), point(0.3, 0.9), point(0.4, 1.2)].list()
  points = line + [point(5, 0), point(5, 0)]
  var lined_up = List.filled_by(6, i => Pair { source: points[i], target: pitch[i].target })
  expect checked(lined_up) fails :in_line(:source)
  expect checked(lined_up.map(pair => Pair {
    source: pair.target,
    target: pair.source,
  })) fails :in_line(:target)

  expect checked(points.map(at => Pair { source: at, target: at })) fails :in_line(:source)
  lined_up[3].target.x = F64.nan()
  expect checked(lined_up) fails :not_finite(:target, 3)
}

test "the messages say what's wrong" {
  expect "{FitError.too_few}" == "a fit needs four pairs at least"
  expect "{FitError.bad_tolerance}" == "the tolerance has to be a finite number above 0"
  expect "{FitError.corners(:folded([:third]))}" == "the picture would fold at the third corner"
  expect "{FitError.not_finite(:target, 5)}"
    == "the target of the pair at index 5 is NaN or infinite"
  expect "{FitError.in_line(:source)}"
    == "the source's points are in a line, but for one spot at most"
  expect "{FitError.disagree}" == "the pairs don't agree on a map"
}
