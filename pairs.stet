// The pairs that a map is fitted to, and the reasons for refusing them.
import ./corners { CornerError, Plane }
import ./shapes { Point }
import ./spread

// A point in the source, and its match in the target.
pub data Pair { source: Point, target: Point }

pub type FitError =
  | too_few
  | bad_tolerance
  // Exactly four pairs are corners, and are refused as `Homography.between` refuses them.
  | corners(CornerError)
  | not_finite(Plane, Int)  // This holds the pair's index, counting from 0.
  | in_line(Plane)
  | disagree

pub FitError is Shown {
  fn text(self) -> Text {
    match self {
      :too_few => "a fit needs four pairs at least"
      :bad_tolerance => "the tolerance has to be a finite number above 0"
      :corners(error) => "{error}"
      :not_finite(plane, index) =>
        "the {plane.name} of the pair at index {index} is NaN or infinite"
      :in_line(plane) => "the {plane.name}'s points are in a line, but for one spot at most"
      :disagree => "the pairs don't agree on a map"
    }
  }
}

pub fn Pair.is_finite(self) -> Bool { @source.is_finite() and @target.is_finite() }

// Returns one of each pair, given that they're finite. They're sorted, since otherwise a copy that
// came before its pair would change their order, and with it a fit's rounding and its draws.
pub fn different(pairs: [Pair]) -> List<Pair> {
  claim every pair in pairs { not pair.is_finite() or result.has(pair) }
  claim every one in result {
    any pair in pairs { identical(one, pair) }
  }

  claim if pairs.all(pair => pair.is_finite()) {
    every later in 0..result.size {
      every earlier in 0..later { result[earlier] != result[later] }
    }
  }

  var sorted = pairs.sorted_by(one => (one.source.x, one.source.y, one.target.x, one.target.y))
  sorted.dedup()
  sorted
}

// Returns the different pairs, if they're all finite and are spread out in both planes.
pub fn checked(pairs: [Pair]) -> List<Pair> fails FitError {
  claim if succeeds { identical(result, different(pairs)) }
  claim (fails :not_finite(_, _)) == pairs.any(pair => not pair.is_finite())
  claim if fails :not_finite(plane, index) { is_first_not_finite(pairs, plane, index) }
  claim succeeds or fails (:not_finite(_, _) | :in_line(_))

  if pairs.find_where(pair => not pair.is_finite()) is some(index) {
    fail :not_finite(if pairs[index].source.is_finite() { :target } else { :source }, index)
  }

  // At the very edge of being in a line, the points' order can matter, and a copy mustn't.
  distinct = different(pairs)
  if plane_in_line(distinct) is some(plane) { fail :in_line(plane) }
  distinct
}

pub spec fn is_first_not_finite(pairs: [Pair], plane: Plane, index: Int) -> Bool {
  0 <= index < pairs.size
    and (every earlier in 0..index {
      pairs[earlier].source.is_finite() and pairs[earlier].target.is_finite()
    })
    and match plane {
      :source => not pairs[index].source.is_finite()
      :target => pairs[index].source.is_finite() and not pairs[index].target.is_finite()
    }
}

// Returns the first plane whose points are all in a line, but for one spot at most.
pub fn plane_in_line(pairs: [Pair]) -> Plane? {
  if spread.landmarks(pairs.map(pair => pair.source)) is none { return :source }
  if spread.landmarks(pairs.map(pair => pair.target)) is none { return :target }
  none
}
