// The plain values that callers pass in and get back.
import vectors

// A position or a direction. Points can be added, subtracted and scaled.
pub type Point = vectors.Vec2<F64>

pub fn point(x: F64, y: F64) -> Point { Point { x, y } }

// `not_finite` is a NaN or an infinity in the input, and `too_large` an answer that no F64 holds.
pub type NumberError = not_finite | too_large

pub NumberError is Shown {
  fn text(self) -> Text {
    match self {
      :not_finite => "a coordinate is NaN or infinite"
      :too_large => "the answer is too large for a 64-bit float"
    }
  }
}

pub data Segment { from: Point, to: Point }

// Starts at a point, and goes on forever in one direction.
pub data Ray { from: Point, direction: Point }

// Goes on forever both ways. A line that's passed in may have a direction of any length but 0. One
// that's returned has a direction of length 1, and `through` is its nearest point to the origin.
pub data Line { through: Point, direction: Point }

pub data ZeroDirection {}

pub ZeroDirection is Shown {
  fn text(self) -> Text { "a direction can't be (0, 0)" }
}
