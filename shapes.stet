// The plain values that callers pass in and get back.
import vectors

// A position or a direction. Points can be added, subtracted and scaled.
pub type Point = vectors.Vec2<F64>

pub fn point(x: F64, y: F64) -> Point { Point { x, y } }

// `not_finite` is a NaN or an infinity in the input, and `too_large` an answer that no F64 holds.
pub type NumberError = not_finite | too_large

pub NumberError is Shown {
  fn text(self) -> Text {
    match self {
      :not_finite => "a coordinate is NaN or infinite"
      :too_large => "the answer is too large for a 64-bit float"
    }
  }
}
