// How much of a fitted map's images is only rounding. Marks in a row are seldom exactly straight as
// floats. A horizon that all but touches them magnifies that into a bend, which can match the error
// in their clicks, and so the sum has a minimum there, with the rest of the plane at one spot.
part of perspective

// Points count as in a line to this share of their size, as corners do.
const line_share = 4 * F64.epsilon()

// Returns how far rounding may have put each source's image from where it belongs.
fn Homography.blurs(self, sources: [Point], images: [Point]) -> List<F64> {
  // A row's rounding is that of its larger numbers, even at a point that's next to the origin.
  usual = point(middle(sources.map(at => at.x.abs())), middle(sources.map(at => at.y.abs())))
  shifts = List.filled_by(sources.size, index => {
    @shift(sources[index], images[index], sources[index].abs().max(usual) * line_share)
  })

  // If there's such a row, it runs through the two images that shift most and are well apart. An
  // image that's still on that line hasn't been moved, so a truly straight row has no blur.
  first = shifts.find_max_by(shift => shift) else panic("there are pairs")
  offsets = images.map(at => at / 4 - images[first] / 4)  // A quarter can't overflow.
  second = List
      .filled_by(images.size, index => shifts[index].ln() + offsets[index].max_abs_component().ln())
      .find_max_by(score => score)
    else panic("there are pairs")

  along = (offsets[second] / offsets[second].max_abs_component()).normalize_or_zero()
  reach = offsets.map(offset => offset.max_abs_component()).max() else panic("there are pairs")
  List.filled_by(images.size, index => {
    // A shift may be mostly along the line, so an image can have moved much further than it strays.
    // And a source that's within rounding of the horizon could have its image anywhere.
    (shift, stray) = (shifts[index], 4 * along.cross(offsets[index]).abs())
    bend = if shift > reach / 10 { shift } else { min(shift, 32 * stray) }
    bend + images[index].max_abs_component() * F64.epsilon()
  })
}

// Returns how far an image moves if its source takes a small step along either axis, or the largest
// float if that leaves it no position.
fn Homography.shift(self, source: Point, image: Point, step: Point) -> F64 {
  var shift = 0.0
  for inward in [point(step.x.copysign(source.x), 0), point(0, step.y.copysign(source.y))] {
    moved = @position(source - inward) else return F64.max_value()
    shift += (moved - image).max_abs_component()
  }

  shift
}

fn middle(take sizes: List<F64>) -> F64 {
  index = sizes.size / 2
  sizes.sorted_by(size => size)[index]
}
