# Notes

## Open questions about the spec
- **Which plane is the window in?** It's taken to be a rectangle in the target plane, such as the
  screen, since that's where a polygon runs off to infinity.
- **Does a composed map remember the horizons of its two steps?** It's taken not to. It's one map
  with one horizon of its own, so A to B and then B to C is the same map as A to C. Two photos of a
  floor then match up in the sky too, though the sky has no place on the floor. A caller who wants
  the floor's horizon to count maps in two steps. If no point could take both steps, the composed
  map may have no horizon and yet give no point a position.
- **Is the horizon of a rounded chain exact enough?** It's taken to be. It's off by about 2^-4096,
  so a point on the unrounded chain's horizon could get a position if later steps shrank the plane
  some 1e900 times. Never rounding would rule that out, but each step of a chain would be slower.
- **Must the pieces of a polygon that crosses itself be fit to fill one at a time?** It's taken that
  they needn't be, so a caller who does that may paint over a hole. The alternative is to return
  one piece, joined along the window's edges, whose joins would show if it were stroked.
- **Is a dented or crossed quadrilateral a fold?** Only if the other one isn't dented or crossed in
  the same way. So both sets of corners may be listed in reading order, and a mirror image is fine.

## Rules that must always hold
1. Each of my four corners lands on its match, and straight lines stay straight.
2. Corners with three in a line, or in an order that would fold the picture, are refused, and I'm
   told which they are. Other corners are accepted.
3. I'm never given a position for a point on or beyond the horizon, and never a NaN or an infinity.
4. The inverse takes a point back to where it came from, and a composed map takes it where the two
   steps would.
5. A polygon that needs no trimming keeps its vertex count and order.
6. A trimmed polygon stays inside my window, and covers just what can be seen of it there.

## Other rules
- Three corners also count as in a line if they're within about 2^-50 of their coordinates' size of
  being so, as (0.1, 0.3), (0.2, 0.6) and (0.3, 0.9) are. A repeated corner counts too.
- Corners are named first to fourth, by their place in the list. Only one fault is reported: the
  source's, then the target's, then a fold.
- A fold names the one corner that bends differently from the other three, or else the two whose
  turns are reversed.
- In a composed map that has been rounded, a point or a direction that matches the horizon for about
  3,072 bits, and whose image no float holds, counts as on it. So a chain that's undone step by step
  has no horizon, though it needn't be `==` to the identity.
- Likewise, what a rounded map puts within about 2^-3072 of a window's edge counts as on it. So a
  segment along the edge is kept, and a polygon that only borders the window is hidden. A trimmed
  piece may lack a vertex that was partway along the edge.
- If the origin is on the horizon, `matrix()` is scaled so that the larger of the bottom row's other
  entries is 1 or -1.
- A magnification's `least` is never above its `most`.
- `map_polygon` also trims a polygon whose image is too large for a float.
- Trimming may start a piece at any vertex, and keeps the outline's direction. It merges repeated
  neighbors, counting the last and the first, and drops a piece that's left with fewer than three.
- A polygon may touch itself, as one does that goes in to a hole and back. Its pieces don't overlap,
  and a hole is never a piece.
- A polygon may also cross itself, or run along one stretch more than twice. Together, its pieces
  wind around each spot as often as it did, but one may be a hole in another.
- A window's corners may come in either order. One with no area is refused, and so is a direction of
  (0, 0).
- An answer that's too small for a float becomes 0.
