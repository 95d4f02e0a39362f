# Notes

## Rules that must always hold
1. Each of my four corners lands on its match, and straight lines stay straight.
2. Corners with three in a line, or in an order that would fold the picture, are refused, and I'm
   told which they are. Other corners are accepted.
3. I'm never given a position for a point on or beyond the horizon, and never a NaN or an infinity.
4. The inverse takes a point back to where it came from, and a composed map takes it where the two
   steps would.
5. A polygon that needs no trimming keeps its vertex count and order.
6. A trimmed polygon stays inside my window, and covers just what can be seen of it there.
7. What a fit tells me is true of the map that it gives me. Each miss is what I'd measure by mapping
   that point myself, every kept pair is in front of the horizon, and with a tolerance the kept pairs
   are exactly those within it.
8. A fitted map inverts, composes, trims and minds its horizon as any other does, and a fit never
   gives me a NaN or an infinity.
9. With a map that's made from a matrix, a point lands where the nine numbers say, as accurately as
   with any other map.
10. Multiplying all nine by one positive number, with no rounding, gives an equal map.
11. Listing a pair again never changes the map, the root mean square, any miss, or whether I'm
    refused. Pairs that are equal in all four numbers count as one, and 0 equals -0. The reason that
    I'm given for a refusal still goes by the list as I gave it.
12. A fit's sum is least among nearby maps, by more than rounding could account for. Otherwise I'm
    refused. So I'm never given a map that has flattened the plane, and a steep one whose sum is
    really least is given.
13. With up to twelve different pairs, if enough agree when fitted alone, and their map misses the
    rest, at least that many are kept.

## Other rules
### Corners
- A dented or crossed quadrilateral is only a fold if the other one isn't dented or crossed in the
  same way. So both sets of corners may be listed in reading order, and a mirror image is fine.
- Corners, and a fit's points, count as in a line or at one spot if they're within about 2^-50 of
  their coordinates' size of being so, as (0.1, 0.3), (0.2, 0.6) and (0.3, 0.9) are. A repeated
  corner counts as in a line.
- Corners are named first to fourth, by their place in the list. Only one fault is reported: the
  source's, then the target's, then a fold. A fold names the one corner that bends differently from
  the other three, or else the two whose turns are reversed.

### Composed maps
- A to B and then B to C is the same map as A to C. A caller who wants a step's horizon to count
  maps in two steps. If no point could take both, the composed map may have no horizon and yet give
  no point a position.
- A rounded chain's horizon is off by about 2^-4096. So a point on the unrounded chain's horizon may
  get a position, if later steps shrink the plane some 1e900 times.
- In a rounded chain, a point or a direction that matches the horizon for about 3,072 bits, and
  whose image no float holds, counts as on it. So a chain that's undone step by step has no horizon,
  though it needn't be `==` to the identity.
- Likewise, what a rounded chain puts within about 2^-3072 of a window's edge counts as on it. So a
  segment along the edge is kept, and a polygon that only borders the window is hidden. A trimmed
  piece may lack a vertex that was partway along the edge.

### Shapes and numbers
- `map_polygon` also trims a polygon whose image is too large for a float.
- Trimming may start a piece at any vertex, and keeps the outline's direction. It merges repeated
  neighbors, counting the last and the first, and drops a piece that's left with fewer than three.
- A polygon may touch itself, as one does that goes in to a hole and back. Its pieces don't overlap,
  and a hole is never a piece. If it crosses itself, or runs along one stretch more than twice, its
  pieces together wind around each spot as often as it did, but one may be a hole in another.
- A window's corners may come in either order. One with no area is refused, and so is a direction of
  (0, 0).
- A magnification's `least` is never above its `most`.
- An answer that's too small for a float becomes 0.

### Fits and matrices
- If both of a pair's points have a NaN or an infinity, its source is the one that's named.
- If the origin is on the horizon, `matrix()` is scaled so that the larger of the bottom row's other
  entries is 1 or -1.
- A matrix with nothing in front is accepted, so that every composed map can be saved and loaded. A
  bottom row of (0, 0, -1), with no visible point, makes a map that gives no point a position.
