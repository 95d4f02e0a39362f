# Notes

## Open questions about the spec
- **Which wins, if rule 11 clashes with "every other refusal is decided on the list as I gave it"?**
  Rule 11 is taken to. They only clash for points at the very edge of being in a line, where their
  order can tip the answer. So that's judged on the different pairs in a fixed order.

## Rules that must always hold
1. Each of my four corners lands on its match, and straight lines stay straight.
2. Corners with three in a line, or in an order that would fold the picture, are refused, and I'm
   told which they are. Other corners are accepted.
3. I'm never given a position for a point on or beyond the horizon, and never a NaN or an infinity.
4. The inverse takes a point back to where it came from, and a composed map takes it where the two
   steps would.
5. A polygon that needs no trimming keeps its vertex count and order.
6. A trimmed polygon stays inside my window, and covers just what can be seen of it there.
7. What a fit tells me is true of the map that it gives me. Each miss is what I'd measure by mapping
   that point myself, every kept pair is in front of the horizon, and with a tolerance the kept pairs
   are exactly those within it.
8. A fitted map inverts, composes, trims and minds its horizon as any other does, and a fit never
   gives me a NaN or an infinity.
9. With a map that's made from a matrix, a point lands where the nine numbers say, as accurately as
   with any other map.
10. Multiplying all nine by one positive number, with no rounding, gives an equal map.
11. Listing a pair again never changes the map, the root mean square, any miss, or whether I'm refused.
12. A fit's sum is least among nearby maps. Otherwise I'm refused.
13. With up to twelve different pairs, if enough agree when fitted alone, and their map misses the
    rest, at least that many are kept.

## Other rules
- A window is a rectangle in the target plane, such as the screen.
- A composed map has one horizon of its own, and forgets those of its steps. So A to B and then B to
  C is the same map as A to C. A caller who wants a step's horizon to count maps in two steps. If no
  point could take both, the composed map may have no horizon and yet give no point a position.
- A rounded chain's horizon is off by about 2^-4096. So a point on the unrounded chain's horizon may
  get a position, if later steps shrink the plane some 1e900 times.
- A dented or crossed quadrilateral is only a fold if the other one isn't dented or crossed in the
  same way. So both sets of corners may be listed in reading order, and a mirror image is fine.
- Three corners also count as in a line if they're within about 2^-50 of their coordinates' size of
  being so, as (0.1, 0.3), (0.2, 0.6) and (0.3, 0.9) are. A repeated corner counts too.
- Corners are named first to fourth, by their place in the list. Only one fault is reported: the
  source's, then the target's, then a fold.
- A fold names the one corner that bends differently from the other three, or else the two whose
  turns are reversed.
- In a composed map that has been rounded, a point or a direction that matches the horizon for about
  3,072 bits, and whose image no float holds, counts as on it. So a chain that's undone step by step
  has no horizon, though it needn't be `==` to the identity.
- Likewise, what a rounded map puts within about 2^-3072 of a window's edge counts as on it. So a
  segment along the edge is kept, and a polygon that only borders the window is hidden. A trimmed
  piece may lack a vertex that was partway along the edge.
- If the origin is on the horizon, `matrix()` is scaled so that the larger of the bottom row's other
  entries is 1 or -1.
- A magnification's `least` is never above its `most`.
- `map_polygon` also trims a polygon whose image is too large for a float.
- Trimming may start a piece at any vertex, and keeps the outline's direction. It merges repeated
  neighbors, counting the last and the first, and drops a piece that's left with fewer than three.
- A polygon may touch itself, as one does that goes in to a hole and back. Its pieces don't overlap,
  and a hole is never a piece.
- A polygon may also cross itself, or run along one stretch more than twice. Together, its pieces
  wind around each spot as often as it did, but one may be a hole in another. So they needn't be fit
  to fill one at a time.
- A window's corners may come in either order. One with no area is refused, and so is a direction of
  (0, 0).
- An answer that's too small for a float becomes 0.
- A fit makes the sum of the kept pairs' squared misses least, and the others have no pull on it.
  With no tolerance, every pair is kept. With one, as many are kept as can be found to agree, and of
  two sets of the same size, the one with the smaller misses.
- No rule refuses kept marks that are mostly along one line, though the map may be far off elsewhere.
- A pair has no miss, and is never kept, if its source point is on or beyond the horizon, or if no
  float holds its image or its miss.
- Exactly four pairs give the map that their corners do. Once the tolerance is valid, they're
  refused for the fault that their corners are. So a source in a line is reported before a NaN in
  the target, though with five pairs the NaN comes first.
- A fit is refused for the first of these: fewer than four pairs, a tolerance that isn't a finite
  number above 0, a NaN or an infinity, a plane whose points are in a line but for one spot at most,
  and pairs that don't agree. With a tolerance and more than four pairs, it has to keep more than
  half, and five at least, and those mustn't be in a line.
- Pairs don't agree if their sum keeps shrinking until the plane is flattened, to a line or to a spot,
  since no map is least then. Badly wrong pairs can cause that, and so can a few good clicks that are
  crowded together far away. A steep map whose sum is really least is given.
- A least sum doesn't count if it rests on rounding, as when the horizon all but touches a row of marks
  that's only straight to 2^-50.
- Pairs that are equal in all four numbers count as one: in the sum, in the root mean square, in which
  set is larger, toward "more than half, and five at least", and toward the twelve up to which every
  set is tried. 0 equals -0. If only four pairs differ, I get their map, or else they don't agree.
  Every other refusal is decided on the list as I gave it.
- A pair that isn't finite is named by its index, from 0. If both its points are bad, the source is
  named.
- Points count as in a line, or as one spot, to the same 2^-50 as corners do.
- A matrix's front is where w is positive. If I give a source point that I can see, it's that point's
  side instead, and the matrix's sign doesn't matter.
- A matrix is refused for the first of these: an entry that's a NaN or an infinity, a point that is,
  having no inverse, and a point on its horizon. The first bad entry, going row by row, is named by
  its row and column from 0.
- A matrix only counts as having no inverse if its determinant is exactly 0. One that's nearly flat
  is taken as given.
- A visible point that's exactly on the matrix's horizon is refused, since neither sign puts it in
  front.
- A matrix with nothing in front is accepted, so that every composed map can be saved and loaded. A
  bottom row of (0, 0, -1), with no visible point, makes a map that gives no point a position.
