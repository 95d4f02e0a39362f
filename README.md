# perspective

A page that's photographed at an angle looks like a lopsided quadrilateral. This Stet package finds
the perspective map (the homography) between two such shapes, and carries points, lines and polygons
across it. You can make a map from four matching corners, fit one to many pairs of points of which
some are wrong, or load one from a matrix.

A map goes from a *source* plane to a *target* plane. Its *horizon* is the line in the source that
it sends to infinity, and the side with your corners is *in front*. Nothing on the horizon or beyond
it is ever given a position.

## Getting started
In an empty folder, create a program and add this package to it:

```sh
stet new . tool empty
stet add PATH_TO_THIS_PACKAGE local/perspective
```

Replace src/main.stet with this program, which flattens a photo of a page:

```stet
import local/perspective { Homography, Window, point }

fn main() {
  photo = [point(300, 200), point(500, 200), point(600, 400), point(200, 400)]
  page = [point(0, 0), point(210, 0), point(210, 297), point(0, 297)]
  flatten = Homography.between(photo, page)  // This fails, and names the corners, if they're bad.

  if flatten.map_point(point(400, 300)) is some(at) { Console.print("{at.x}, {at.y}") }
  if flatten.map_point(point(400, -50)) is none { Console.print("beyond the horizon") }

  // The page's long sides meet at 400, 0 in the photo.
  if flatten.inverse().vanishing_point(point(0, 1)) is some(at) { Console.print("{at.x}, {at.y}") }

  // This shadow reaches past the horizon, so it's trimmed to the page.
  shadow = [point(350, 300), point(450, 300), point(400, -50)]
  for piece in flatten.map_polygon(shadow, Window(page[0], page[2])).pieces() {
    Console.print("a piece with {piece.size} vertices")
  }
}
```

Then run `stet run`, which prints:

```text
105, 198
beyond the horizon
400, 0
a piece with 4 vertices
```

demo/main.stet is a longer example, which draws a tiled yard. In this package's folder, build it
with `stet build demo/main.stet -o tmp/demo`, and run `tmp/demo > tmp/yard.svg`.

## The calls
| Call | What it gives |
|-|-|
| `Homography.between(source, target)` | The map that takes four corners to four others. |
| `Homography.fit(pairs, tolerance)` | The map that best matches many pairs, with each one's miss. The tolerance is optional. |
| `Homography.from_matrix(rows, visible)` | The map that a 3 by 3 matrix describes. The visible point is optional. |
| `Homography.identity()`, `inverse()`, `then(next)` | The map that does nothing, that goes back, or that takes two steps. |
| `map_point(at)` | A position, or none on or beyond the horizon. |
| `map_segment(segment)` | A segment, a ray if it reaches the horizon, or `:hidden`. |
| `map_line(line)` | A line, with the vanishing point where it starts or ends, or `:hidden`. |
| `map_polygon(polygon, window)` | `:whole` if it's all in front. Otherwise `:trimmed` to the window, in one or more pieces, or `:hidden`. |
| `map_polygon_within`, `map_segment_within` | Just what's in the window, whether or not it reaches the horizon. Use these to draw. |
| `vanishing_point(direction)` | Where parallel lines meet in the target, or none if they stay parallel. |
| `horizon()` | The horizon in the source. `inverse().horizon()` is the skyline in the target. |
| `magnification(at)` | The local change in area, the most and the least stretch, and whether it's mirrored. |
| `matrix()` | The 3 by 3 matrix, rounded to floats, to save or for a shader or another library. |

A `Point` is a `vectors.Vec2<F64>`, and a `Window` is a rectangle in the target. A composed map has
a horizon of its own, and forgets those of its steps. Trimmed pieces can be filled one at a time.
But if the polygon crosses itself, fill them together as one path, since a piece may be a hole in
another.

Bad corners fail with a `CornerError`, such as "the picture would fold at the third corner". A NaN,
an infinity or an answer that's too large for a float fails with a `NumberError`.

## Fitting a map to many pairs
A pair's *miss* is the distance in the target from where its source point lands to its match, and a
fit makes the sum of the kept pairs' squared misses least. So **put the clicked points in the
target**, since they're the ones that are off, and use `inverse()` to go back.

```stet
import local/perspective { Homography, Pair, point }

fn main() {
  // These go from metres on a pitch to clicked pixels. Two of the clicks have been mixed up.
  marks = [
    Pair { source: point(0, 0), target: point(421, 299) },
    Pair { source: point(52.5, 0), target: point(959, 301) },
    Pair { source: point(52.5, 68), target: point(961, 900) },
    Pair { source: point(0, 68), target: point(19, 901) },
    Pair { source: point(16.5, 13.84), target: point(418, 520) },
    Pair { source: point(16.5, 54.16), target: point(399, 714) },
    Pair { source: point(11, 34), target: point(555, 378) },
    Pair { source: point(52.5, 34), target: point(960, 518) },
  ]

  fit = Homography.fit(marks, tolerance: 3.0)
  Console.print("off by {fit.root_mean_square.to_fixed(2)} pixels")
  for index, mark in fit.pairs {
    if not mark.is_kept { Console.print("mark {index} is wrong") }
  }

  if fit.map.inverse().map_point(point(1500, 519)) is some(at) {
    Console.print("{at.x.round()}, {at.y.round()} metres")
  }
}
```

```text
off by 0.78 pixels
mark 4 is wrong
mark 6 is wrong
94, 34 metres
```

With no tolerance, every pair is kept. With one, a pair is kept exactly when its `miss` is at most
the tolerance, and the map is the one that the kept pairs would give alone. The fit keeps the
largest such set that it finds, and of two that are the same size, the one with the smaller misses.
**Allow about three times your clicks' error.**

A pair has no miss, and is never kept, if its source point is on or beyond the horizon, or if no
float holds its image or its miss.

Equal pairs count as one, so listing a pair again only adds an entry to the report. If only four
pairs differ, you get the map that `between` gives, or a refusal. **Pairs that differ at all count
separately,** so two wrong clicks that are nearly the same can still outvote good ones.

**Check that at least two kept marks are well off any line that the rest are on.** Otherwise the map
can be far off elsewhere, with small misses and no warning. With seven marks along a touchline,
measured to the centimetre, and one off it, a distant point is typically 1,800 pixels out. With
1,000 good pairs along a line, 5 elsewhere and 500 wrong, most fits are over 50 pixels out in
mid-picture.

A fit fails with the first `FitError` that applies:

| Error | Why |
|-|-|
| `:too_few` | There are fewer than four pairs. |
| `:bad_tolerance` | The tolerance isn't a finite number above 0. |
| `:corners(error)` | There are exactly four pairs, and `between` fails with this `CornerError`. |
| `:not_finite(plane, index)` | This is the first pair with a NaN or an infinity, counting from 0. |
| `:in_line(plane)` | That plane's points are all in a line, but for one spot at most. |
| `:disagree` | No map was found. With a tolerance, a map has to keep more than half of the different pairs, and five at least, that aren't in a line. |

With a tolerance or without, pairs also disagree if their sum keeps shrinking until the plane is
flattened to a line or a spot. Badly wrong pairs can cause that, but so can a few good clicks that
are crowded together far away.

## Saving a map, and using a matrix
With rows (a, b, c), (d, e, f) and (g, h, i), the point (x, y) lands at ((ax + by + c) / w,
(dx + ey + f) / w), where w is gx + hy + i. The front is where w is positive. `from_matrix` takes
the numbers exactly as given, however large or small. `matrix()` has the same layout and keeps its
sign, so it's all that you need to save a map. To let this program write its file, first run
`stet needs src/main.stet --fix`.

```stet
import io
import json
import local/perspective { Homography, point }

fn main() {
  photo = [point(300, 200), point(500, 200), point(600, 400), point(200, 400)]
  page = [point(0, 0), point(210, 0), point(210, 297), point(0, 297)]
  io.save("calibration.json", json.encode(Homography.between(photo, page).matrix()))

  loaded = Homography.from_matrix(json.decode<[[F64; 3]; 3]>(io.read("calibration.json")))
  if loaded.map_point(point(400, 300)) is some(at) {
    Console.print("{at.x.to_fixed(6)}, {at.y.to_fixed(6)}")
  }
}
```

```text
105.000000, 198.000000
```

**`matrix()` rounds to floats, so the loaded map is close to the saved one, but needn't be equal.**
The difference grows near the horizon, and for shapes that are tiny beside their distance from the
origin. A map that all but flattens the plane may round to a matrix with no inverse. An entry that's
too small for a float becomes 0, and `matrix()` fails if one is too large.

Other libraries scale the last entry to 1 whatever its sign, which can leave your picture beyond the
horizon. So **with another library's matrix, give a source point that you can see.** That point is
then in front, and the matrix's sign doesn't matter.

```stet
import local/perspective { Homography, point }

fn main() {
  // Another library gave this for a photo of a page, and (400, 400) is on the page.
  rows: [[F64; 3]; 3] = [[-2.1, -1.05, 945], [0, -5.94, 1782], [0, -0.01, 1]]
  flatten = Homography.from_matrix(rows, visible: point(400, 400))

  if flatten.map_point(point(600, 500)) is some(at) {
    Console.print("{at.x.round()}, {at.y.round()}")
  }

  if flatten.map_point(point(400, 50)) is none { Console.print("beyond the horizon") }
}
```

```text
210, 297
beyond the horizon
```

`from_matrix` fails with the first `MatrixError` that applies:

| Error | Why |
|-|-|
| `:not_finite(row, column)` | This is the first entry that's a NaN or an infinity, going row by row and counting from 0. |
| `:point_not_finite` | The visible point has a NaN or an infinity. |
| `:no_inverse` | The determinant is exactly 0, so the matrix would flatten the plane to a line or a spot. One that's only nearly flat is taken as given. |
| `:point_on_horizon` | w is exactly 0 at the visible point, so neither sign puts it in front. |

## What's proved, and what's only tested
The proofs cover calls that return, and assume the claims of `big` and std. A map is held in exact
integers, and most of the proofs are about those. **Converting your floats to them and back is only
tested.** So it isn't proved that `map_point` returns the exact position as floats, or that it only
fails if no float holds it.

### Proved of the exact integers
- **Corners.** `between` accepts corners exactly when they're finite, no three are in a line (to
  about 2^-50 of their size), and they don't fold. Its map takes each corner to its match, in front
  of the horizon. A refusal names corners that have that fault, and a fold is only refused if no map
  could match the corners.
- **Matrices.** `from_matrix` refuses for the four reasons above, in that order, and only when they
  apply, and names the first entry that isn't finite. Otherwise its map is the one that the matrix
  describes, with any visible point in front.
- **Straight lines.** Every map keeps three points of a line in a line.
- **The inverse.** Every map has one, even after rounding. If a map takes one point to another,
  `inverse()` takes it back.
- **Composing.** `then` takes a point where the two steps would, if the composed map's entries fit
  in 4,096 bits. Otherwise it may be rounded, by one part in 2^4092 at most. That bound is for one
  call, and errors can grow along a chain.
- **The horizon.** `magnification` never answers for a point on or beyond the map's horizon. Unless
  the map is rounded or fitted, it never returns none for one in front. `map_point` does the same,
  unless a float estimate puts the point on one side by a wide margin, as it does for most points.
  For a composed map, this is its own horizon, after any rounding.
- **Trimming.** When a polygon or a segment is cut along lines, every vertex that's left is inside
  all of them. It isn't proved that those lines are your window's edges, or that nothing is lost.

### Proved of the floats that you're given
- **Whole polygons.** If `map_point` gives every vertex a position, `map_polygon` returns just those
  positions, with the same count and order. So does `map_polygon_within`, if they're all in the
  window. No other polygon is called `:whole`.
- **A fit's report.** It has an entry for each pair, in order, with the miss that you'd measure by
  `map_point`, or none if there's no position or the distance isn't finite. A pair is kept exactly
  when it has a miss, and that's within the tolerance if you gave one. **Nothing proves that the map
  is a good one, or that the pairs left out are wrong.**
- **Copies.** The list that a fit of more than four works from has each of your pairs once, and no
  others.
- **A fit's refusals.** Too few pairs, a bad tolerance and a NaN or an infinity are refused in that
  order, and only when they apply, and the first pair that isn't finite is named with its plane.
  Four pairs get `between`'s map or its refusal. Nothing proves that more than four are ever
  accepted.

### Checked on every call
- A call panics unless the common factor that's divided out of a matrix does divide every entry. The
  proofs about corners, matrices, the inverse and composing rest on this check, since `big` doesn't
  prove its `gcd`.
- Trimming panics unless each vertex that's left is in front of the horizon.
- A fit of more than four pairs is refused unless its matrix has an inverse, and it keeps enough.
  With no tolerance that's every pair. With one, it's more than half of the different pairs, and
  five at least, unless only four differ. It's proved that no fit skips these checks.
- Unless its pairs match exactly, a fit is also refused unless a check in floats finds that its sum
  is least. That check is only tested.

### Only tested
Everything else is only tested. That includes these promises:
- **The float estimate picks the right side of the horizon,** as quick.stet argues, and a rounded or
  a fitted map gives a position to what's in front.
- Points land where the corners or the nine floats say, and the right fault is named if corners have
  several. Both are compared with independent models.
- A positive multiple of a matrix gives an equal map, and a loaded map is close to the saved one.
- A chain stays short, and a rounded one gives the exact one's points and shapes.
- Trimmed pieces stay in your window, cover what the polygon did, come apart where they should, keep
  their holes, and repeat no neighboring vertex.
- Segments, lines, vanishing points, the horizon's line, magnification's numbers, `matrix()` and a
  fit's root mean square are right.
- A fit's sum is least, which is compared with an independent model. Pairs that are left out have no
  pull, copies change nothing, and points in a line and flattened maps are refused.
- The search keeps as many pairs as the fine print says, and smaller misses win a tie.
- No call panics, or gives a NaN or an infinity.

`stet prove` on a program that imports the package proves some of these claims again, which takes
about 20 seconds the first time. test/imported.sh tests that it can, and runs this page's examples.

## The fine print
### Rounding
Corners land exactly on their matches, and every mapped position is one of the two floats next to
the true one. The exception is a composed map whose entries pass 4,096 bits, which is rounded to
that precision. That takes a chain of about ten maps, or two whose coordinates differ in size by
some 80 powers of ten.

A fit's sum is least among nearby maps, to within about 1e-14 of the largest kept target. If badly
wrong pairs are kept, there may be several such maps, and the fit gives the best that it reaches
from 19 starts.

A steep map is refused if rounding could account for its least sum. That takes one row of marks that
looks about 1e12 times smaller than another. If the nearer row is only straight to within rounding,
as a slanted one is, it takes about 1e7 times. It takes less if the clicks' error is as wide as the
far row, and then in survey coordinates a thousand times can be enough.

### The search for pairs that agree
The same input always gives the same answer, but a larger set of pairs may agree than is found.
- With up to 12 different pairs, every set that's large enough is tried. So if enough pairs agree
  when they're fitted alone, and their map misses the rest, at least that many are kept.
- With more, the search draws four pairs at a time, from 1,000 to about 15,000 times, and improves
  on the best draws. That finds a clear majority. But if the tolerance is no larger than the clicks'
  own error, it may keep a few less than it could, or refuse a bare majority.
- If most of the pairs are in a line or at one spot, and the few good ones elsewhere are far
  outnumbered by wrong ones, those few may not be found. You then usually get a wrong map.
- A wrong pair may agree with as many others as a good one does, and have smaller misses. So a wrong
  click in a row of only three may be kept, and a good one left out.
- The search is in floats. It may leave out a good pair that's next to the horizon, or very far from
  the rest, and a tolerance under about 1e-13 of the targets' size may only suit exact pairs.

### Speed
Most points are mapped in about 10 ns each. Trimming takes about 10 µs a vertex, and building and
composing a map about 0.3 ms. bench/main.stet measures these. Trimming with a rounded map takes 10
to 30 times as long. A chain that keeps squeezing the plane gets slower as it goes, since its
entries grow by one bit for each halving.

A fit of eight pairs takes about a millisecond, and one of a thousand about 40 ms. Ten thousand,
with 40% of them wrong, take about 0.2 s, which bench/fit.stet measures, and a million about 30 s.
Twelve pairs can take a second or two if most sets of them all but agree, as when the far clicks are
crowded into one pixel.
