# perspective

A Stet package for the perspective mapping (homography) between two quadrilaterals, such as a page
and its photo. It builds, inverts and composes maps, and carries points, lines and polygons across.
It also fits a map to many pairs of points, and says which pairs are wrong. A map can be
saved as a matrix, and made from one.

A map's *horizon* is the line in its source that it sends to infinity. The side with your four
corners is *in front*. Nothing on the horizon or beyond it is ever given a position.

Add the package with `stet add PATH_TO_THIS_FOLDER local/perspective`, and then:

```stet
import local/perspective { Homography, Window, point }

fn main() {
  photo = [point(300, 200), point(500, 200), point(600, 400), point(200, 400)]
  page = [point(0, 0), point(210, 0), point(210, 297), point(0, 297)]
  flatten = Homography.between(photo, page)  // This fails, and names the corners, if they're bad.

  if flatten.map_point(point(400, 300)) is some(at) { Console.print("{at.x}, {at.y}") }  // 105, 198
  if flatten.map_point(point(400, -50)) is none { Console.print("beyond the horizon") }

  // The page's long sides meet at 400, 0 in the photo.
  if flatten.inverse().vanishing_point(point(0, 1)) is some(at) { Console.print("{at.x}, {at.y}") }

  // This shadow reaches past the horizon, so it's trimmed to the page.
  shadow = [point(350, 300), point(450, 300), point(400, -50)]
  for piece in flatten.map_polygon(shadow, Window(page[0], page[2])).pieces() {
    Console.print("a piece with {piece.size} vertices")  // 4
  }
}
```

demo/main.stet is a longer example, which draws a tiled yard in perspective. Build it with
`stet build demo/main.stet -o tmp/demo`, and run `tmp/demo > tmp/yard.svg`.

| Call | What it gives |
|-|-|
| `Homography.between(source, target)` | The map that takes four corners to four others. |
| `Homography.fit(pairs, tolerance)` | The map that best matches many pairs, with each one's miss. The tolerance is optional. |
| `Homography.from_matrix(rows, visible)` | The map that a 3 by 3 matrix describes. The visible point is optional. |
| `Homography.identity()`, `inverse()`, `then(next)` | The map that does nothing, that goes back, or that takes two steps. |
| `map_point(at)` | A position, or none on or beyond the horizon. |
| `map_segment(segment)` | A segment, a ray if it reaches the horizon, or `:hidden`. |
| `map_line(line)` | A line, with the vanishing point where it starts or ends, or `:hidden`. |
| `map_polygon(polygon, window)` | `:whole` if it's all in front. Otherwise `:trimmed` to the window, in one or more pieces, or `:hidden`. |
| `map_polygon_within`, `map_segment_within` | Just what's in the window, whether or not it reaches the horizon. Use these to draw. |
| `vanishing_point(direction)` | Where parallel lines meet in the target, or none if they stay parallel. |
| `horizon()` | The horizon in the source. `inverse().horizon()` is the skyline in the target. |
| `magnification(at)` | The local change in area, the most and the least stretch, and whether it's mirrored. |
| `matrix()` | The 3 by 3 matrix, rounded to floats, to save or for a shader or another library. |

Trimmed pieces can be filled one at a time. But if the polygon crosses itself, fill them together as
one path, since a piece may be a hole in another.

A `Point` is a `vectors.Vec2<F64>`, and a `Window` is a rectangle in the target. Bad corners fail
with a `CornerError`, such as "the target's first, third and fourth corners are in a line" or "the
picture would fold at the third corner". A NaN, an infinity or an answer that's too large for a
float fails with a `NumberError`.

## Fitting a map to many pairs
A pair's *miss* is the distance in the target from where its source point lands to its match, and a
fit makes the sum of the kept pairs' squared misses least. So **put the clicked points in the
target**, since they're the ones that are off, and use `inverse()` to go back.

```stet
import local/perspective { Homography, Pair, point }

fn main() {
  // These go from metres on a pitch to clicked pixels. Two of the clicks have been mixed up.
  marks = [
    Pair { source: point(0, 0), target: point(421, 299) },
    Pair { source: point(52.5, 0), target: point(959, 301) },
    Pair { source: point(52.5, 68), target: point(961, 900) },
    Pair { source: point(0, 68), target: point(19, 901) },
    Pair { source: point(16.5, 13.84), target: point(418, 520) },
    Pair { source: point(16.5, 54.16), target: point(399, 714) },
    Pair { source: point(11, 34), target: point(555, 378) },
    Pair { source: point(52.5, 34), target: point(960, 518) },
  ]

  fit = Homography.fit(marks, tolerance: 3.0)
  Console.print("off by {fit.root_mean_square.to_fixed(2)} pixels")  // 0.78
  for index, mark in fit.pairs {
    if not mark.is_kept { Console.print("mark {index} is wrong") }  // 4 and 6
  }

  if fit.map.inverse().map_point(point(1500, 519)) is some(at) {
    Console.print("{at.x.round()}, {at.y.round()} metres")  // 94, 34
  }
}
```

With no tolerance, every pair is kept. With one, a pair is kept exactly when its `miss` is at most
the tolerance, and the map is the one that the kept pairs would give alone. A pair has no miss if its
source point is on or beyond the horizon, or if no float holds its image or its miss. Exactly four
pairs give the map that `between` does.

Pairs that are equal in all four numbers count as one, so listing a pair again only adds an entry to
the report. If only four pairs differ, you get their map. **Pairs that differ at all count
separately,** so two wrong clicks that are nearly the same can still outvote good ones.

A fit fails with the first `FitError` that applies:

| Error | Why |
|-|-|
| `:too_few` | There are fewer than four pairs. |
| `:bad_tolerance` | The tolerance isn't a finite number above 0. |
| `:corners(error)` | There are exactly four pairs, and `between` fails with this `CornerError`. |
| `:not_finite(plane, index)` | This is the first pair with a NaN or an infinity, counting from 0. |
| `:in_line(plane)` | That plane's points are all in a line, but for one spot at most. |
| `:disagree` | No map was found. With a tolerance, it has to keep more than half of the different pairs, and five at least, that aren't in a line. With a tolerance or without, pairs don't agree if their sum keeps shrinking until the plane is flattened, to a line or a spot. Badly wrong pairs can cause that, but so can a few good clicks that are crowded together far away. |

### Marks that are mostly along one line
**Small misses don't show that the map is right away from the kept marks.** If they're mostly along
one line, it can be far off elsewhere, with no warning. Seven marks along a touchline, measured to the
centimetre, and one off it, are fitted, and a distant point is typically 1,800 pixels out. With 1,000
good pairs along a line, 5 elsewhere and 500 wrong, most fits are over 50 pixels out in mid-picture.
So **check that at least two kept marks are well off the line.**

### The limits of the search
The same input always gives the same answer, but a larger set of pairs may agree than is found.
- With up to 12 different pairs, every set that's large enough is tried. So if enough pairs agree when
  they're fitted alone, and their map misses the rest, at least that many are kept.
- With more, it draws four pairs at a time, from 1,000 to about 15,000 times, refits the best draws,
  and tries adding what they left out. A set that could win is fitted from more starts if the first
  leads toward a flattened map.
- That finds a clear majority. If the tolerance is no larger than the clicks' own error, it may keep
  a few less than it could, or refuse a bare majority. So allow about three times that error.
- If most of the pairs are in a line or at one spot, and the few good ones elsewhere are far
  outnumbered by wrong ones, those few may not be found. You then usually get a wrong map.
- If a wrong pair agrees with as many others as a good one does, the smaller misses win. So a wrong
  click in a row of only three may be kept, and a good one left out.
- The search is in floats. It may leave out a good pair that's next to the horizon, or very far from
  the rest, and a tolerance under about 1e-13 of the targets' size may only suit exact pairs.
- The sum is least among nearby maps, to within rounding, or else you're refused. Rounding is about
  1e-14 of the largest kept target. If badly wrong pairs are kept, there may be several such maps, and
  the fit gives the best that it reaches from 19 starts.
- A steep map is given, unless rounding could account for its least sum. That takes one row of marks
  that looks about 1e12 times smaller than another. If the nearer row is only straight to within
  rounding, as a slanted one is, it takes about 1e7 times. It takes less if the clicks' error is as
  wide as the far row, and then in survey coordinates a thousand times can be enough.

## Making a map from a matrix
With rows (a, b, c), (d, e, f) and (g, h, i), the point (x, y) lands at ((ax + by + c) / w,
(dx + ey + f) / w), where w is gx + hy + i. The front is where w is positive. The numbers are taken
exactly as given, however large or small. `matrix()` has the same layout and keeps its sign, so it's
all that you need to save a map and load it:

```stet
import io
import json
import local/perspective { Homography, point }

fn main() {
  photo = [point(300, 200), point(500, 200), point(600, 400), point(200, 400)]
  page = [point(0, 0), point(210, 0), point(210, 297), point(0, 297)]
  io.save("calibration.json", json.encode(Homography.between(photo, page).matrix()))

  loaded = Homography.from_matrix(json.decode<[[F64; 3]; 3]>(io.read("calibration.json")))
  if loaded.map_point(point(400, 300)) is some(at) {
    Console.print("{at.x.to_fixed(6)}, {at.y.to_fixed(6)}")  // 105.000000, 198.000000
  }
}
```

**The matrix that `matrix()` gives is rounded to floats, so the loaded map is close to the saved
one, but needn't be equal.** The difference grows near the horizon, and for shapes that are tiny
beside their distance from the origin. A map that all but flattens the plane may round to a matrix
with no inverse. An entry that's too small for a float becomes 0, and `matrix()` fails if one is too
large.

Other libraries scale the last entry to 1 whatever its sign, which can leave your picture beyond the
horizon. So **with another library's matrix, give a source point that you can see.** That point is
then in front, and the matrix's sign doesn't matter.

```stet
import local/perspective { Homography, point }

fn main() {
  // Another library gave this for a photo of a page, and (400, 400) is on the page.
  rows: [[F64; 3]; 3] = [[-2.1, -1.05, 945], [0, -5.94, 1782], [0, -0.01, 1]]
  flatten = Homography.from_matrix(rows, visible: point(400, 400))

  if flatten.map_point(point(600, 500)) is some(at) {
    Console.print("{at.x.round()}, {at.y.round()}")  // 210, 297
  }

  if flatten.map_point(point(400, 50)) is none { Console.print("beyond the horizon") }
}
```

It fails with the first `MatrixError` that applies:

| Error | Why |
|-|-|
| `:not_finite(row, column)` | This is the first entry that's a NaN or an infinity, going row by row and counting from 0. |
| `:point_not_finite` | The visible point has a NaN or an infinity. |
| `:no_inverse` | The determinant is exactly 0, so the matrix would flatten the plane to a line or a spot. |
| `:point_on_horizon` | w is exactly 0 at the visible point, so neither sign puts it in front. |

## Accuracy and speed
A map is held exactly, in big integers, so there's no tolerance to choose. Corners land exactly on
their matches, and every mapped position is one of the two floats next to the true one. The
exception is a composed map whose entries pass 4,096 bits, which is rounded to that precision. That
takes a chain of about ten maps, or two whose coordinates differ in size by some 80 powers of ten.

Most points are mapped in floats, in about 10 ns each. Trimming takes about 10 µs a vertex, and
building and composing a map about 0.3 ms. bench/main.stet measures these. Trimming with a rounded
map takes 10 to 30 times as long. A chain that keeps squeezing the plane gets slower as it goes,
since its entries grow by one bit for each halving.

A fit of eight pairs takes about a millisecond, and one of a thousand about 40 ms. Ten thousand, with
40% of them wrong, take about 0.2 s, which bench/fit.stet measures, and a million about 30 s. Twelve
pairs can take a second or two if most sets of them all but agree, as when the far clicks are crowded
into one pixel, since each set is then fitted in full.

## What's proved
The proofs cover calls that return, and assume the claims of `big` and std. A map is held in exact
integers, and the first list is about those. **Converting your floats to them and back is only
tested.** So it isn't proved that `map_point` returns the exact position as floats, or that it only
fails if no float holds it.

- **Corners.** `between` accepts corners exactly when they're finite, no three are in a line (to
  about 2^-50 of their size), and they don't fold. Its map takes each corner to its match, in front
  of the horizon. A refusal names corners that have that fault, and a fold is only refused if no map
  could match the corners.
- **Matrices.** `from_matrix` refuses for the four reasons above, in that order, and only when they
  apply, and names the first entry that isn't finite. Otherwise its map is the one that the matrix
  describes. If you give a visible point, that point's side of the horizon is the front.
- **Straight lines.** Every map keeps three points of a line in a line.
- **The inverse.** Every map has one, even after rounding. If a map takes one point to another,
  `inverse()` takes it back.
- **Composing.** `then` takes a point where the two steps would, if the composed map's entries fit in
  4,096 bits. Otherwise it may be rounded, by one part in 2^4092 at most. That bound is for one call,
  and errors can grow along a chain.
- **The horizon.** `magnification` never answers for a point on or beyond the map's horizon, and
  never returns none for one in front. `map_point` does the same, unless a float estimate puts the
  point on one side by a wide margin, as it does for most points. **That the estimate picks the right
  side is only tested,** and argued in quick.stet. For a rounded or a fitted map, it's also only
  tested that a point in front never gets none. A composed map's horizon is its own, after any
  rounding, and not those of its steps.
- **Trimming.** When a polygon or a segment is cut along lines, every vertex that's left is inside
  all of them. That those lines are your window's edges, and that nothing is lost, is only tested.

These are about the floats that you're given:

- **Whole polygons.** If `map_point` gives every vertex a position, `map_polygon` returns just those
  positions, with the same count and order. So does `map_polygon_within`, if they're all in the
  window. No other polygon is called `:whole`.
- **A fit's report is true of its map.** It has an entry for each pair, in order. Each miss is the
  distance from where `map_point` takes the pair's source to its target, or none if there's no such
  position or the distance isn't finite. A pair is kept exactly when it has a miss, and that miss is
  within the tolerance, if you gave one. **Nothing proves that the map is a good one, or that the
  pairs left out are wrong.**
- **Copies.** The list of different pairs, which a fit of more than four works from, has each of your
  pairs once, and no others.
- **A fit's refusals.** Too few pairs, a bad tolerance and a NaN or an infinity are refused in that
  order, and only when they apply, and the first pair that isn't finite is named with its plane. Four
  pairs get `between`'s map or its refusal. Nothing proves that more than four are ever accepted.

## What's checked on every call
These panic if they're false:
- The common factor that's divided out of a matrix does divide every entry. The proofs about
  corners, matrices, the inverse and composing rest on this check, since `big` doesn't prove its
  `gcd`.
- Each trimmed vertex is in front of the horizon.

A fit of more than four pairs is refused unless these are true, and it's proved that none skips them:
- Its matrix has an inverse, so what's proved above of every map holds for it too.
- With no tolerance, it keeps every pair. With one, it keeps more than half of the different pairs,
  and five at least, unless only four differ.

Unless the pairs match exactly, a fit also checks in floats that its sum is least, and that rounding
doesn't account for that. This is what refuses a flattened map, and it's only tested.

## What's only tested
- Converting to and from floats, the accuracy of the shortcut's positions, and that no answer is a
  NaN or an infinity. Refusals and mapped points are compared with an independent model.
- Which fault is reported, if corners have several.
- Maps from matrices: that a point lands where the nine floats say, which is compared with the
  formula over the whole range of floats, that a positive multiple gives an equal map, and that a
  loaded map is close to the saved one.
- That a chain stays short, and that a rounded one gives the exact one's points and shapes, on its
  horizon and on a window's edges too.
- Trimming: that the pieces stay in the window, cover what the polygon did, come apart where they
  should, keep their holes, and repeat no neighboring vertex.
- Segments, lines, vanishing points, the horizon's line, magnification's numbers and `matrix()`.
- Fits: that the sum is least, which is compared with an independent model, and that the pairs left
  out have no pull. Also the root mean square, that four pairs have misses of 0, which points are in
  a line, and how many pairs the search keeps.
- That listing a pair again changes nothing, that every set of up to twelve is tried, and that a
  flattened map is refused and a steep one given.
- That no call panics.

`stet prove` on a program that imports the package proves some of these claims again, which takes
about 20 seconds the first time. test/imported.sh tests that it can.
