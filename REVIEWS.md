# Reviews

## 2027-01-07, of 37e04d8
Tried through a program that imports the package, against models in Python:
- 23,000 matrices over the whole range of floats, with and without a visible point, inverted and
  composed, against exact fractions. That covered points beside the horizon, lines, vanishing points,
  magnification and `matrix()`. Also 150 rounded chains of 16 maps.
- 100,000 polygons and segments on a grid, with many ties, and an outline with a hole.
- Over 300,000 fits that were built from a known map, with noise, wrong pairs, repeats, rows,
  clusters and survey coordinates. Forty fits of 10,000 pairs each took under a second.

Two bugs were found, both in fitting. None was found in maps from matrices, points, lines or trimming.

### Bug 1: a fit gives a map that has flattened the plane, and whose sum isn't least
NOTES.md says that if the sum keeps shrinking until the plane is flattened, no map is least, and the
fit is refused as `:disagree`. README.md says that a fit's sum is least among nearby maps. So the right
answer in each case is that refusal, or a map that no slight change improves.

1. **It looks like a good fit.** The tolerance is 5, and two far clicks are swapped.
   - (2,0) → (559,1000), (5,0) → (709,1000), (17,100) → (976,300), (18,100) → (973,301),
     (20,0) → (1461,999).
   - Seen: all five are kept, with a root mean square of 1.834. But the map takes (10,1), (10,50),
     (0,99) and (20,100) all to (974.5, 300.5). Its magnification is 2e-70 at (17,100), and 2e72 at
     (2,0).
2. **No pair is wrong, and a slight change improves the map.** There's no tolerance.
   - (6,0) → (759,1000), (9,0) → (910,1001), (13,100) → (968,300), (14,100) → (967,299),
     (20,0) → (1459,999).
   - Seen: a root mean square of 97.786, and a map that takes (10,1), (10,50) and (20,100) all to
     (967.5, 299.5). Adding 1 to row 1, column 2 of its matrix, which is 865.55, gives 97.063, and
     adding 100 gives 41.879. The map that the pairs were made from has 1.414. It takes (0,0), (20,0),
     (20,100), (0,100) to (460,1000), (1460,1000), (980,300), (940,300).
3. **It doesn't take a steep view.** There's no tolerance, and the two near clicks are swapped.
   - (2,100) → (561,300), (6,0) → (1060,999), (12,0) → (760,1000), (15,100) → (1211,300),
     (17,100) → (1308,299).
   - Seen: a root mean square of 94.876, and a map that takes (10,1), (10,50) and (0,99) all to
     (910, 999.5).

With 5 to 12 marks in two rows or on a small grid, two clicks swapped and no tolerance, about 1 fit in
100 gave such a map. It's rarer with a tolerance, or with no swap.

### Bug 2: one wrong pair makes a fit drop good pairs, or refuse them all
It was seen with marks along two lines in steep perspective, as on a road, clicked to about a pixel.
In each case below the good pairs agree: `fit` on them alone, with the same tolerance, keeps them
all, and its map misses the wrong pair by over 100. So the right answer is that map, with just the
wrong pair left out. NOTES.md says that those left out have no pull, and README.md that with up to 12
pairs "every set that's large enough is tried", and that with more the search "finds a clear
majority". Each tolerance is over twice the largest good miss.

1. **Good pairs are called wrong, and the map is far off, with no warning.** The tolerance is 3.
   - Good: (0,0) → (460,1000), (8,0) → (860,1000), (16,0) → (1260,1000), (19,0) → (1410,1000),
     (0,100) → (950,300), (3,100) → (953,301), (4,100) → (953,300).
   - Wrong, and last: (13,100) → (1364,871).
   - Right: seven are kept, with misses of 0.811 at most, and a root mean square of 0.380.
   - Seen: five are kept, with a root mean square of 0.438. The first two, which are exact, are left
     out with misses of 125.275 and 34.021. Tolerances of 2, 5, 10 and 20 also keep five, and one of
     50 is refused as `:disagree`.
2. **29 good pairs of 30 are refused.** The tolerance is 3.
   - First, (x,0) for x = 0, 1, 2, 3, 4, 6, 9, 10, 11, 12, 13, 14, 15, 16, 19, 20 → (460,1001),
     (510,1000), (560,1000), (610,1000), (660,1000), (760,1000), (910,1000), (959,1000), (1010,999),
     (1059,1001), (1110,999), (1161,1000), (1210,1000), (1260,1000), (1411,1000), (1460,1000).
   - Then (x,100) for x = 0, 1, 3, 4, 6, 7, 8, 9, 11, 12, 14, 15, 16, 20 → (955,301), (955,301),
     (956,300), (957,300), (958,300), (958,300), (959,300), (959,300), (961,300), (960,301),
     (962,299), (963,300), (498,579), (965,300). The wrong one is (16,100), at index 28.
   - Right: 29 are kept, with misses of 1.355 at most.
   - Seen: `:disagree`.
3. **Five good pairs of six are refused.** The tolerance is 5.
   - Good: (13,0) → (1111,1000), (15,0) → (1210,999), (18,0) → (1361,1001), (3,100) → (954,301),
     (4,100) → (955,300).
   - Wrong, and last: (11,100) → (424,380).
   - Right: five are kept, with misses of 0.919 at most.
   - Seen: `:disagree`.

With a near and a far row of 6 to 30 marks in all, and one wrong click, it happened in about 3.5% of
fits where the far row was 100 times smaller, 1% at 50 times, and under 0.1% at 25 times.

### For the owner to decide
- **Clicks that are only a pixel off can be refused, with no tolerance.** README.md and NOTES.md only
  warn of this for "badly wrong pairs". (0,0) → (461,999), (3,0) → (610,1000), (5,0) → (710,1000),
  (8,100) → (957,299), (9,100) → (957,300), (13,0) → (1109,1000) is refused as `:disagree`, though the
  map that they were made from, as in bug 1, has a root mean square of 1. It happened in about 1 in 600
  fits of five or six marks in two rows, under that map.
- **Saving and loading can lose a lot, with no warning, when both planes are in survey coordinates.**
  README.md names the gap, but not its size. Between a square at (500000.1, 5400000.3) and a lopsided
  quadrilateral in the same place, a loaded map missed a corner by 0.07 mm if the square was 50 m wide,
  0.3 mm if it was 1 m, and 32 mm if it was 10 cm. There's no exact way to save a map.
- **A matrix's decimals get none of the leeway that corners' do,** since they're taken exactly. The
  rows (0.1, 0.2, 0.3), (0.4, 0.5, 0.6), (0.7, 0.8, 0.9), which are flat as written, are accepted.
  README.md's matrix from another library has its horizon at y = 100 as written, but takes (400,100)
  to (1920, -5.7e19).

## 2027-01-07, of eeeedf6
The code is the same as in the review above, so this one looked elsewhere, through a program that
imports the package:
- 60,000 sets of corners in decimals, survey coordinates and degrees, against exact fractions, with
  each refusal's wording. Also 17,000 fits whose points are in a line, or only just not.
- 3,000 polygons off the grid, some crossing themselves, under exact, rounded and fitted maps. Also
  180,000 mazes that touch themselves, shapes with under three vertices, and one with a million (10 s).
- Two chains of 100,000 maps, each in under a minute, and the package's own tests as JavaScript.
- About 100,000 fits whose wrong pairs have a pattern: copies, placeholders, one target for many
  sources, a rival map, extra digits and points beyond the horizon. Also the same pairs in another
  order and in other units, and up to 50,000 pairs at tolerances from 1e-9 to 1e6, each in under 5 s.

One new bug was found, in fitting. The two above are still open.

### Bug 3: copies of one wrong pair make a fit refuse a good majority
NOTES.md says that pairs may repeat, and that "as many are kept as can be found to agree". README.md
says that with up to 12 pairs "every set that's large enough is tried". Unlike bug 2, this doesn't take
a steep view or marks in two rows. The tolerance is 3 in each case.

1. **Seven good pairs of twelve are refused.**
   - Good, from README.md's pitch: (0,0) → (421,299), (52.5,0) → (959,301), (52.5,68) → (961,900),
     (0,68) → (19,901), (16.5,13.84) → (555,378), (16.5,54.16) → (399,714), (11,34) → (418,520).
   - Wrong, five times over: (2,11) → (1110,530).
   - Right: the seven are kept, with a root mean square of 1.033. They're more than half, their own
     fit misses none by over 1.570, and it misses the wrong pair by 727. That's the answer with one
     to four copies.
   - Seen: `:disagree`. It's the same with the copies first, and at tolerances of 2, 5, 10, 20 and 50.
2. **It happens with more than 12 pairs too.** Take those seven and (52.5,34) → (960,518), with six
   copies of (1,40) → (1440,830).
   - Right: the eight are kept, with a root mean square of 1.007, as they are with five copies.
   - Seen: `:disagree`.
3. **The copies may be rows that were never filled in.**
   - Good: (378,82) → (-236,355), (538,83) → (-207,383), (738,530) → (273,869), (413,987) → (226,824),
     (512,42) → (-264,326), (502,604) → (145,741), (704,952) → (379,977).
   - Wrong, five times over: (0,0) → (0,0).
   - Right: the seven are kept, with a root mean square of 0.287, as they are with four copies.
   - Seen: `:disagree`.

It was only seen where the copies were one or two fewer than the good pairs. With the pitch, about 7%
of random wrong pairs were then refused. Nearly all the rest gave a wrong map, as in the next item.

### For the owner to decide
- **A wrong pair that's listed twice can win, and the fit then looks perfect.** This follows from "a
  repeated pair counts each time", since the copies and any three good pairs that don't fold with them
  match exactly. Take the first five pairs of bug 3, a tolerance of 3, and (21,11) → (350,150). Listed
  once, that pair is left out. Listed twice, it's kept, with a root mean square of 0, and two good
  pairs are left out with misses of 1,805 and 411. About three in four random wrong pairs did so.
  README.md doesn't tell callers to remove repeats.
- **If most pairs are in a line, the search's limit gives a wrong map, and seldom a refusal.** README.md
  only says that the few good pairs elsewhere "may not be found". With 1,000 good pairs along a line,
  5 elsewhere, 500 wrong ones and a tolerance of 3, 92 fits of 100 kept fewer than the good ones, and
  were over 50 px off in the middle of a 1,000 px picture, or gave it no position. One was refused.
  With 100 along the line, 5 elsewhere and 80 wrong, no map was that far off.
