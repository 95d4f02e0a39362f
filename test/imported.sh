#!/bin/sh
# A program that imports the package proves the claims that its calls reach, with a shorter search
# and without proofs/found/. So a proof that's only slow here can fail there.
set -eu
package=$PWD
work=$(mktemp -d)
trap 'rm -rf "$work"' EXIT
cd "$work"
stet new app tool empty
cd app
stet add "$package" local/perspective
rm -f src/*.tests

example() {
  awk -v wanted="$1" '/^```$/ { on = 0 } on; /^```stet$/ { on = ++seen == wanted }' \
    "$package/README.md"
}

# The first program is README.md's first example, with the calls that it leaves out.
example 1 | sed '$d' > src/main.stet
cat >> src/main.stet <<'END'

  segment = perspective.Segment { from: shadow[0], to: shadow[2] }
  _ = flatten.then(Homography.identity()).magnification(photo[0])
  _ = flatten.map_segment_within(segment, Window(page[0], page[2]))
  _ = flatten.map_polygon_within(shadow, Window(page[0], page[2]))
}
END
stet prove

# The second is its fit.
example 2 > src/main.stet
stet prove

# The others make maps from matrices, and have to print what their comments say.
example 3 > src/main.stet
stet needs src/main.stet --fix  # This lets the program save its file.
stet prove
test "$(stet run src/main.stet)" = "105.000000, 198.000000"

example 4 > src/main.stet
stet prove
test "$(stet run src/main.stet)" = "210, 297
beyond the horizon"
