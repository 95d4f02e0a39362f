#!/bin/sh
# Follows README.md from an empty folder, and checks that each example prints what the page shows.
#
# Each is also proved. A program that imports the package proves the claims that its calls reach,
# with a shorter search and without proofs/found/. So a proof that's only slow here can fail there.
set -eu
package=$PWD
work=$(mktemp -d)
trap 'rm -rf "$work"' EXIT
mkdir "$work/app"
cd "$work/app"

# Prints one of the page's blocks, given its language and its number among those.
block() {
  awk -v fence='```'"$1" -v wanted="$2" \
    '/^```$/ { on = 0 } on; $0 == fence { on = ++seen == wanted }' "$package/README.md"
}

block sh 1 | sed 's/PATH_TO_THIS_PACKAGE/"$package"/' > "$work/start.sh"
. "$work/start.sh"

examples=$(grep -c '^```stet$' "$package/README.md")
for number in $(seq "$examples"); do
  block stet "$number" > src/main.stet
  if grep -q '^import io$' src/main.stet; then stet needs src/main.stet --fix; fi
  stet prove
  stet run > "$work/printed"
  block text "$number" | diff - "$work/printed"
done

# This is the first example again, with the calls that the page leaves out.
block stet 1 | sed '$d' > src/main.stet
cat >> src/main.stet <<'END'

  segment = perspective.Segment { from: shadow[0], to: shadow[2] }
  _ = flatten.then(Homography.identity()).magnification(photo[0])
  _ = flatten.map_segment_within(segment, Window(page[0], page[2]))
  _ = flatten.map_polygon_within(shadow, Window(page[0], page[2]))
}
END
stet prove
