#!/bin/sh
# Ten thousand pairs have to be fitted in under two seconds, which only a built program can show.
set -eu
work=$(mktemp -d)
trap 'rm -rf "$work"' EXIT
stet build bench/fit.stet -o "$work/fit"
"$work/fit"
