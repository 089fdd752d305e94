#!/bin/sh
# Runs the built program, $PROGRAM, with every size at its limit. Its outline is 60 MB.
set -eu

folder=$(mktemp -d)
trap 'rm -r "$folder"' EXIT

"$PROGRAM" --pins 1000 --ring-radius 10000 --pin-radius 15 --offset 7 --tolerance 0.01 \
  --angles 100000 --step 0.00001 -o "$folder" > "$folder/report"
grep -q 'Tried 10,001 shrinks' "$folder/report"
grep Recommended "$folder/report"
[ "$(sed -n 2p "$folder/outline.csv")" = "$(tail -n 1 "$folder/outline.csv")" ]
