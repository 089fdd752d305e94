#!/bin/sh
# Runs the built program, $PROGRAM, with every size at its limit. Its outline is 60 MB.
set -eu

folder=$(mktemp -d)
trap 'rm -r "$folder"' EXIT

"$PROGRAM" --pins 1000 --ring-radius 10000 --pin-radius 15 --offset 7 --tolerance 0.01 \
  --angles 100000 --step 0.00001 -o "$folder" > "$folder/report"
grep -q 'Tried 10,001 shrinks' "$folder/report"
grep Recommended "$folder/report"
[ "$(sed -n 2p "$folder/outline.csv")" = "$(tail -n 1 "$folder/outline.csv")" ]

# Every one of its million points is rounded, and checked against the pins.
"$PROGRAM" --pins 1000 --ring-radius 10000 --pin-radius 15 --offset 7 --tolerance 0.01 \
  --angles 100000 --step 0.00001 --decimals 2 -o "$folder" > "$folder/report"
[ "$(grep -cvE '^(-?[0-9]+\.[0-9]{2},){2}' "$folder/outline.csv")" = 1 ]
[ "$(sed -n 2p "$folder/outline.csv")" = "$(tail -n 1 "$folder/outline.csv")" ]

# No shrink meets this limit, so every one of them is tried.
code=0
"$PROGRAM" --pins 1000 --ring-radius 10000 --pin-radius 15 --offset 7 --tolerance 0.01 \
  --angles 100000 --step 0.00001 --torque 1e6 --width 100 --max-stress 1 -o "$folder" \
  2> "$folder/error" || code=$?
[ "$code" = 1 ]
grep 'the closest is shrink 0 um, at 2497.8 N and 251 MPa' "$folder/error"
