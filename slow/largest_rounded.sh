#!/bin/sh
# Runs the built program, $PROGRAM, with every size at its limit, and has it measure the load and the
# stress on each lobe of the rounded outline. That takes about a minute on four cores.
set -eu

folder=$(mktemp -d)
trap 'rm -r "$folder"' EXIT

"$PROGRAM" --pins 1000 --ring-radius 10000 --pin-radius 15 --offset 7 --tolerance 0.01 \
  --angles 100000 --step 0.00001 --width 100 --decimals 2 -o "$folder" > "$folder/report"
grep 'As written, it bears at most 3.0 N and 11 MPa' "$folder/report"
