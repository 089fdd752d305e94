#!/bin/sh
# Tests the output and exit codes of the built program, $PROGRAM. It runs in an empty folder.
set -eu

# Runs a command, saves what it prints in the files out and err, and checks its exit code.
expect_exit() {
  expected_code=$1
  shift
  code=0
  "$@" > out 2> err || code=$?
  if [ "$code" != "$expected_code" ]; then
    echo "$*: expected exit code $expected_code, but got $code: $(cat err)"
    exit 1
  fi
}

expect_text() {
  grep -qF -- "$2" "$1" || { echo "expected '$2' in $1, but got: $(cat "$1")"; exit 1; }
}

expect_exit 0 "$PROGRAM" --pins 12 --ring-radius 50 --pin-radius 5 --offset 2.5 --tolerance 0.005 -o disc
expect_text out '11 lobes'
expect_text disc/outline.csv x_mm

# The most pins and angles, on the largest ring. largest.sh also tries the most steps.
expect_exit 0 "$PROGRAM" --pins 1000 --ring-radius 10000 --pin-radius 15 --offset 7 \
  --tolerance 0.01 --angles 100000 -o large
expect_text out '999 lobes'
[ "$(sed -n 2p large/outline.csv)" = "$(tail -n 1 large/outline.csv)" ]

# At three places, the files of eight shrinks exceed this limit, though their profiles don't.
expect_exit 0 "$PROGRAM" --pins 40 --ring-radius 64 --pin-radius 3 --offset 1.3 --tolerance 0.002 \
  --torque 400 --max-load 1900 --decimals 3 -o rounded
expect_text out 'Recommended: shrink 0 um and trim 9 um, for at most 1.99 arcmin'
expect_text out 'As written, it bears at most 1886.5 N.'

expect_exit 2 "$PROGRAM" --pins 12
expect_text err 'ring-radius'

expect_exit 0 "$PROGRAM" --help
expect_text out usage

# The jobs wait for each other, so see that they finish on one core or two, with the same output.
expect_exit 0 "$PROGRAM" --pins 12 --ring-radius 50 --pin-radius 5 --offset 2.5 --tolerance 0.005 -o disc
mv out printed
for cores in 1 2; do
  expect_exit 0 env STET_CORES=$cores "$PROGRAM" --pins 12 --ring-radius 50 --pin-radius 5 \
    --offset 2.5 --tolerance 0.005 -o few
  cmp out printed
  cmp few/outline.csv disc/outline.csv
  cmp few/load.svg disc/load.svg
done
