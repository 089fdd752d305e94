#!/bin/sh
# Runs the built program, $PROGRAM, on 2,001 shrinks at 20,000 angles, with limits that few shrinks or
# none can meet. It checks that they aren't all measured in full.
#
# The yardstick is a run that measures just the table's 11 rows, so it suits any build and machine. The
# runs below take up to about twice its processor time, and measuring every shrink would take 180 times.
# A run is stopped at 30 times.
set -eu

disc() {
  "$PROGRAM" --pins 40 --ring-radius 64 --pin-radius 3 --offset 1.3 --tolerance 0.002 --torque 400 \
    --max-change 0.2 --angles 20000 "$@" -o disc
}

# The second line that `times` prints has the children's user and system time, as in 0m0.31s.
disc --step 0.02 --width 15 > report
times > spent
most_seconds=$(awk -F '[ms ]+' 'NR == 2 { print int(30 * (60 * ($1 + $3) + $2 + $4)) + 1 }' spent)

check() {
  expected=$1
  shift
  (
    ulimit -t "$most_seconds"
    disc --step 0.0001 "$@"
  ) > report 2>&1 || true
  grep -qF -- "$expected" report || {
    echo "$*: expected '$expected' within $most_seconds s, but got:"
    cat report
    exit 1
  }
}

check 'Recommended: shrink 26.7 um and trim -10.2 um' --max-load 1e9
check 'Recommended: shrink 8.5 um and trim 0.6 um' --max-load 1900
check 'Recommended: shrink 7.6 um and trim 1.2 um' --width 15 --max-stress 1760
check 'the closest is shrink 0 um, at 1767.5 N' --max-load 1e-9
check 'the closest is shrink 0 um, at 1767.5 N and 1718 MPa' --width 15 --max-load 1700 --max-stress 1600
