#!/bin/sh
# Runs the built program, $PROGRAM, on 2,001 shrinks at 20,000 angles, with limits that few shrinks or
# none can meet. Each run takes well under a second. Measuring every shrink in full would take about
# 40 s of processor time, and a run is stopped after 10.
set -eu

check() {
  expected=$1
  shift
  (
    ulimit -t 10
    "$PROGRAM" --pins 40 --ring-radius 64 --pin-radius 3 --offset 1.3 --tolerance 0.002 --torque 400 \
      --step 0.0001 --max-change 0.2 --angles 20000 "$@" -o disc
  ) > report 2>&1 || true
  grep -qF -- "$expected" report || { echo "$*: expected '$expected', but got:"; cat report; exit 1; }
}

check 'Recommended: shrink 26.7 um and trim -10.2 um' --max-load 1e9
check 'Recommended: shrink 8.5 um and trim 0.6 um' --max-load 1900
check 'Recommended: shrink 7.6 um and trim 1.2 um' --width 15 --max-stress 1760
check 'the closest is shrink 0 um, at 1767.5 N' --max-load 1e-9
check 'the closest is shrink 0 um, at 1767.5 N and 1718 MPa' --width 15 --max-load 1700 --max-stress 1600
