#!/bin/sh
# Runs the built program, $PROGRAM, on a fine search for each of a range of reducers. The checksums
# are of all that it prints and writes, and its answers are those of measuring every shrink at every
# shaft angle.
set -eu

check() {
  "$PROGRAM" --pins "$1" --ring-radius "$2" --pin-radius "$3" --offset "$4" --tolerance "$5" \
    --torque "$6" --step 0.0001 --max-change 0.2 --angles 20000 -o disc > report
  sums=$(for file in report disc/outline.csv disc/load.svg; do cksum < "$file" | cut -d' ' -f1; done)
  [ "$(echo $sums)" = "$7" ] || { echo "$1 pins: expected $7, but got" $sums; cat report; exit 1; }
}

check 12 30 3 1.5 0.002 40 '2483664209 3909344819 3853463031'
check 24 45 3 1.3 0.003 150 '2544844814 1354715567 2625513073'
check 40 64 3 1.3 0.002 400 '889210535 728499432 309905564'
check 60 95 2.5 1.2 0.004 1200 '2606515897 1662495923 1314017083'
check 88 130 2.5 1.25 0.005 3000 '3713776417 3190119403 2704672803'

# At times one pin bears all of this torque.
check 12 130 8 7 0.005 100 '90711958 1188696008 1876487897'
