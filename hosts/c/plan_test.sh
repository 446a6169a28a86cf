#!/bin/sh
# Tests the small caller, whose path is the argument. It runs in the package's folder.
set -eu
plan=$1

# Takes an exit code, all that should be printed, and then the caller's arguments.
check() {
  wanted="$2 (exit $1)"
  shift 2
  code=0
  printed=$("$plan" "$@" 2>&1) || code=$?
  [ "$printed (exit $code)" = "$wanted" ] && return
  printf 'FAILED: plan %s\nwanted: %s\ngot: %s\n' "$*" "$wanted" "$printed (exit $code)"
  exit 1
}

heron=sheets/heron.sheet

check 0 'Heron 2T dual band: assigned
  carrier 1 on path B3
  carrier 2 on path A3
  carrier 3 on path A1' $heron 100000 1815000,20000,40000 1870000,20000,20000 2140000,20000,40000,A1

check 1 'Heron 2T dual band: refused
  carrier 3 needs 2160000 to 2180000 kHz, which no path covers
  span filter-A3 allows 45000 kHz, but would need 75000 kHz for carriers 1 (pinned to A3) and 2 (pinned to A3)' \
  $heron 100000 1815000,20000,20000,A3 1870000,20000,20000,A3 2170000,20000,20000

check 1 'Heron 2T dual band: refused
  every way to place carriers 1, 2 and 4 breaks amplifier PA-A (60000 mW) or amplifier PA-B (60000 mW)' \
  $heron 100000 1815000,20000,35000 1870000,20000,35000 2120000,5000,5000 2140000,20000,35000

check 3 'Heron 2T dual band: undecided, as the steps ran out' \
  $heron 10 1815000,20000,35000 1870000,20000,35000 2120000,5000,5000 2140000,20000,35000

check 0 'Heron 2T dual band: assigned' $heron 0

for carrier in '' 1 1,2 1,2, 1,2,-3 1,2,3x 1,2,4294967296; do
  check 2 "$carrier: expected three whole numbers from 0 to 4294967295" $heron 100 "$carrier"
done
for pins in Z '' 'A3 Z' 'A3 ' A3,B3; do
  check 2 "1,2,3,$pins: the sheet has no such path" $heron 100 "1,2,3,$pins"
done
check 2 '1,2,3,A3  B3: there are more pins than branches' $heron 100 '1,2,3,A3  B3'
check 2 "1,0,3: the width can't be 0" $heron 100 1,2,3 1,0,3
check 2 '-1: expected a number of steps' $heron -1
check 2 '/dev/null: the sheet names no product' /dev/null 100
check 2 'sheets/missing: No such file or directory' sheets/missing 100

# An answer that can't be written is an error, wherever in the output's buffer it ends.
if [ -w /dev/full ]; then
  carriers=
  for count in $(seq 200); do
    carriers="$carriers 1,2,3"
    code=0
    printed=$("$plan" $heron 1000 $carriers 2>&1 >/dev/full) || code=$?
    [ "$printed (exit $code)" = 'plan: No space left on device (exit 2)' ] && continue
    echo "FAILED: $count carriers on a full disk gave: $printed (exit $code)"
    exit 1
  done
fi
