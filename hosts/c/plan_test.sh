#!/bin/sh
# Tests the small caller, whose path is the argument. It runs in the package's folder.
set -eu
plan=$1

# Takes an exit code, all that should be printed, and then the caller's arguments.
check() {
  wanted="$2 (exit $1)"
  shift 2
  code=0
  printed=$("$plan" "$@" 2>&1) || code=$?
  [ "$printed (exit $code)" = "$wanted" ] && return
  printf 'FAILED: plan %s\nwanted: %s\ngot: %s\n' "$*" "$wanted" "$printed (exit $code)"
  exit 1
}

scratch=$(mktemp -d)
trap 'rm -r "$scratch"' EXIT
plenty=10000000

## The sheets

heron=sheets/heron.sheet
egret=sheets/egret.sheet

heron_with_antennas=$scratch/heron_with_antennas
{ cat $heron; echo 'antenna A 0 kHz on A3 A1'; echo 'antenna B 0 kHz on B3 B1'; } >"$heron_with_antennas"

# Paths P and Q share an antenna. R has none, then one of its own, and then a second by mistake.
r_bare=$scratch/r_bare
r_on_antenna=$scratch/r_on_antenna
r_on_two=$scratch/r_on_two
{ echo 'product Three'; printf 'path %s 0 to 100000 kHz\n' P Q R; echo 'antenna X 0 kHz on P Q'; } >"$r_bare"
{ cat "$r_bare"; echo 'antenna Y 0 kHz on R'; } >"$r_on_antenna"
{ cat "$r_on_antenna"; echo 'antenna Z 0 kHz on R'; } >"$r_on_two"

## README.md's commands, in its order

check 0 'Heron 2T dual band: assigned
  carrier 1 on path B3
  carrier 2 on path A3
  carrier 3 on path A1' $heron 100000 1815000,20000,40000 1870000,20000,20000 2140000,20000,40000,A1
check 1 'Heron 2T dual band: refused
  every way to place carriers 1, 2 and 4 breaks amplifier PA-A (60000 mW) or amplifier PA-B (60000 mW)' \
  $heron 100000 1815000,20000,35000 1870000,20000,35000 2120000,5000,5000 2140000,20000,35000
check 0 'Egret 2T: assigned
  carrier 1 on paths A3 B3
  carrier 2 on paths A1 B1' $egret 100000 1815000,20000,40000x2 '2140000,20000,20000x2,A1 B1'
check 1 'Egret 2T: refused
  every way to place carriers 1 and 2 breaks antenna A (200 kHz gap) or antenna B (200 kHz gap)' \
  $egret 100000 1815000,20000,40000x2 1830000,10000,10000
check 0 'Egret 2T: assigned
  carrier 1 on path A3
  carrier 2 on path B1' $egret 100000 1815000,20000,20000 @A3 2140000,20000,50000
check 0 'Egret 2T: assigned
  carrier 1 on path B3 (moved)
  carrier 2 on path B3
  carrier 3 on path A1' $egret 100000 1815000,20000,30000 @A3 1870000,20000,30000 @B3 2140000,20000,40000
check 0 'Egret 2T: assigned
  carrier 1 on path B3
  carrier 2 on path B1
  carrier 3 on path A1 (moved)' $egret 100000 1815000,20000,20000 @B3 2120000,10000,10000 @B1 2160000,10000,1000 @A3

## Verdicts and reasons

check 0 'Heron 2T dual band: assigned' $heron 0
check 1 'Heron 2T dual band: refused
  carrier 3 needs 2160000 to 2180000 kHz, which no path covers
  span filter-A3 allows 45000 kHz, but would need 75000 kHz for carriers 1 (pinned to A3) and 2 (pinned to A3)' \
  $heron 100000 1815000,20000,20000,A3 1870000,20000,20000,A3 2170000,20000,20000

# A span can be filled exactly, even by carriers of no power, and half a kilohertz more is rounded up.
check 0 'Heron 2T dual band: assigned
  carrier 1 on path A3
  carrier 2 on path A3' $heron $plenty 1820000,20000,0,A3 1845000,20000,0,A3
check 1 'Heron 2T dual band: refused
  span filter-A3 allows 45000 kHz, but would need 45001 kHz for carriers 1 (pinned to A3) and 2 (pinned to A3)' \
  $heron $plenty 1820000,20001,0,A3 1845000,20000,0,A3

# A small budget may give no verdict, or a refusal whose conflict isn't cut down.
check 3 'Heron 2T dual band: undecided, as the steps ran out' \
  $heron 10 1815000,20000,35000 1870000,20000,35000 2120000,5000,5000 2140000,20000,35000
check 1 "Heron 2T dual band: refused
  every way to place carriers 1, 2, 3 and 4 breaks amplifier PA-A (60000 mW), amplifier PA-B (60000 mW), \
span filter-A3 (45000 kHz), span filter-B3 (45000 kHz) or slot pool DSP (8 slots) \
(some of these may play no part, as the steps ran short)" \
  $heron 100 1815000,20000,35000 1870000,20000,35000 2120000,5000,5000 2140000,20000,35000

## Antennas and branches

# Copies of a carrier can't share an antenna, but can share a path that has none.
copy=1815000,20000,20000
check 0 'Heron 2T dual band: assigned
  carrier 1 on path A3
  carrier 2 on path B3' "$heron_with_antennas" $plenty $copy $copy
check 1 'Heron 2T dual band: refused
  every way to place carriers 1, 2 and 3 breaks antenna A (0 kHz gap) or antenna B (0 kHz gap)' \
  "$heron_with_antennas" $plenty $copy $copy $copy
check 0 'Heron 2T dual band: assigned
  carrier 1 on path A3
  carrier 2 on path A3
  carrier 3 on path A3' $heron $plenty $copy $copy $copy

# Every branch counts against every budget.
check 0 'Heron 2T dual band: assigned
  carrier 1 on paths A3 B3
  carrier 2 on paths A1 B1' "$heron_with_antennas" $plenty 1815000,20000,40000x2 2140000,20000,20000x2
check 1 'Heron 2T dual band: refused
  amplifier PA-A allows 60000 mW, but would need 60001 mW for carriers 1 and 2
  amplifier PA-B allows 60000 mW, but would need 60001 mW for carriers 1 and 2' \
  "$heron_with_antennas" $plenty 1815000,20000,40000x2 2140000,20000,20001x2
check 1 'Heron 2T dual band: refused
  slot pool DSP allows 8 slots, but would need 10 slots for carriers 1 and 2' \
  "$heron_with_antennas" $plenty 1815000,20000,40000x2 2140000,20001,20000x2

# A gap is kept to half a kilohertz.
check 0 'Egret 2T: assigned
  carrier 1 on paths A3 B3
  carrier 2 on paths A3 B3' $egret $plenty 1815000,20000,10000x2 1830200,10000,10000x2
check 1 'Egret 2T: refused
  every way to place carriers 1 and 2 breaks antenna A (200 kHz gap)' \
  $egret $plenty 1815000,20000,10000x2 1830200,10001,10000x2

# A carrier with a reason of its own isn't held against the amplifiers.
for branches in 3 4294967295; do
  check 1 "Heron 2T dual band: refused
  carrier 1 has too few antennas: it needs $branches and has 2, counting antenna A and antenna B
  carrier 2 needs 1897500 to 1902500 kHz, which no path covers" \
    "$heron_with_antennas" $plenty 1815000,20000,70000x$branches 1900000,5000,1000x2
done

# Without antennas, each path counts as one.
check 0 'Heron 2T dual band: assigned
  carrier 1 on paths A3 B3' $heron $plenty ${copy}x2
check 1 'Heron 2T dual band: refused
  carrier 1 has too few antennas: it needs 3 and has 2, counting each path that has no antenna' \
  $heron $plenty ${copy}x3
check 1 'Heron 2T dual band: refused
  carrier 1 needs 1805000 to 1825000 kHz, but is pinned to path A1, which covers 2110000 to 2170000 kHz' \
  $heron $plenty "${copy}x2,A3 A1"

# Two paths of one antenna can only take one branch between them.
check 0 'Three: assigned
  carrier 1 on paths Q R' "$r_on_antenna" $plenty 50000,10000,1x2,Q
check 1 'Three: refused
  carrier 1 has too few antennas: it needs 3 and has 2, counting antenna X and antenna Y' \
  "$r_on_antenna" $plenty 50000,10000,1x3
check 1 'Three: refused
  every way to place carrier 1 (pinned to P Q) breaks antenna X (0 kHz gap)' "$r_on_antenna" $plenty '50000,10000,1x2,P Q'
check 1 'Three: refused
  carrier 1 has too few antennas: it needs 3 and has 2, counting antenna X and each path that has no antenna' \
  "$r_bare" $plenty 50000,10000,1x3

## Present paths

# A carrier stays if it gets all of its present paths, whatever others it gets.
for present in @Q '@R Q'; do
  check 0 'Three: assigned
  carrier 1 on paths Q R' "$r_on_antenna" $plenty 50000,10000,1x2 "$present"
done
check 0 'Three: assigned
  carrier 1 on paths P R (moved)' "$r_on_antenna" $plenty 50000,10000,1x2 '@P Q'
check 0 'Three: assigned
  carrier 1 on path R
  carrier 2 on paths P R (moved)' "$r_on_antenna" $plenty 20000,10000,1 @R 50000,10000,1x2 '@P Q'

# A carrier has to move if its pin and its present path are on one antenna.
check 0 'Three: assigned
  carrier 1 on path R
  carrier 2 on paths Q R (moved)' "$r_bare" $plenty 20000,10000,1 @R 50000,10000,1x2,Q @P

# Carriers that are on air are only moved if they can't all stay.
check 0 'Egret 2T: assigned
  carrier 1 on path B3
  carrier 2 on path A1' $egret $plenty 1815000,20000,20000 @B3 2140000,20000,50000
check 0 'Egret 2T: assigned
  carrier 1 on path A3
  carrier 2 on path B3
  carrier 3 on path A1' $egret $plenty 1815000,20000,30000 @A3 1870000,20000,30000 @B3 2140000,20000,30000
check 0 'Egret 2T: assigned
  carrier 1 on path B3 (moved)
  carrier 2 on path B3
  carrier 3 on path A1' $egret $plenty 1815000,20000,30000 @A3 1870000,20000,30000 @B3 2140000,20000,30001
check 0 'Egret 2T: assigned
  carrier 1 on path A1 (moved)' $egret $plenty 2140000,20000,20000 @A3
check 0 'Egret 2T: assigned
  carrier 1 on path B3 (moved)' $egret $plenty 1815000,20000,20000,B3 @A3

# A carrier that has to move leaves the others where they are, unless they can't stay.
check 0 'Egret 2T: assigned
  carrier 1 on path A3
  carrier 2 on path B1 (moved)' $egret $plenty 1815000,20000,20000 @A3 2140000,20000,50000 @A3
check 0 'Egret 2T: assigned
  carrier 1 on path B3
  carrier 2 on path A1 (moved)' $egret $plenty 1815000,20000,20000 @B3 2140000,20000,20000,A1 @B1
check 0 'Egret 2T: assigned
  carrier 1 on path B3 (moved)
  carrier 2 on path B3
  carrier 3 on path A1 (moved)' $egret $plenty 1815000,20000,30000 @A3 1870000,20000,30000 @B3 2140000,20000,40000 @A3

# A refusal doesn't take present paths for pins.
check 1 'Egret 2T: refused
  every way to place carriers 1 and 2 breaks amplifier PA-A (60000 mW) or amplifier PA-B (60000 mW)' \
  $egret $plenty 1815000,20000,40000x2 '@B3 A3' 2140000,20000,20001 @A1
check 1 'Egret 2T: refused
  carrier 1 needs 1897500 to 1902500 kHz, which no path covers' $egret $plenty 1900000,5000,1000 @A3

## Bad input

# The budget and the sheet.
check 2 '-1: expected a number of steps' $heron -1
check 2 '/dev/null: the sheet names no product' /dev/null 100
check 2 'sheets/missing: No such file or directory' sheets/missing 100
check 2 "$r_on_two: line 7: path R already has an antenna" "$r_on_two" $plenty

# Arguments that can't be read.
for carrier in '' 1 1,2 1,2, 1,2,-3 1,2,3x 1,2,4294967296; do
  check 2 "$carrier: expected three whole numbers from 0 to 4294967295" $heron 100 "$carrier"
done
for carrier in 1,2,3x4294967296 1,2,3x2x2 1,2,3x1.5 '1,2,3x2 A3'; do
  check 2 "$carrier: expected a number of branches from 1 to 4294967295" $heron 100 "$carrier"
done
check 2 '@A3: expected a carrier just before this' $egret $plenty @A3 1815000,20000,1
check 2 '@B3: expected a carrier just before this' $egret $plenty 1815000,20000,1x2 @A3 @B3
check 2 '@: expected the names of present paths' $egret $plenty 1815000,20000,1 @

# Widths, branches and pins.
check 2 "1,0,3: the width can't be 0" $heron 100 1,2,3 1,0,3
for pins in Z '' 'A3 Z' 'A3 ' A3,B3; do
  check 2 "1,2,3,$pins: the sheet has no such path" $heron 100 "1,2,3,$pins"
done
check 2 '1,2,3,A3  B3: there are more pins than branches' $heron 100 '1,2,3,A3  B3'
check 2 "50000,10000,1x0: the number of branches can't be 0" "$r_on_antenna" $plenty 50000,10000,1x0
check 2 '50000,10000,1x1,P R: there are more pins than branches' "$r_on_antenna" $plenty '50000,10000,1x1,P R'
check 2 '50000,10000,1x2,P P: a pin is repeated' "$r_on_antenna" $plenty '50000,10000,1x2,P P'

# Present paths.
for present in @Z '@A3 B3 Z' '@A3 ' '@ '; do
  check 2 "$present: the sheet has no such present path" $egret $plenty 1815000,20000,1 "$present"
done
check 2 '@A3 B3: there are more present paths than branches' $egret $plenty 1815000,20000,1 '@A3 B3'
check 2 '@A3 A3: a present path is repeated' $egret $plenty 1815000,20000,1x2 '@A3 A3'

# Of several mistakes, the first is reported, even if another is an unknown path.
for present in '@A3 B3' @Z; do
  check 2 "1815000,0,1: the width can't be 0" $egret $plenty 1815000,0,1 "$present"
done
check 2 "1,0,3: the width can't be 0" $egret $plenty 1,2,3 @A3 1,0,3 1,2,3 @Z
check 2 "1815000,0,1: the width can't be 0" $egret $plenty 1815000,0,1 1815000,20000,1,Z
check 2 "1815000,0,1,Z: the width can't be 0" $egret $plenty 1815000,0,1,Z
check 2 '@Z: the sheet has no such present path' $egret $plenty 1815000,20000,1 @Z 1815000,20000,1,Z
check 2 '1815000,20000,1x0,Z: the sheet has no such path' $egret $plenty 1815000,20000,1x0,Z 1815000,0,1

# Each row is a carrier, its present paths and its error. It has one mistake, in README.md's order, and
# as many of the later ones as it can.
mistakes="1,0,3x0,Z Z|@Z Z|1,0,3x0,Z Z: the width can't be 0
1,2,3x0,Z Z|@Z Z|1,2,3x0,Z Z: the sheet has no such path
1,2,3x0,A3 A3|@Z Z|1,2,3x0,A3 A3: the number of branches can't be 0
1,2,3x1,A3 A3|@Z Z|1,2,3x1,A3 A3: there are more pins than branches
1,2,3x2,A3 A3|@Z Z Z|1,2,3x2,A3 A3: a pin is repeated
1,2,3x2|@Z Z Z|@Z Z Z: the sheet has no such present path
1,2,3x2|@A3 A3 A3|@A3 A3 A3: there are more present paths than branches
1,2,3x2|@A3 A3|@A3 A3: a present path is repeated"

# The first carrier's first mistake is reported whatever follows, unless that can't be read at all.
echo "$mistakes" | while IFS='|' read -r carrier present error; do
  check 2 "$error" $egret $plenty "$carrier" "$present"
  echo "$mistakes" | while IFS='|' read -r later later_present _; do
    check 2 "$error" $egret $plenty 1,2,3 "$carrier" "$present" "$later" "$later_present"
  done

  check 2 '1,2: expected three whole numbers from 0 to 4294967295' $egret $plenty "$carrier" "$present" 1,2
  check 2 '@A3: expected a carrier just before this' $egret $plenty "$carrier" "$present" @A3
done

## A failed write

# An answer that can't be written is an error, wherever in the output's buffer it ends.
if [ -w /dev/full ]; then
  carriers=
  for count in $(seq 200); do
    carriers="$carriers 1,2,3"
    code=0
    printed=$("$plan" $heron 1000 $carriers 2>&1 >/dev/full) || code=$?
    [ "$printed (exit $code)" = 'plan: No space left on device (exit 2)' ] && continue
    echo "FAILED: $count carriers on a full disk gave: $printed (exit $code)"
    exit 1
  done
fi
