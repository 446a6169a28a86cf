#!/bin/sh
# Checks that no work escapes the step budget. A call's work and memory may grow with its steps and
# with its sheet, but no faster. Stet counts them, so a slow machine makes no difference.
set -eu

sizes='each(500, 2000)'

list_calls() {
  for workload in many_limits many_paths many_caps many_carriers many_reasons large_conflict long_search \
    many_closings crowded_antennas many_pins many_present_paths many_moves too_many_branches; do
    echo "$workload($sizes)"
  done

  for growth in $(seq 0 9); do
    for carriers in '1, 1' '1, 11' '3, 6'; do echo "any_growth($growth, $carriers, $sizes)"; done
  done
}

list_calls | stet eval tests/workloads.tests --cost | awk -v calls="$(list_calls | wc -l)" '
  { print }
  /PANIC|fails/ { is_broken = 1 }
  $1 == "cost" && ++runs % 2 == 1 { work = $4; heap = $9; next }
  $1 == "cost" && !($4 < 5 * work && $9 < 5 * heap) {
    print "FAILED: that should cost under five times as much at four times the size"
    is_broken = 1
  }
  END { exit is_broken || runs != 2 * calls }'
