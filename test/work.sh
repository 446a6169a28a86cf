#!/bin/sh
# Checks that no work escapes the step budget. A call's work and memory may grow with its steps and
# with its sheet, but no faster. Stet counts them, so a slow machine makes no difference.
set -eu

for workload in many_limits many_paths many_carriers many_reasons large_conflict long_search \
  many_closings many_trials; do
  stet eval tests/workloads.tests --cost "$workload(each(500, 2000))" | awk -v name=$workload '
    { print }
    /PANIC|fails/ { is_broken = 1 }
    $1 == "cost" { runs++; work[runs] = $4; heap[runs] = $9 }
    END {
      if (!is_broken && runs == 2 && work[2] < 5 * work[1] && heap[2] < 5 * heap[1]) exit 0
      print "FAILED: " name " should cost under five times as much at four times the size"
      exit 1
    }'
done
