#!/bin/sh
# Holds the cost of opening every round to that of folding, by the work and the memory that
# `stet eval` counts.
set -eu

# Fails if folding some items and opening every round takes over twice what folding them does.
compare() {
  stet eval test/large_loose.stet --cost "fold_and_open($1, each(false, true))" | awk -v items="$1" '
    /cost for/ { work[++found] = $4; memory[found] = $9 }
    END {
      if (found != 2) { print items ": the work was not counted"; exit 1 }
      printf "%s: %.1f times the work, and %.1f times the memory\n", \
        items, work[2] / work[1], memory[2] / memory[1]
      if (work[2] > 2 * work[1] || memory[2] > 2 * memory[1]) exit 1
    }'
}

compare "slow_items_of(:deep, 50000)"
