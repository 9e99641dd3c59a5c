#!/bin/sh
# Holds the cost of opening every round to that of folding, by the work and the memory that
# `stet eval` counts.
set -eu
. test/shapes.sh

# Fails if opening every round adds over a quarter to what folding some items takes.
compare() {
  stet eval test/large_loose.stet --cost "fold_and_open($1, each(false, true))" | awk -v name="$1" '
    /cost for/ { work[++found] = $4; memory[found] = $9 }
    END {
      if (found != 2) { print name ": the work was not counted"; exit 1 }
      printf "%s: %.1f times the work, and %.1f times the memory\n", \
        name, work[2] / work[1], memory[2] / memory[1]
      if (work[2] > 1.25 * work[1] || memory[2] > 1.25 * memory[1]) exit 1
    }'
}

# Compares each shape of a type, given the function that makes their items.
compare_all() {
  shapes=$(shape_names test/large_loose.stet "$1")
  for shape in $shapes; do compare "$2(:$shape, 50000)" || status=1; done
}

status=0
compare_all Shape items_of
compare_all SlowShape slow_items_of
compare_all large.Shape large.items_of
exit $status
