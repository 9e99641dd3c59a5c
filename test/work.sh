#!/bin/sh
# Holds `fold` to O(n log n), and `fold_loosely` on loops whose counts vary, by the work that
# `stet eval` counts. Unlike a time, that's the same on every run.
set -eu
. test/shapes.sh

# Fails if a shape takes over a tenth more work for each n log n at one size than at a smaller one.
compare() {
  stet eval "$1" --cost "fold_shape(:$2, each($3, $4))" | awk -v shape="$2" '
    /cost for/ { n = $3 + 0; size[++found] = n; rate[found] = $4 / (n * log(n) / log(2)) }
    END {
      if (found != 2) { print shape ": the work was not counted"; exit 1 }
      printf "%s: %.0f units for each n log n at %d items, and %.0f at %d\n", \
        shape, rate[1], size[1], rate[2], size[2]
      if (rate[2] > 1.1 * rate[1]) exit 1
    }'
}

# These blocks have 55,439 items, which is a prime, and 55,440, which has 120 divisors.
compare test/large.stet late_difference 110878 110880

# Half of each size has more divisors than any smaller number.
for file in test/large.stet test/large_loose.stet; do
  shapes=$(shape_names $file Shape)
  for shape in $shapes; do compare $file "$shape" 1440 1441440; done
done
