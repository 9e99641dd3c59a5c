#!/bin/sh
# Holds `fold` to O(n log n), by the work that `stet eval` counts. Unlike a time, that's the same on
# every run.
set -eu

# Fails if a shape takes over a tenth more work for each n log n at one size than at a smaller one.
compare() {
  stet eval test/large.stet --cost "fold_shape(:$1, each($2, $3))" | awk -v shape="$1" '
    /cost for/ { n = $3 + 0; size[++found] = n; rate[found] = $4 / (n * log(n) / log(2)) }
    END {
      if (found != 2) { print shape ": the work was not counted"; exit 1 }
      printf "%s: %.0f units for each n log n at %d items, and %.0f at %d\n", \
        shape, rate[1], size[1], rate[2], size[2]
      if (rate[2] > 1.1 * rate[1]) exit 1
    }'
}

# These blocks have 55,439 items, which is a prime, and 55,440, which has 120 divisors.
compare late_difference 110878 110880

# Half of each size has more divisors than any smaller number.
shapes=$(stet eval test/large.stet 'Shape.all.map(shape => shape.name).join(" ")')
shapes=${shapes##*=> \"}
for shape in ${shapes%\"}; do compare "$shape" 1440 1441440; done
