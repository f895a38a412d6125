#!/bin/sh
# Flattens generated episodes of the shapes that make the most work. Each takes a few seconds at
# most, and would take minutes if the work grew with the cube of its size.
set -eu

expect_in_time() {
  timeout 60 "$PROGRAM" flatten episode flat > report \
    || { echo "$1: flatten failed or ran out of time"; exit 1; }
}

# This gives the same numbers in any awk.
below='function below(n) { seed = seed * 16807 % 2147483647; return seed % n }'

# Piles in which patches and lettering take turns, side by side, with small layers of every kind
# scattered on them. A pile is as deep as its share of the layers.
for piles in 1 2 5 40; do
  awk -v seed="$piles" -v piles="$piles" "$below"'
  BEGIN {
    print "page 4000 4000"
    width = 4000 / piles
    for (i = 0; i < 3000; i++) {
      area = below(piles) * width " 0 " width " 4000"
      printf "lettering \"%d\" %s patch %s #%06x\n", i, area, area, below(16777216)
    }
    for (i = 0; i < 8000; i++) {
      area = below(4000) " " below(4000) " " (1 + below(3)) " " (1 + below(3))
      blend = below(3) ? "" : "multiply"
      if (below(4)) printf "patch %s #%06x %s\n", area, below(16777216), blend
      else printf "lettering \"small %d\" %s %s\n", i, area, blend
    }
  }' > episode
  expect_in_time "$piles piles"
done
