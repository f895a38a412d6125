#!/bin/sh
# Flattens generated episodes of the shapes that make the most work. Each takes about ten seconds
# at most, and would take minutes if the work grew with the cube of its size.
set -eu

expect_in_time() {
  timeout 60 "$PROGRAM" flatten episode flat > report \
    || { echo "$1: flatten failed or ran out of time"; exit 1; }
}

# This gives the same numbers in any awk.
below='function below(n) { seed = seed * 16807 % 2147483647; return seed % n }'

# Piles in which patches and lettering take turns, side by side, with small layers of every kind
# scattered on them. A pile is as deep as its share of the layers.
for piles in 1 2 5 40; do
  awk -v seed="$piles" -v piles="$piles" "$below"'
  BEGIN {
    print "page 4000 4000"
    width = 4000 / piles
    for (i = 0; i < 3000; i++) {
      area = below(piles) * width " 0 " width " 4000"
      printf "lettering \"%d\" %s patch %s #%06x\n", i, area, area, below(16777216)
    }
    for (i = 0; i < 8000; i++) {
      area = below(4000) " " below(4000) " " (1 + below(3)) " " (1 + below(3))
      blend = below(3) ? "" : "multiply"
      if (below(4)) printf "patch %s #%06x %s\n", area, below(16777216), blend
      else printf "lettering \"small %d\" %s %s\n", i, area, blend
    }
  }' > episode
  expect_in_time "$piles piles"
done

# Groups nested as deep as they may be, around a lettering, and each with edges of its own. This
# many in ten have a hard mask, and the others cover or multiply.
for masked in 0 5; do
  awk -v seed=1 -v masked="$masked" "$below"'
  BEGIN {
    print "page 4000 4000"
    for (i = 0; i < 1000; i++) {
      if (below(10) < masked) print "group mask { patch", below(1000), "0 3000 3000 #000000 } {"
      else print "group", below(4) ? "" : "multiply", "{"
      area = below(2000) " " below(2000) " 9 9"
      print "patch", area, "#ff000080 patch", area, "#00ff0080 multiply"
    }
    print "lettering \"a\" 0 0 3000 3000 multiply"
    for (i = 0; i < 1000; i++) print "}"
  }' > episode
  expect_in_time "a nest with $masked masks in ten"
done
