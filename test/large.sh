#!/bin/sh
# Runs a long episode, the deepest nesting and the largest page through the built program.
set -eu

# Flattens standard input, and expects this many layers to be left. Each episode here takes a few
# seconds at most, and would take several minutes if the work grew with the cube of its size.
expect_layers() {
  cat > episode
  timeout 60 "$PROGRAM" flatten episode flat > report \
    || { echo "flatten failed or ran out of time, where $1 layers were expected"; exit 1; }
  grep -q "^after: $1 layer" report && grep -q '^identical' report || { cat report; exit 1; }
}

# 200 clipped panels of 50 patches and 3 letterings each, with a leaf over each panel's first
# lettering. That leaves the 600 letterings between two plates.
awk 'BEGIN {
  print "page 800 200000 patch 0 0 800 200000 #ffffff"
  for (panel = 0; panel < 200; panel++) {
    y = panel * 1000
    print "group mask { patch 20", y + 20, "760 900 #000000 } {"
    print "patch 0", y, "800 1000 #aabbcc"
    for (i = 0; i < 48; i++) {
      n = panel * 48 + i
      printf "patch %d %d %d %d #%06x %s\n", n * 37 % 800, y + n * 91 % 900, 5 + n * 13 % 200,
        5 + n * 29 % 200, n * 1741 % 16777216, i % 4 ? "" : "multiply opacity 1/3"
    }
    for (i = 0; i < 3; i++) {
      printf "lettering \"%d-%d\" 50 %d 300 150 %s\n", panel, i, y + 50 + i * 250, i == 2 ? "multiply" : ""
    }
    print "patch 300", y + 100, "100 50 #22aa2280 }"
  }
}' | expect_layers 602

# 8,000 snowflakes lie on a pile of patches and lettering, which gives up one layer at a time.
# Only the pile's top patch isn't buried.
awk 'BEGIN {
  print "page 8000 9"
  for (i = 0; i < 4000; i++) printf "patch 0 0 8000 9 #%06x lettering \"%d\" 0 0 8000 9\n", i, i
  for (i = 0; i < 8000; i++) print "patch", i, "0 1 1 #ffffff"
}' | expect_layers 4,002

# 1,000 washes with lettering between them lie under a mosaic of 5,000 tiles, in one plate. With
# one tile left out, they all show.
mosaic() {
  awk -v tiles="$1" 'BEGIN {
    print "page 5000 9"
    for (i = 0; i < 1000; i++) printf "patch 0 0 5000 9 #%06x80 lettering \"%d\" 0 0 5000 9\n", i, i
    for (i = 0; i < tiles; i++) printf "patch %d 0 1 9 #%06x\n", i, i
  }'
}
mosaic 5000 | expect_layers 1,001
mosaic 4999 | expect_layers 2,001

# Each of these groups stays, and has a patch that's painted over.
awk 'BEGIN {
  print "page 9 9"
  for (i = 0; i < 1000; i++) print "group opacity 2/3 { patch 0 0 5 5 #ff0000"
  print "lettering \"a\" 1 1 8 8"
  for (i = 0; i < 1000; i++) print "patch 0 0 5 5 #0000ff }"
}' | expect_layers 2,001

# None of these groups can be opened.
awk 'BEGIN {
  print "page 9 9"
  for (i = 0; i < 1000; i++) print "group opacity 2/3 { patch 0 0 5 5 #ff000080"
  print "lettering \"a\" 1 1 5 5 multiply"
  for (i = 0; i < 1000; i++) print "}"
}' | expect_layers 2,001

# Each panel is inside the one before, and has its own edge and a patch.
awk 'BEGIN {
  print "page 4000 4000"
  for (i = 0; i < 1000; i++) {
    printf "group mask { patch %d 0 2000 2000 #000000 } { patch %d %d 50 50 #%06x\n", i, i, i, i
  }
  print "lettering \"a\" 0 0 3000 3000"
  for (i = 0; i < 1000; i++) print "}"
}' | expect_layers 2,001

# Each lettering is the mask of the one before.
awk 'BEGIN {
  print "page 9 9"
  for (i = 0; i < 1000; i++) print "lettering \"a\" 1 1 5 5 opacity 1/2 mask {"
  print "patch 0 0 4 4 #00000080"
  for (i = 0; i < 1000; i++) print "}"
}' | expect_layers 1,001

# The plate's fractions have thousands of digits, and have to read back.
awk 'BEGIN {
  print "page 9 9"
  for (i = 0; i < 5000; i++) printf "patch 0 0 5 5 #%06x81\n", i
}' | expect_layers 1

most=9223372036854775807
echo "page $most $most patch -1 -1 $most $most #ff0000 patch 0 0 $most 1 #0000ff
  lettering \"a\" 9223372036854775805 9223372036854775805 2 2" | expect_layers 2
echo "page $most $most patch 0 0 $most $most #ff0000 lettering \"a\" 0 0 $most $most
  patch 0 0 $most 1 #0000ff patch 0 1 $most 9223372036854775806 #00ff00" | expect_layers 2
