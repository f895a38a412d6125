#!/bin/sh
# Tests the output and exit codes of the built program, $PROGRAM. It runs in an empty folder.
set -eu

# Runs a command, saves what it prints in the files out and err, and checks its exit code.
expect_exit() {
  expected_code=$1
  shift
  code=0
  "$@" > out 2> err || code=$?
  if [ "$code" != "$expected_code" ]; then
    echo "$*: expected exit code $expected_code, but got $code: $(cat err)"
    exit 1
  fi
}

expect_text() {
  grep -qF -- "$2" "$1" || { echo "expected '$2' in $1, but got: $(cat "$1")"; exit 1; }
}

printf 'page 9 9 lettering "a" 0 0 5 5\n' > small
printf 'page 9 9 lettering "a" 0 0 5 6\n' > taller
expect_exit 0 "$PROGRAM" compare small small
expect_text out identical
expect_exit 1 "$PROGRAM" compare small taller
expect_text out 'different: pixel 0 5'

expect_exit 0 "$PROGRAM" flatten small flat
expect_text flat 'lettering "a" 0 0 5 5'
ln -s small link
expect_exit 2 "$PROGRAM" flatten small link
expect_text err 'is the episode itself'
expect_exit 2 "$PROGRAM" flatten link small
expect_text err 'is the episode itself'
ln small twin
expect_exit 2 "$PROGRAM" flatten small twin
expect_text err 'is the episode itself'
printf 'page 9 9 lettering "a" 0 0 5 5\n' | cmp - small

# A marked file is still refused if it's the episode.
expect_exit 2 "$PROGRAM" flatten flat flat
expect_text err 'is the episode itself'

# For a link, it's the file behind it that counts.
expect_exit 2 "$PROGRAM" flatten taller link
expect_text err "comicflat: link wasn't made by flatten"
printf 'page 9 9 lettering "a" 0 0 5 5\n' | cmp - small
ln -s flat to-flat
ln -s new to-new
for name in flat new; do
  expect_exit 0 "$PROGRAM" flatten taller "to-$name"
  expect_text "$name" 'lettering "a" 0 0 5 6'
done

# None of these has a first line to read, and waiting for a pipe's would never end.
mkdir folder
mkfifo pipe
expect_exit 2 "$PROGRAM" flatten small folder
expect_text err "comicflat: folder: it's a folder"
expect_exit 2 timeout 60 "$PROGRAM" flatten small pipe
expect_text err "comicflat: pipe: it's a pipe"
expect_exit 0 "$PROGRAM" flatten small /dev/null

# A file that appears while flatten is at work is left alone. The episode comes through the pipe,
# so flatten has begun before the note is written, and can't finish until afterward.
timeout 60 sh -c '{ echo a note > late; cat small; } > pipe' &
expect_exit 2 timeout 60 "$PROGRAM" flatten pipe late
wait
expect_text err "late wasn't made by flatten"
expect_text late 'a note'

# This sparse file is too large to be read whole.
dd if=/dev/null of=film bs=1048576 seek=500000 2> err
expect_exit 2 timeout 60 "$PROGRAM" flatten small film
expect_text err "film wasn't made by flatten"
rm film

expect_exit 2 "$PROGRAM" compare small missing
expect_text err 'no such file or folder'

expect_exit 0 "$PROGRAM" --help
expect_text out usage
