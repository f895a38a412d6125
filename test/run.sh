#!/bin/sh
# Tests the output and exit codes of the built program, $PROGRAM. It runs in an empty folder.
set -eu

# Runs a command, saves what it prints in the files out and err, and checks its exit code.
expect_exit() {
  expected_code=$1
  shift
  code=0
  "$@" > out 2> err || code=$?
  if [ "$code" != "$expected_code" ]; then
    echo "$*: expected exit code $expected_code, but got $code: $(cat err)"
    exit 1
  fi
}

expect_text() {
  grep -qF -- "$2" "$1" || { echo "expected '$2' in $1, but got: $(cat "$1")"; exit 1; }
}

printf 'page 9 9 lettering "a" 0 0 5 5\n' > small
printf 'page 9 9 lettering "a" 0 0 5 6\n' > taller
expect_exit 0 "$PROGRAM" compare small small
expect_text out identical
expect_exit 1 "$PROGRAM" compare small taller
expect_text out 'different: pixel 0 5'

expect_exit 0 "$PROGRAM" flatten small flat
expect_text flat 'lettering "a" 0 0 5 5'
ln -s small link
expect_exit 2 "$PROGRAM" flatten small link
expect_text err 'is the episode itself'
expect_exit 2 "$PROGRAM" flatten link small
expect_text err 'is the episode itself'
ln small twin
expect_exit 2 "$PROGRAM" flatten small twin
expect_text err 'is the episode itself'
printf 'page 9 9 lettering "a" 0 0 5 5\n' | cmp - small

expect_exit 2 "$PROGRAM" compare small missing
expect_text err 'no such file or folder'

expect_exit 0 "$PROGRAM" --help
expect_text out usage
