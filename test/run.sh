#!/bin/sh
# Tests the output and exit codes of the built program, $PROGRAM. It runs in an empty folder.
set -eu

# Runs the program, saves what it prints in the files out and err, and checks its exit code.
expect_exit() {
  expected_code=$1
  shift
  code=0
  "$PROGRAM" "$@" > out 2> err || code=$?
  if [ "$code" != "$expected_code" ]; then
    echo "pond $1: expected exit code $expected_code, but got $code: $(cat err)"
    exit 1
  fi
}

expect_text() {
  grep -qF -- "$2" "$1" || { echo "expected '$2' in $1, but got: $(head -n 20 "$1")"; exit 1; }
}

printf '...\n...\n...\n' > square
expect_exit 0 play square A1 B2 C3
expect_text out 'The whole pond is frozen after 2 rounds.'
expect_exit 1 play square A1 B2

expect_exit 2 play missing
expect_text err 'no such file or folder'

# Lost output mustn't look like a pond that didn't freeze.
if [ -w /dev/full ]; then
  code=0
  "$PROGRAM" play square A1 > /dev/full 2> err || code=$?
  [ "$code" = 3 ]
  expect_text err 'output was lost'
fi

expect_exit 0 --help
expect_text out usage
expect_text out '! , = and $ are reeds'
expect_exit 0 set --help
expect_text out '--plant CELLS'
