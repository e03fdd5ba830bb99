#!/bin/sh
# Tests the built program's output, help and exit codes.
set -eu

. "$(dirname "$0")/helpers.sh"

printf '...\n...\n...\n' > square
expect_exit 0 play square A1 B2 C3
expect_text out 'The whole pond is frozen after 2 rounds\.'
expect_exit 1 play square A1 B2

# A printed solution has par seeds, and playing it prints the same map.
draw 40 40 '.......~~#' > marsh
expect_exit 0 set marsh --effort 2
seeds=$(solution_in out)
expect_heading "marsh: par $(echo "$seeds" | wc -w | tr -d ' ') .*"
"$PROGRAM" play marsh $seeds > played
sed '1,/^Solution: /d' out | cmp - played

expect_exit 2 play missing
expect_text err 'no such file or folder'

# Lost output mustn't look like a pond that didn't freeze.
if [ -w /dev/full ]; then
  ln -sf /dev/full out
  expect_exit 3 play square A1
  rm out
  expect_text err 'output was lost'
fi

expect_exit 0 --help
expect_text out usage
expect_text out '! , = and \$ are reeds'
expect_exit 0 set --help
expect_text out '--plant CELLS'
