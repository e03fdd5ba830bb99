#!/bin/sh
# Sets a book of 60 lakes, which is the load that the program is tuned for. In book.txt, each comes
# after the par that the planter and the exhaustive search found for it.
set -eu

. "$(dirname "$0")/helpers.sh"

book=$(dirname "$0")/book.txt
awk '/^par/ { close(file); file = sprintf("lake%02d", ++count); print file ": " $0 " (minimal)"; next }
  { print > file }' "$book" > expected

"$PROGRAM" set lake* > out
grep '^lake' out | cmp - expected

# A puzzle doesn't depend on the others in its book, or on the number of cores.
for lake in lake*; do
  [ "$lake" = lake01 ] || echo
  STET_CORES=1 "$PROGRAM" set "$lake"
done | cmp - out

# Two books are more than one batch.
"$PROGRAM" set lake* lake* > twice
{ cat out; echo; cat out; } | cmp - twice

# Planting every other seed of a best solution leaves the par minimal.
for lake in lake*; do
  planted=$("$PROGRAM" set "$lake" | solution_in | awk '{ for (at = 1; at <= NF; at += 2) print $at }')
  expect_exit 0 set "$lake" --plant "$(echo $planted | tr ' ' ,)"
  for seed in $planted; do expect_seed "$seed"; done
  head -n 1 out
done > headings
cmp headings expected
