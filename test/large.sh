#!/bin/sh
# Runs each command on ponds of a million cells.
set -eu

. "$(dirname "$0")/helpers.sh"

draw 1000 1000 . > still
"$PROGRAM" set still > out
expect_heading 'still: par 1000 (minimal)'
"$PROGRAM" set still --plant B500 > out
expect_heading 'still: par 1000 (minimal)'
expect_seed B500

# A whole column is planted, and the floor is still that of the bare pond.
"$PROGRAM" set still --plant "$(seq -s , -f 'A%g' 1000)" --effort 1 > out
expect_heading '.*(best found; it takes at least 1000)'
[ "$(solution_in out | tr ' ' '\n' | grep -c '^A[0-9]')" = 1000 ]

draw 1000 1000 '.......~~#' > marsh
"$PROGRAM" set marsh --effort 1 > out
expect_heading '.*best found; it takes at least.*'
expect_ending 'The whole pond is frozen.*'
expect_exit 1 play marsh A1
expect_ending 'Each needs a seed of its own.*'

# Nearly every seed on this shore has a trial that floods the lake.
{ draw 10 50000 '~'; draw 10 50000 1; } > shore
"$PROGRAM" set shore --effort 0 > out
expect_ending 'The whole pond is frozen.*'

# These run out of effort, and mustn't take long to.
for command in check clue; do expect_exit 4 "$command" marsh --effort 1; done

# Each of these pools has two solutions, until it's given reeds.
awk 'BEGIN {
  for (pool = 0; pool < 333; pool++) row = row "..#"
  for (pool = 0; pool < 333; pool++) print row "\n" row "\n"
}' > pools
for effort in 1 30; do expect_exit 1 check pools --effort "$effort"; done
"$PROGRAM" clue pools --effort 100 > clued
"$PROGRAM" check clued --effort 100 > out
expect_heading 'clued: par 221778, one solution'
