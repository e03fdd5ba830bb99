#!/bin/sh
# Sets lakes that are too large, or too many, for the unit tests.
set -eu

. "$(dirname "$0")/helpers.sh"

# Each of these lakes is settled at once by itself.
for _ in $(seq 15); do draw 30 12 '.........~' 33; echo; done > chain
"$PROGRAM" set chain --no-solution > out
expect_heading 'chain: par 450 (minimal)'
expect_exit 1 check chain
expect_heading 'chain: par 450, more than one solution'

for state in $(seq 20); do draw 14 14 '....~' "$state"; echo; done > twenty
"$PROGRAM" set twenty --no-solution > out
expect_heading 'twenty: par 477 (minimal)'

# Passes if clue finds that each seed of the solution in the file out is needed.
expect_all_needed() {
  expect_exit 4 clue "$1" --effort 0 $(solution_in out)
  expect_text err 'before there was a drawing$'
}

# The search's own solutions of these have seeds to spare.
draw 200 200 '.........~' > lake
"$PROGRAM" set lake > out
expect_heading 'lake: par 2181 (best found; it takes at least 1479)'
expect_all_needed lake

draw 100 100 '.......~~#' > marsh
"$PROGRAM" set marsh --plant E5 > out
expect_seed E5
expect_all_needed marsh

# The default effort drops them all at this size.
draw 300 300 '.......~' 4 > largest
"$PROGRAM" set largest > out
expect_all_needed largest
