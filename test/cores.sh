#!/bin/sh
# Checks that the number of cores doesn't change an answer whose effort runs out, when each search
# is stopped partway and any difference in their turns would show.
set -eu

. "$(dirname "$0")/helpers.sh"

# Beside the planter and the exhaustive search, these have two sweeps, one and none.
draw 15 15 '1.....~~~~' 1 > square
draw 60 14 '.......~~#' 2 > long
draw 25 25 '.......~~#' 3 > wide

# Here the basins share their turns.
{ cat square; echo; cat long; echo; cat wide; } > chain

for effort in 1 2; do
  for pond in square long wide chain; do
    expect_on_cores '2 3 8' 0 set "$pond" --effort "$effort"
    expect_heading '.*best found.*'
    cp out "$pond.out"
  done
done

# A larger marsh gives the same puzzle on every run too.
draw 40 40 '.......~~#' > marsh
expect_on_cores '1 4' 0 set marsh --effort 2

# These are searched in several groups, since there isn't room for all of their sweeps at once.
for state in $(seq 20); do draw 14 14 '....~' "$state"; echo; done > many
expect_on_cores 3 0 set many --effort 1
expect_heading '.*best found.*'

# In a book, the ponds share the cores too.
"$PROGRAM" set square long wide chain --effort 2 > book
{ cat square.out; echo; cat long.out; echo; cat wide.out; echo; cat chain.out; } | cmp - book

# Here the search with the planted seeds takes all of the effort, or leaves some for the floor.
for cells in A1,H8 "$(solution_in square.out | tr ' ' ,)"; do
  expect_on_cores '2 3 8' 0 set square --plant "$cells" --effort 1
  expect_heading '.*best found.*'
done

# Here check gives each of its answers, and clue both finishes and stops partway through its reeds.
draw 11 11 '1......~~,,,' 4 | sed 's/^,/./; s/,$/./; 1s/,/./g; $s/,/./g' > reeds
tr , . < reeds > plain
expect_on_cores '2 3 8' 1 check reeds plain wide --effort 2
expect_text out '^reeds: par 10, one solution'
expect_text out '^plain: .* more than one solution'
expect_text out '^wide: not settled'
expect_on_cores '2 3 8' 4 clue wide --effort 1
expect_text err 'some of the reeds may be spare'
expect_on_cores '2 3 8' 0 clue plain
[ "$(cat out err | wc -l)" -eq 11 ]
