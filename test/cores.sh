#!/bin/sh
# Checks that the number of cores doesn't change an answer whose effort runs out, when each search
# is stopped partway and any difference in their turns would show.
set -eu

. "$(dirname "$0")/helpers.sh"

# Beside the planter and the exhaustive search, these have two sweeps, one and none.
draw 15 15 '1.....~~~~' 1 > square
draw 60 14 '.......~~#' 2 > long
draw 25 25 '.......~~#' 3 > wide

# Here the basins share their turns.
{ cat square; echo; cat long; echo; cat wide; } > chain

for effort in 1 2; do
  for pond in square long wide chain; do
    expect_on_cores '2 3 8' 0 set "$pond" --effort "$effort"
    expect_heading '.*best found.*'
    cp out "$pond.out"
  done
done

# These are searched in several groups, since there isn't room for all of their sweeps at once.
for state in $(seq 20); do draw 14 14 '....~' "$state"; echo; done > many
expect_on_cores 3 0 set many --effort 1
expect_heading '.*best found.*'

# In a book, the ponds share the cores too.
"$PROGRAM" set square long wide chain --effort 2 > book
{ cat square.out; echo; cat long.out; echo; cat wide.out; echo; cat chain.out; } | cmp - book

# Here the search with the planted seeds takes all of the effort, or leaves some for the floor.
for cells in A1,H8 "$(solution_in square.out | tr ' ' ,)"; do
  expect_on_cores '2 3 8' 0 set square --plant "$cells" --effort 1
  expect_heading '.*best found.*'
done

# Here check gives each of its answers, and clue both finishes and stops partway through its reeds.
draw 11 11 '1......~~,,,' 4 | sed 's/^,/./; s/,$/./; 1s/,/./g; $s/,/./g' > reeds
tr , . < reeds > plain
expect_on_cores '2 3 8' 1 check reeds plain wide --effort 2
expect_text out '^reeds: par 10, one solution'
expect_text out '^plain: .* more than one solution'
expect_text out '^wide: not settled'
expect_on_cores '2 3 8' 4 clue wide --effort 1
expect_text err 'some of the reeds may be spare'
expect_on_cores '2 3 8' 0 clue plain
[ "$(cat out err | wc -l)" -eq 11 ]

# With so little effort, the search's solution has seeds that it doesn't need. set drops them unless
# it has no effort at all, and clue drops the same ones.
draw 60 60 '1.....~~' 1 > rushed
expect_exit 2 clue rushed $("$PROGRAM" set rushed --effort 0 | solution_in)
expect_text err "isn't needed"
expect_on_cores 3 4 clue rushed --effort 3
expect_text err 'some of the reeds may be spare'
"$PROGRAM" play - $("$PROGRAM" set rushed --effort 3 | solution_in) < out > played

# Here the effort for dropping seeds runs out too.
draw 200 200 '.........~' 1 > loose
expect_on_cores 3 0 set loose --effort 1
expect_exit 2 clue loose --effort 0 $(solution_in out)
expect_text err "isn't needed"
