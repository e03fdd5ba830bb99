#!/bin/sh
# Checks that the number of cores doesn't change an answer whose effort runs out, when each search
# is stopped partway and any difference in their turns would show.
set -eu

. "$(dirname "$0")/draw.sh"

# Beside the planter and the exhaustive search, these have two sweeps, one and none.
draw 15 15 '1.....~~~~' 1 > square
draw 60 14 '.......~~#' 2 > long
draw 25 25 '.......~~#' 3 > wide

# Here the basins share their turns.
{ cat square; echo; cat long; echo; cat wide; } > chain

for effort in 1 2; do
  for pond in square long wide chain; do
    STET_CORES=1 "$PROGRAM" set "$pond" --effort "$effort" > "$pond.out"
    head -n 1 "$pond.out" | grep -q 'best found'
    for cores in 2 3 8; do
      STET_CORES=$cores "$PROGRAM" set "$pond" --effort "$effort" | cmp - "$pond.out"
    done
  done
done

# These are searched in several groups, since there isn't room for all of their sweeps at once.
for state in $(seq 20); do draw 14 14 '....~' "$state"; echo; done > many
STET_CORES=1 "$PROGRAM" set many --effort 1 > many.out
head -n 1 many.out | grep -q 'best found'
STET_CORES=3 "$PROGRAM" set many --effort 1 | cmp - many.out

# In a book, the ponds share the cores too.
"$PROGRAM" set square long wide chain --effort 2 > book
{ cat square.out; echo; cat long.out; echo; cat wide.out; echo; cat chain.out; } | cmp - book

# Prints all that a command does on this many cores.
outcome() {
  cores=$1
  shift
  STET_CORES=$cores "$PROGRAM" "$@" 2>&1 || echo "exit $?"
}

# Here the search with the planted seeds takes all of the effort, or leaves some for the floor.
for cells in A1,H8 "$(sed -n 's/^Solution: //p' square.out | tr ' ' ,)"; do
  outcome 1 set square --plant "$cells" --effort 1 > planted
  head -n 1 planted | grep -q 'best found'
  for count in 2 3 8; do
    outcome "$count" set square --plant "$cells" --effort 1 | cmp - planted
  done
done

# Here check gives each of its answers, and clue both finishes and stops partway through its reeds.
draw 11 11 '1......~~,,,' 4 | sed 's/^,/./; s/,$/./; 1s/,/./g; $s/,/./g' > reeds
tr , . < reeds > plain
outcome 1 check reeds plain wide --effort 2 > checked
grep -q '^reeds: par 10, one solution' checked
grep -q '^plain: .* more than one solution' checked
grep -q '^wide: not settled' checked
outcome 1 clue wide --effort 1 > clued
grep -q 'some of the reeds may be spare' clued
outcome 1 clue plain > finished
[ "$(wc -l < finished)" -eq 11 ]
for count in 2 3 8; do
  outcome "$count" check reeds plain wide --effort 2 | cmp - checked
  outcome "$count" clue wide --effort 1 | cmp - clued
  outcome "$count" clue plain | cmp - finished
done

# With so little effort, the search's solution has seeds that it doesn't need. set drops them unless
# it has no effort at all, and clue drops the same ones.
draw 60 60 '1.....~~' 1 > rushed
seeds=$("$PROGRAM" set rushed --effort 0 | sed -n 's/^Solution: //p')
outcome 1 clue rushed $seeds | grep -q "isn't needed"
seeds=$("$PROGRAM" set rushed --effort 3 | sed -n 's/^Solution: //p')
outcome 1 clue rushed --effort 3 > dropped
grep -q 'some of the reeds may be spare' dropped
outcome 3 clue rushed --effort 3 | cmp - dropped
sed '/^pond: /,$d' dropped | "$PROGRAM" play - $seeds > played

# Here the effort for dropping seeds runs out too.
draw 200 200 '.........~' 1 > loose
outcome 1 set loose --effort 1 > partly
outcome 3 set loose --effort 1 | cmp - partly
outcome 1 clue loose --effort 0 $(sed -n 's/^Solution: //p' partly) | grep -q "isn't needed"
