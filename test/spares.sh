#!/bin/sh
# Tests spare seeds on large ponds: set drops them, and clue drops the same ones or refuses them.
set -eu

. "$(dirname "$0")/helpers.sh"

# This limits clue's processor time, so that a busy machine doesn't fail the test.
seconds=20

# Runs clue, which has to print no drawing, and to end with this exit code and message.
expect_no_drawing() {
  expected_code=$1 message=$2
  shift 2
  (ulimit -t "$seconds"; expect_exit "$expected_code" clue "$@")
  [ ! -s out ] || fail "clue $1 printed a drawing"
  expect_text err "$message"
}

# Checks that clue needs each seed of the solution in out.
expect_all_needed() {
  expect_no_drawing 4 'before there was a drawing$' "$1" --effort 0 $(solution_in out)
}

first_solution() { "$PROGRAM" set "$@" --effort 0 | solution_in; }

# The search's own solutions of these have seeds to spare.
draw 200 200 '.........~' > lake
"$PROGRAM" set lake > out
expect_heading 'lake: par 2181 (best found; it takes at least 1479)'
expect_all_needed lake

draw 100 100 '.......~~#' > marsh
"$PROGRAM" set marsh --plant E5 > out
expect_seed E5
expect_all_needed marsh

# The default effort drops them all at this size.
draw 300 300 '.......~' 4 > largest
"$PROGRAM" set largest > out
expect_all_needed largest

# With so little effort, the search's solution has seeds that it doesn't need. set drops them unless
# it has no effort at all, and clue drops the same ones.
draw 60 60 '1.....~~' 1 > rushed
expect_no_drawing 2 "isn't needed" rushed $(first_solution rushed)
expect_on_cores 3 4 clue rushed --effort 3
expect_text err 'some of the reeds may be spare'
"$PROGRAM" play - $("$PROGRAM" set rushed --effort 3 | solution_in) < out > played

# Here the effort for dropping seeds runs out too.
draw 200 200 '.........~' 1 > loose
expect_on_cores 3 0 set loose --effort 1
expect_no_drawing 2 "isn't needed" loose --effort 0 $(solution_in out)

# On a million cells, finding the seeds that are needed could take minutes.
draw 1000 1000 '.........~' > lake
expect_no_drawing 2 "G1 isn't needed" lake --effort 1 $(first_solution lake --plant E5)

# On other lakes too, it soon names a seed that play can do without.
for mix in '...............................~' '...............................#' '1.....~~'; do
  draw 1000 1000 "$mix" > lake
  first_solution lake | tr ' ' '\n' > seeds
  expect_no_drawing 2 "isn't needed" lake --effort 0 $(cat seeds)
  "$PROGRAM" play lake $(grep -vx "$(cut -d ' ' -f 2 err)" seeds) > played
done

# Prints a still lake with this many rows and columns, which freezes from a shore of 1s on its left.
shore() { draw "$1" "$(($2 - 1))" . | sed 's/^/1/'; }

# Prints a seed for every other column, each in a random row. All of them are needed, and it's slow
# to tell, since each one holds back all of the lake to its right.
gates() {
  awk -v rows="$1" -v columns="$2" 'BEGIN {
    state = 1
    for (column = 1; column <= columns; column += 2) {
      name = ""
      for (n = column; n > 0; n = int((n - 1) / 26)) name = sprintf("%c", 65 + (n - 1) % 26) name
      state = state * 16807 % 2147483647
      print name (1 + state % rows)
    }
  }'
}

# Here the only spare seeds are the last two, and it takes some of the effort to get that far.
{ shore 1000 1501; echo; echo 11; } > gated
seconds=60
expect_no_drawing 4 'which seeds are needed' gated --effort 0 $(gates 1000 1501) A1002 B1002
expect_no_drawing 2 "A1002 isn't needed" gated --effort 100 $(gates 1000 1501) A1002 B1002
