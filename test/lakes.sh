#!/bin/sh
# Sets and checks drawings that have too many separate lakes for the unit tests.
set -eu

. "$(dirname "$0")/helpers.sh"

# Each of these lakes is settled at once by itself.
for _ in $(seq 15); do draw 30 12 '.........~' 33; echo; done > chain
"$PROGRAM" set chain --no-solution > out
expect_heading 'chain: par 450 (minimal)'
expect_exit 1 check chain
expect_heading 'chain: par 450, more than one solution'

for state in $(seq 20); do draw 14 14 '....~' "$state"; echo; done > twenty
"$PROGRAM" set twenty --no-solution > out
expect_heading 'twenty: par 477 (minimal)'
