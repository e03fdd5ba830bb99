#!/bin/sh
# Sets lakes that are too large, or too many, for the unit tests.
set -eu

. "$(dirname "$0")/draw.sh"

expect_heading() {
  [ "$(head -n 1 out)" = "$1" ] || { echo "expected '$1', but got: $(head -n 1 out)"; exit 1; }
}

# Each of these lakes is settled at once by itself.
for _ in $(seq 15); do draw 30 12 '.........~' 33; echo; done > chain
"$PROGRAM" set chain --no-solution > out
expect_heading 'chain: par 450 (minimal)'
"$PROGRAM" check chain > out || [ $? = 1 ]
expect_heading 'chain: par 450, more than one solution'

for state in $(seq 20); do draw 14 14 '....~' "$state"; echo; done > twenty
"$PROGRAM" set twenty --no-solution > out
expect_heading 'twenty: par 477 (minimal)'
