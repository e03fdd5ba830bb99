#!/bin/sh
# Gives clue seeds on ponds of a million cells, where finding the needed ones could take minutes.
set -eu

. "$(dirname "$0")/draw.sh"

# Runs clue, which has to print no drawing, and to end with this exit code and message. It should
# take a few seconds, and the time limit allows for a slow and busy machine.
expect_clue() {
  expected_code=$1 message=$2
  shift 2
  code=0
  timeout 60 "$PROGRAM" clue "$@" > out 2> err || code=$?
  if [ "$code" != "$expected_code" ] || [ -s out ] || ! grep -q "$message" err; then
    echo "clue $1: expected exit code $expected_code and '$message', but got $code: $(cat err)"
    exit 1
  fi
}

first_solution() { "$PROGRAM" set "$@" --effort 0 | sed -n 's/^Solution: //p'; }

draw 1000 1000 '.........~' > lake
expect_clue 2 "G1 isn't needed" lake --effort 1 $(first_solution lake --plant E5)
