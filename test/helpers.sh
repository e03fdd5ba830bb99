# What the scripts share. Each runs in an empty folder, with the built program in $PROGRAM.

# Prints a drawing with the given number of rows and columns, from a mix of symbols. A fourth
# argument chooses another drawing of that kind.
draw() {
  awk -v rows="$1" -v columns="$2" -v mix="$3" -v state="${4:-1}" 'BEGIN {
    for (row = 0; row < rows; row++) {
      for (column = 0; column < columns; column++) {
        state = state * 16807 % 2147483647
        printf "%s", substr(mix, 1 + state % length(mix), 1)
      }
      print ""
    }
  }'
}

# Prints the seeds on the Solution line of a file, or of standard input.
solution_in() { sed -n 's/^Solution: //p' "$@"; }

fail() {
  echo "$1" >&2
  exit 1
}

# Takes an exit code and the program's arguments. It runs the program, saves what that prints in the
# files out and err, and checks the code.
expect_exit() {
  expected_code=$1
  shift
  code=0
  "$PROGRAM" "$@" > out 2> err || code=$?
  [ "$code" = "$expected_code" ] ||
    fail "pond $1: expected exit code $expected_code, but got $code: $(cat err)"
}

# Does that on one core, and then on each of a list of other numbers, which all have to print the
# same.
expect_on_cores() {
  core_counts=$1
  shift
  (export STET_CORES=1; expect_exit "$@")
  cp out one_core.out
  cp err one_core.err
  for cores in $core_counts; do
    (export STET_CORES="$cores"; expect_exit "$@")
    cmp out one_core.out
    cmp err one_core.err
  done
}

# Checks that a line of a file matches a pattern.
expect_text() {
  grep -q -- "$2" "$1" || fail "expected '$2' in $1, but got: $(head -n 20 "$1" | cut -c -200)"
}

# Checks that the first line of out matches a pattern from end to end.
expect_heading() {
  head -n 1 out | grep -qx -- "$1" || fail "expected '$1', but got: $(head -n 1 out)"
}

# The same for its last line.
expect_ending() {
  tail -n 1 out | grep -qx -- "$1" || fail "expected '$1', but got: $(tail -n 1 out)"
}

# Checks that the solution in out has this seed.
expect_seed() {
  solution_in out | grep -qw "$1" || fail "expected $1 in the solution"
}
