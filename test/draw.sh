# Prints a drawing with the given number of rows and columns, from a mix of symbols. A fourth
# argument chooses another drawing of that kind.
draw() {
  awk -v rows="$1" -v columns="$2" -v mix="$3" -v state="${4:-1}" 'BEGIN {
    for (row = 0; row < rows; row++) {
      for (column = 0; column < columns; column++) {
        state = state * 16807 % 2147483647
        printf "%s", substr(mix, 1 + state % length(mix), 1)
      }
      print ""
    }
  }'
}
