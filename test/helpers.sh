# What the large scripts share. It has no #! line, so it isn't run as a test.

# Writes a model with $1 cells along each side. $2 is an awk expression for the cell at x, y, z.
draw() {
  awk -v n="$1" "BEGIN {
    for (z = 0; z < n; z++) {
      for (y = 0; y < n; y++) { row = \"\"; for (x = 0; x < n; x++) row = row ($2); print row }
      print \"\"
    }
  }" > model
}

# Checks that the report has this line, with each run of spaces counted as one.
expect_line() {
  tr -s ' ' < report | grep -qxF -- "$1" || { echo "expected '$1' in:"; head -20 report; exit 1; }
}
