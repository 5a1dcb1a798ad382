# What the scripts share. Each runs the built program, $PROGRAM, in an empty folder.

# The file `report` has to have a line that matches the pattern $1.
expect_line() {
  grep -qE -- "$1" report || { echo "expected '$1' in:"; head -n 80 report; exit 1; }
}

# The report on the puzzle in the file $1 has to come within 10 seconds, and match standard input.
expect_report() {
  timeout 10 "$PROGRAM" "$1" > report || { echo "no report on $1"; exit 1; }
  diff - report
}
