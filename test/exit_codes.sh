#!/bin/sh
# Checks the exit codes and the streams of a real process.
set -eu

puzzle="$(dirname "$0")/../examples/mill.txt"

# A rejected puzzle gets a message, and no report.
code=0
echo 'checksum latitude = 1' | cat "$puzzle" - | "$PROGRAM" - > report 2> errors || code=$?
test "$code" = 1
test ! -s report
grep -q 'the puzzle is rejected' errors

# A report that can't be written mustn't look like a success.
if [ -c /dev/full ]; then
  code=0
  "$PROGRAM" "$puzzle" --skip 1 > /dev/full 2> errors || code=$?
  test "$code" = 3
  grep -q 'the report is incomplete' errors
fi
