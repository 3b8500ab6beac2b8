#!/bin/sh
# Runs the built program, $PROGRAM, on the example, as README.md does.
set -eu
here=$(dirname "$0")

"$PROGRAM" "$here/../example" --start 2027-03-15 --seasons 2 > plan.txt
diff "$here/example.txt" plan.txt

code=0
"$PROGRAM" missing --start 2027-03-15 2> error.txt || code=$?
test "$code" = 2
grep -q 'no such file or folder' error.txt

# A plan that couldn't be written mustn't look like a success. Not every system has /dev/full.
if [ -w /dev/full ]; then
  code=0
  "$PROGRAM" "$here/../example" --start 2027-03-15 > /dev/full 2> error.txt || code=$?
  test "$code" = 3
  grep -q 'the output is incomplete' error.txt
fi
