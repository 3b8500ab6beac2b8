#!/bin/sh
# Runs the built program, $PROGRAM, on the example, as README.md does.
set -eu
here=$(dirname "$0")

"$PROGRAM" "$here/../example" --start 2027-03-15 --seasons 2 > plan.txt
diff "$here/example.txt" plan.txt

code=0
"$PROGRAM" missing --start 2027-03-15 2> error.txt || code=$?
test "$code" = 2
grep -q 'no such file or folder' error.txt

# Planning without a growing.csv that's there would sow over its plants.
for make in 'mkdir' 'ln -s nowhere'; do
  rm -rf bank
  mkdir bank
  cp "$here"/../example/*.csv bank
  $make bank/growing.csv
  code=0
  "$PROGRAM" bank --start 2027-03-15 > plan.txt 2> error.txt || code=$?
  test "$code" = 2
  test ! -s plan.txt
  grep -q 'growing.csv' error.txt
done

# A plan that couldn't be written mustn't look like a success. Not every system has /dev/full.
if [ -w /dev/full ]; then
  code=0
  "$PROGRAM" "$here/../example" --start 2027-03-15 > /dev/full 2> error.txt || code=$?
  test "$code" = 3
  grep -q 'the output is incomplete' error.txt
fi
