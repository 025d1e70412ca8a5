#!/bin/sh
# Tests the output and exit codes of the built program, $PROGRAM. It runs in an empty folder.
set -eu

printf 'tag,sex,sire,dam\n1,ram,,\n2,ram,,\n3,ewe,1,\n' > flock.csv
"$PROGRAM" suggest flock.csv --limit 6.25% > out
grep -q 'Ewe 3: 1 of 2 rams suitable' out
grep -q 'Ram 2: 0' out

# A pipe can only be read once, and still gets the warning.
cat flock.csv | "$PROGRAM" suggest /dev/stdin --limit 6.25% 2> err | cmp - out
grep -q 'no column named mate' err

echo '4,ram,4,' >> flock.csv
code=0
"$PROGRAM" suggest flock.csv --limit 6.25% > out 2> err || code=$?
test "$code" = 1
test ! -s out
grep -q '4 is recorded as its own ancestor' err

# Runs with standard error on a full disk. That mustn't change the output.
exits_with() {
  wanted=$1
  shift
  "$PROGRAM" "$@" > whole 2> err || true
  code=0
  "$PROGRAM" "$@" > out 2> /dev/full || code=$?
  test "$code" = "$wanted"
  cmp out whole
}

printf 'tag,sex,sire,dam,mate\n1,ram,50,,yes\n3,ewe,,,yes\n' > mates.csv
exits_with 2 plan mates.csv --limit 0 --capacity 1 --csv
