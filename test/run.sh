#!/bin/sh
# Tests the output and exit codes of the built program, $PROGRAM. It runs in an empty folder.
set -eu
. "$(dirname "$0")/helpers.sh"

printf 'tag,sex,sire,dam\n1,ram,,\n2,ram,,\n3,ewe,1,\n' > flock.csv
"$PROGRAM" suggest flock.csv --limit 6.25% > out
grep -q 'Ewe 3: 1 of 2 rams suitable' out
grep -q 'Ram 2: 0' out

# A pipe can only be read once, and still gets the warning.
cat flock.csv | "$PROGRAM" suggest /dev/stdin --limit 6.25% 2> err | cmp - out
grep -q 'no column named mate' err

echo '4,ram,4,' >> flock.csv
expect_rejection '4 is recorded as its own ancestor' "$PROGRAM" suggest flock.csv --limit 6.25%

# Runs with standard error on a full disk. That mustn't change the output.
exits_with() {
  wanted=$1
  shift
  "$PROGRAM" "$@" > whole 2> err || true
  code=0
  "$PROGRAM" "$@" > out 2> /dev/full || code=$?
  test "$code" = "$wanted"
  cmp out whole
}

printf 'tag,sex,sire,dam,mate\n1,ram,50,,yes\n3,ewe,,,yes\n' > mates.csv
exits_with 2 plan mates.csv --limit 0 --capacity 1 --csv

# A lost warning turns a 0 into a 2, and leaves any other code alone.
printf 'tag,sex,sire,dam\n1,ram,,\n3,ewe,,\n' > no_mate.csv
printf 'tag,sex,sire,dam,mate,chosen\n1,ram,,,yes,\n3,ewe,,,yes,1\n' > misnamed.csv
printf 'tag,sex,sire,dam,chosen_ram\n1,ram,,,\n3,ewe,1,,1\n' > clash.csv
exits_with 2 suggest no_mate.csv --limit 0
exits_with 2 plan no_mate.csv --limit 0 --capacity 1
exits_with 2 plan misnamed.csv --limit 0 --capacity 1
exits_with 1 plan clash.csv --limit 0 --capacity 1
exits_with 0 suggest misnamed.csv --limit 0
exits_with 0 plan mates.csv --limit 0 --capacity 1
exits_with 0 explain no_mate.csv 1 3
