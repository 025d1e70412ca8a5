#!/bin/sh
# Runs the built program on half a million pairs, and on a very deep pedigree.
set -eu
. "$(dirname "$0")/helpers.sh"

header=tag,sex,sire,dam,mate

# Nine generations with $1 rams and $2 ewes in each, and then 100 rams and 5,000 ewes to be mated.
make_rows() {
  awk -v sires="$1" -v dams="$2" '
    function row(prefix, number, sex) {
      sire = generation ? "R" (generation - 1) "-" int(rand() * sires) : ""
      dam = generation ? "E" (generation - 1) "-" int(rand() * dams) : ""
      print prefix generation "-" number "," sex "," sire "," dam "," (is_last ? "yes" : "no")
    }
    BEGIN {
      srand(1)
      for (generation = 0; generation <= 9; generation++) {
        is_last = generation == 9
        for (n = 0; n < (is_last ? 100 : sires); n++) row("R", n, "ram")
        for (n = 0; n < (is_last ? 5000 : dams); n++) row("E", n, "ewe")
      }
    }'
}

# Each run takes under a second, so this leaves room for a slow machine.
flock() { timeout 30 "$PROGRAM" "$@"; }

# Checks a flock with $1 sires and $2 dams in each generation, at a limit of 1/$3.
check_flock() {
  make_rows "$1" "$2" > rows
  { echo $header; cat rows; } > flock.csv
  { echo $header; sort -r rows; } > reordered.csv

  flock suggest flock.csv --limit 100% > all
  test "$(grep -c '^Ewe ' all)" = 5000
  test "$(grep -c '^  Ram ' all)" = 500000
  flock suggest reordered.csv --limit 100% | cmp - all

  # The limit keeps just those lines of the full report whose fraction is within it.
  awk -v limit="$3" '/^  Ram / {
    split($3, fraction, "/")
    if ($3 == "0," || fraction[1] * limit <= fraction[2] + 0) print
  }' all > within
  test -s within
  test "$(wc -l < within)" -lt 500000
  flock suggest flock.csv --limit "1/$3" | grep '^  Ram ' | cmp - within
}

check_flock 100 5000 128
check_flock 4 20 4

# A sire line of 200,000 generations is accepted, until its two ends are joined.
awk 'BEGIN {
  print "tag,sex,sire,dam,mate\nE,ewe,R1,,yes"
  for (n = 1; n < 200000; n++) print "R" n ",ram,R" (n + 1) ",,no"
}' > deep.csv
flock explain deep.csv R6 E > out
grep -q '^Ram R6 with ewe E: 1/128 ' out

echo R200000,ram,R1,,no >> deep.csv
expect_rejection 'R1 is recorded as its own ancestor' flock suggest deep.csv --limit 0
