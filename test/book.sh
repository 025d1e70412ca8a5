#!/bin/sh
# Runs the built program on a flock book of a million rows, with 7.5 million pairs. The checksums
# are of what the program printed before it was tuned.
set -eu
. "$(dirname "$0")/helpers.sh"

awk -f "$(dirname "$0")/book.awk" > book.csv
test "$(cksum < book.csv)" = "2898705505 32389786"

# The order of the rows makes no difference.
{ head -n 1 book.csv; tail -n +2 book.csv | LC_ALL=C sort -t , -k 3; } > by_sire.csv
for book in book.csv by_sire.csv; do
  test "$("$PROGRAM" suggest $book --limit 1/32 | cksum)" = "290918698 876297502"
  test "$("$PROGRAM" suggest $book --limit 1/32 --top 5 | cksum)" = "920521748 15380776"
  test "$("$PROGRAM" explain $book 5014/26 7440/26 | cksum)" = "3960926437 1009"
done

# Nor does a wether or an unsexed twin for every animal.
awk -F , '{ print } NR > 1 { print "W" NR "," (NR % 2 ? "wether" : "") "," $3 "," $4 "," }' \
  book.csv > twins.csv
test "$("$PROGRAM" suggest twins.csv --limit 1/32 --top 5 | cksum)" = "920521748 15380776"

# A loop is found from the first row to the last, though no mate descends from it.
{
  head -n 1 book.csv
  echo 'FIRST,ram,,THE LAST EWE,no'
  tail -n +2 book.csv
  echo 'THE LAST EWE,ewe,FIRST,,no'
} > looped.csv
expect_rejection 'FIRST is recorded as its own ancestor' "$PROGRAM" suggest looped.csv --limit 1/32

# Stray quotes are found in neighboring rows, and at the two ends of the book.
for lines in '500000 500001' "2 $(wc -l < book.csv)"; do
  set -- $lines
  awk -v first="$1" -v second="$2" '{ print $0 "," (NR == first || NR == second ? "\"" : "") }' \
    book.csv > stray_quotes.csv
  expect_rejection "line $1: .* stray quote" "$PROGRAM" suggest stray_quotes.csv --limit 1/32
done
