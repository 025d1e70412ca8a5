#!/bin/sh
# Runs the built program on a flock book of a million rows, with 7.5 million pairs. The checksums
# are of what the program printed before it was tuned.
set -eu

awk -f "$(dirname "$0")/book.awk" > book.csv
test "$(cksum < book.csv)" = "2898705505 32389786"

test "$("$PROGRAM" suggest book.csv --limit 1/32 | cksum)" = "290918698 876297502"
test "$("$PROGRAM" suggest book.csv --limit 1/32 --top 5 | cksum)" = "920521748 15380776"
test "$("$PROGRAM" explain book.csv 5014/26 7440/26 | cksum)" = "3960926437 1009"
