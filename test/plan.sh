#!/bin/sh
# Plans the book of a million rows, with 300 rams and 25,000 ewes.
set -eu

awk -f "$(dirname "$0")/book.awk" > book.csv

# A plan should take under 10 s, so this leaves room for a slow machine.
plan() { timeout 30 "$PROGRAM" plan "$@"; }

# Prints how many mobs there are of each size, as in "200x83 100x84 ".
mob_sizes() {
  awk '/^Ram / { print $3 }' "$1" | sort -n | uniq -c | awk '{ printf "%sx%s ", $1, $2 }'
}

# There are enough unrelated pairs that no plan could do better than these.
check_plan() {
  plan book.csv --limit 1/32 --capacity "$1" > report
  test "$(sed -n 2p report)" = "Placed $2 of 25,000 ewes: average score 0, highest 0"
  test "$(mob_sizes report)" = "$3"
  test "$(grep -c '^  Ewe ' report)" = 25000
  test "$(awk '/^  Ewe / { print $2 }' report | sort -u | wc -l)" -eq 25000
}

check_plan 1000000 25,000 '200x83 100x84 '
check_plan 84 25,000 '200x83 100x84 '
check_plan 50 15,000 '300x50 '
test "$(grep -c 'every suitable ram is full' report)" = 10000

# The order of the rows makes no difference, and nor does a pipe.
{ head -n 1 book.csv; tail -n +2 book.csv | LC_ALL=C sort -t , -k 3; } |
  plan /dev/stdin --limit 1/32 --capacity 50 | cmp - report

# Nor does a column with no choices in it.
awk '{ print $0 "," (NR == 1 ? "chosen_ram" : "") }' book.csv |
  plan /dev/stdin --limit 1/32 --capacity 50 | cmp - report

# The CSV has the same pairs.
plan book.csv --limit 1/32 --capacity 50 --csv > plan.csv 2> err
test "$(head -n 2 err)" = "$(head -n 2 report)"
awk '/^Ram / { ram = $2 } /^Not placed/ { ram = "" } /^  Ewe / { print $2 "," ram }' report |
  tr -d : | sort > pairs
tail -n +2 plan.csv | cut -d , -f 1,2 | sort | cmp - pairs

# It's hardest when one ram has nearly all of the room, since each ewe then tries every other.
awk -F , '{ print $0 "," (NR == 1 ? "capacity" : $1 == "5014/26" ? 1000000 : "") }' \
  book.csv > lopsided.csv
plan lopsided.csv --limit 100% --capacity 5 > report
test "$(mob_sizes report)" = '299x5 1x23,505 '

# A ram that's chosen for 500 ewes gets just those, and the rest are shared out evenly.
awk -F , '{
  is_chosen = $2 == "ewe" && $5 == "yes" && ++ewes % 50 == 0
  if (is_chosen) print $1, "5014/26:" > "wanted"
  print $0 "," (NR == 1 ? "chosen_ram" : is_chosen ? "5014/26" : "")
}' book.csv > chosen.csv
plan chosen.csv --limit 100% --capacity 1000 > report
test "$(mob_sizes report)" = '18x81 281x82 1x500 '
awk '/^Ram / { ram = $2 } $3 == "(chosen):" { print $2, ram }' report | sort > pairs
sort wanted | cmp - pairs
