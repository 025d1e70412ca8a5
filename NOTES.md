# Notes

## Rules that must always hold
1. No pair whose lamb's score is above my limit is suggested, or put in a plan.
2. No ram within my limit is left out of a ewe's list, unless I asked for only the best few.
3. A score is the exact fraction for the six recorded generations. Nothing is rounded, missed or
   counted twice.
4. If a parent is missing within those generations, I'm told, in a report and in either form of a
   plan. They also name every parent with no row within six generations of an animal that's up for
   mating.
5. A plan never has a ewe twice, or a ram over his capacity. Every ewe that's up for mating is
   placed or shown as unplaced, and one that I chose a ram for is always in his mob.
6. No other plan that keeps rules 1 and 5 is better. The better of two places more ewes, or else has
   the lower exact total of scores, or else the lower sum of the squares of its mobs' sizes. The
   ewes that I chose rams for count in all three.
7. Shuffling my records, or swapping one of README.md's dashes for another in a tag, changes nothing
   in a report or a plan.
8. Adding a sound row for a wether or an unsexed lamb changes nothing in a report.
9. Records that make an animal its own ancestor are rejected, however long the loop.
10. A row that runs over several lines is rejected if two of them each have a whole row's commas,
    however large the book. For that test, a lone CR inside quotes ends a line too.
11. A cell of ditto marks is never taken for an animal.
12. `plan` never silently ignores a column whose heading contains `chosen` or `capacity`.

## Other rules that a user would notice

### Reading the book
- The file has to be UTF-8. Empty rows are ignored, as are a cell's case and the spaces around it.
  Tags are printed in capitals.
- Invisible characters are ignored, a no-break or thin space is a space, and an accent is the same
  whether or not it's a separate character. That goes for headings too. A tag with a control
  character or a mark that changes the direction of text is refused.
- Tags that can be told apart, such as 007 and 7, are different animals, and the book is accepted.
- `-`, `?`, `NA`, `N/A`, `#N/A`, `none`, `null`, `unknown` and any cell that's all zeros mean a
  missing parent, and can't be tags.
- A sex may also be `m`, `f`, `male` or `female`, and `mate` may be `y` or `n`.
- A capacity may have leading zeros, but no sign, comma or point. `-` and the other marks for a
  missing parent aren't blanks there.
- A parent with no row still relates its lambs. It isn't up for mating, and its parents are missing.

### Faults and warnings
- The whole file is rejected for a tag with two rows, a sire that isn't a ram, a dam that isn't a
  ewe, a cell that can't be read, a row with too many or too few cells, or two of a column that the
  command uses. Only the first fault that's found is reported.
- The row of a wether or an unsexed lamb is checked like any other. If its `mate` cell says yes, or
  any row names it as a parent, the book is rejected with its tag.
- A stray quote can widen the header. So if no row follows a header that runs over several lines,
  three commas count as a whole row's.
- Line numbers count only the lines that end in LF or CR LF. A lone CR outside quotes is refused.
- `plan` looks for faults in the header, then in each row, then in which rams are chosen, then
  between rows, as with a loop, and last in the `capacity` column. A bad choice is reported with the
  ewe's line.
- Warnings are only given once the book is accepted, and come before anything else.
- Choices are compared with the limit and the capacities after any warning, in the ewes' tag order.

### Scores and limits
- A line counts if it has at most six steps. A shared ancestor's own inbreeding counts too, over
  what's left of the six generations behind its nearest place in either pedigree.
- The limit has no default, and a pair that's exactly at it is suitable. A bare number other than 0
  is refused, since 0.5 could mean 50% or 0.5%. So is a percentage with over 16 decimal places.
- A printed percentage is only for reading, and has a `~` if it's rounded.

### What's printed
- A ewe's rams are listed by lowest score, then by most complete generations of records, then by
  tag. A ram above the limit is counted but not named.
- A reason names the three ancestors that add most, and counts the rest. A flag counts the missing
  parents that it doesn't name.
- The parents with no row are listed in tag order. If there are none, there's no heading either.
- A plan has its rams in tag order. Which of several equally good plans it is depends only on the
  animals' tags, scores, capacities and chosen rams.
- An unplaced ewe has "no suitable ram" if none that's up for mating is within the limit. Otherwise
  "every suitable ram is full", and one with a capacity of 0 counts as full.
- A plan's average is over the ewes that it places, exact and in lowest terms. If it places none,
  there's no average or highest score.
- With `--csv`, lines end in LF, and a tag is written as in the report, with quotes only if it has a
  comma or a quote.
- `explain` scores any ram and ewe, whatever their `mate` cells say. It exits with 1 if it can't
  find them, or is asked about a wether or an unsexed lamb.
- A run that can't write a warning or a summary gives no message about that.
