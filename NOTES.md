# Notes

## Open questions about the spec
None.

## Rules that must always hold
1. No ram is suggested for a ewe if their lamb's score is above my limit.
2. No ram within my limit is left out, unless I asked for only the best few.
3. A score is the exact fraction for the six recorded generations. Nothing is rounded, missed or
   counted twice.
4. Shuffling my records changes nothing in a report.
5. If a parent is missing within those generations, I'm told.
6. Records that make an animal its own ancestor are rejected, however long the loop.
7. A row that runs over several lines is rejected if two of them each have a whole row's commas,
   however large the book. For that test, a lone CR inside quotes ends a line too.
8. `suggest` and `plan` name every parent with no row within six generations of an animal that's up
   for mating.
9. Adding a sound row for a wether or an unsexed lamb changes nothing in a report.
10. A plan never has a pair above my limit, a ewe twice, or a ram over his capacity. Every ewe
    that's up for mating is placed or shown as unplaced.
11. No other such plan that keeps my choices is better. The better of two places more ewes, or else
    has the lower exact total of scores, or else the lower sum of the squares of its mobs' sizes.
    The ewes that I chose rams for count in all three.
12. Shuffling my records changes nothing in a plan, and its missing parents are flagged, in either
    form.
13. A ewe that I chose a ram for is never given a different one. Any plan has her in his mob.
14. A cell of ditto marks is never taken for an animal.
15. `plan` never silently ignores a column whose heading contains `chosen` or `capacity`.
16. Swapping one of README.md's dashes for another in a tag changes no report or plan.

## Other rules that a user would notice
- The six generations are counted behind the ram and the ewe, whose parents are generation 1.
- A pair with missing parents is offered, with its flag. A missing parent counts as unrelated. A
  plan flags it too, and doesn't hold it against the animal.
- A line counts if it has at most six steps. A shared ancestor's own inbreeding counts too, over
  what's left of the six generations behind its nearest place in either pedigree.
- The limit has no default, and a pair that's exactly at it is suitable. A bare number other than 0
  is refused, since 0.5 could mean 50% or 0.5%. A percentage may have up to 16 decimal places.
- Rams are listed by lowest score, then by most complete generations of records, then by tag. Ewes
  are listed by tag. Shorter tags come first, so 9 is before 10. A letter with a macron or an accent
  counts as longer than a plain one.
- A ram above the limit is counted but not named. `explain` scores any ram and ewe, whatever their
  `mate` cells say, and exits with 1 if it can't find them.
- A reason names the three ancestors that add most, and a flag names the nearest missing parent.
  Both count the rest.
- A percentage is only for reading, and has a `~` if it's rounded.
- Case and surrounding spaces are ignored, and tags are printed in capitals. Other columns and empty
  rows are ignored. The file has to be UTF-8.
- Invisible characters are ignored, a no-break or thin space is a space, and an accent is the same
  whether or not it's a separate character. That goes for headings too. A tag with a control
  character or a mark that changes the direction of text is refused.
- `-`, `?`, `NA`, `N/A`, `#N/A`, `none`, `null`, `unknown` and any cell that's all zeros mean a
  missing parent, and can't be tags.
- A sex may also be `m`, `f`, `male` or `female`, and `mate` may be `y` or `n`.
- A parent with no row still relates its lambs. It isn't up for mating, and its parents are missing.
- Tags that can be told apart, such as 007 and 7, are different animals, and the book is accepted.
  After its first line, `suggest` lists the parents of rule 8, once each and in tag order, whatever
  the limit and `--top`. If there are none, it adds nothing.
- An animal whose sex is `wether` or blank is never up for mating, and `explain` exits with 1 if
  asked about it. If its `mate` cell says yes, or any row names it as a parent, the book is rejected
  with its tag. Its row is otherwise checked like any other.
- With no `mate` column, every ram and ewe that has a row is up for mating. If the book is accepted,
  `suggest` and `plan` warn of that on standard error, before anything else.
- The whole file is rejected for a tag with two rows, a sire that's a ewe, a dam that's a ram, a
  cell that can't be read, a row with too many or too few cells, or two of a column that's used.
  Only the first fault that's found is reported.
- Rule 7 is the only test for stray quotes. README.md gives its limits.
- A stray quote can widen the header. So if no row follows a header that runs over several lines,
  three commas count as a whole row's.
- Line numbers count only the lines that end in LF or CR LF. A lone CR outside quotes is refused.
- Only `plan` uses the `capacity` column, so only it rejects two of them, and it looks at that
  column once the rest of the book is accepted. A capacity may have leading zeros, but no sign,
  comma or point. `-` and the other marks for a missing parent aren't blanks there.
- A choice that names anything but a ram that's up for mating, as a ditto mark does, is rejected
  with the ewe's line.
- A choice that's above the limit or over a capacity is refused: there's no plan, and the exit code
  is 1.
- Choices are compared with the limit and the capacities once the book is accepted, so after any
  warning. Only the first ewe in tag order whose choice clashes with them is named, with her line.
- A plan has its rams and its ewes in tag order. Which of several equally good plans it is depends
  only on the animals' tags, scores, capacities and chosen rams.
- An unplaced ewe has "no suitable ram" if none that's up for mating is within the limit. Otherwise
  "every suitable ram is full", and one with a capacity of 0 counts as full.
- A plan's average is over the ewes that it places, exact and in lowest terms. If it places none,
  there's no average or highest score.
- A run that can't write a warning or a summary still prints its report or plan in full. It then
  exits with 2 and no message, unless it has failed in another way, which keeps its own code.
- With `--csv`, lines end in LF, and a tag is written as in the report, with quotes only if it has a
  comma or a quote. The first line, the summary and the parents with no row go to standard error.
