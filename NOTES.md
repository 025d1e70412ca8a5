# Notes

## Open questions about the spec
- **Where do the six generations start?** Here they're counted back from the ram and the ewe, whose
  parents are generation 1. Some breed societies count from the lamb, which sees one generation
  fewer. This reading never gives the lower score of the two, so it's the safer one.
- **May a pair with missing parents be suggested?** Here it may, with a flag, since every pedigree
  runs out somewhere. A missing parent counts as unrelated, so the true figure can be higher. A ewe
  with no recorded sire can even be offered her own father.
- **Are tags that are nearly the same one animal?** Here they aren't, if the difference can be seen:
  007 and 7, O and 0, a dash and a hyphen, or one space and two. That makes a parent with no row,
  and hides the relationship, so a ewe can be offered her own sire with a score of 0. Her
  flag doesn't name that parent if another is missing nearer. The alternative is to warn of every
  parent with no row, or to refuse the book.
- **Should a book with no `mate` column be refused?** Here every row is then up for mating, even if
  the column is there under another heading, such as `mating`. Nothing warns of that.
- **May a book have wethers, or lambs with no sex recorded?** Here one such row gets it rejected. The
  alternative is to accept any that isn't a parent or up for mating.
- **Should one line with a whole row's commas be enough to suspect a stray quote?** Here it takes
  two, so that notes can have line breaks. A ditto mark on a line that's short of commas, as in `2,"`
  above `3,",ewe,,,yes`, looks just like such a note, and still joins the two rows unnoticed.

## Rules that must always hold
1. No ram is suggested for a ewe if their lamb's score is above my limit.
2. No ram within my limit is left out, unless I asked for only the best few.
3. A score is the exact fraction for the six recorded generations. Nothing is rounded, missed or
   counted twice.
4. Shuffling my records changes nothing in a report.
5. If a parent is missing within those generations, I'm told.
6. Records that make an animal its own ancestor are rejected, however long the loop.
7. A stray quote never makes a complete row vanish unnoticed, however large the book and wherever
   the quote falls. README.md gives the rule that finds one, and its limit.

## Other rules that a user would notice
- A line counts if it has at most six steps. A shared ancestor's own inbreeding counts too, over
  what's left of the six generations behind its nearest place in either pedigree.
- The limit has no default, and a pair that's exactly at it is suitable. A bare number other than 0
  is refused, since 0.5 could mean 50% or 0.5%. A percentage may have up to 16 decimal places.
- Rams are listed by lowest score, then by most complete generations of records, then by tag. Ewes
  are listed by tag. Shorter tags come first, so 9 is before 10.
- A ram above the limit is counted but not named. `explain` scores any ram and ewe, whatever their
  `mate` cells say, and exits with 1 if it can't find them.
- A reason names the three ancestors that add most, and a flag names the nearest missing parent.
  Both count the rest.
- A percentage is only for reading, and has a `~` if it's rounded.
- Case and surrounding spaces are ignored, and tags are printed in capitals. Leading zeros matter,
  so 007 isn't 7. Other columns and empty rows are ignored. The file has to be UTF-8.
- Invisible characters are ignored, a no-break or thin space is a space, and an accent is the same
  whether or not it's a separate character. That goes for headings too. A tag with a control
  character or a mark that changes the direction of text is refused.
- `-`, `?`, `NA`, `N/A`, `#N/A`, `none`, `null`, `unknown` and any cell that's all zeros mean a
  missing parent, and can't be tags.
- A sex may also be `m`, `f`, `male` or `female`, and `mate` may be `y` or `n`.
- A parent with no row still relates its lambs. It isn't up for mating, and its parents are missing.
- The whole file is rejected for a tag with two rows, a sire that's a ewe, a dam that's a ram, a cell
  that can't be read, a row with too many or too few cells, or two of a column that's used. Only
  the first fault that's found is reported.
- A stray quote can widen the header. So if no row follows a header that runs over several lines,
  three commas count as a whole row's.
