# Reviews

## 2027-01-08, at 921914b

Three bugs, each in an uncommon case. No score, list or plan was wrong for a book that was read
correctly.

### What I tried
- About 21,000 generated flocks of up to 60 animals, against a separate model with exact fractions
  and its own cheapest flow. They had close breeding, limits exactly at a score, capacities, choices
  and odd tags. Every `suggest` report, `explain` total and plan agreed, in both forms.
- 500 books of 45,000 rows, with ditto marks, notes, long lines, empty rows or a repeated row near
  where the reader cuts the file, and 6,000 small damaged books. None caused a panic, and a file and
  a pipe always gave the same report and exit code.
- The million-row book sorted, through a link and a pipe, and replaced or overwritten as a run
  began. Also loops, a repeated header, a file cut short, a plan piped back in, odd limits and a
  full disk.
- Plans for 25,000 ewes. With 300 rams they took up to 1 s, or 3 s if closely bred. Closely bred,
  1,000 rams took 12 s, and 3,000 took 47 s.

### Bugs, worst first

**1. Two ditto marks beside a note with a line break lose a ewe, and put another with her sire.**

    tag,notes,paddock,sex,sire,dam,mate
    1,,Top,ram,,,yes
    2,"lame
    in May",",ewe,1,,yes
    3,,",ewe,,,yes

- Run `suggest book.csv --limit 0`, or `plan book.csv --limit 0 --capacity 5`.
- Right: reject the book at line 3, with exit 1. Every row has all seven cells, a note may have line
  breaks, and rule 7 in NOTES.md says that a stray quote never loses a row of such a book unnoticed.
  With `Top` for each ditto mark, there are 2 ewes, and ewe 2 has no suitable ram.
- The program exits with 0 and reports `1 ewe and 1 ram`. Ewe 3 is gone. Ewe 2 gets ram 1, her sire,
  with `0, no shared ancestor found`, and her sire is flagged as missing.
- This does follow the owner's test of two lines with a whole row's commas. But that test was
  settled on the footing that whole rows are safe, so the owner may have to choose between it and
  rule 7.

**2. The same happens if a lone CR ends the line between two ditto marks,** as in a book with mixed
line endings.

    printf 'tag,notes,sex,sire,dam,mate\n1,bought,ram,,,yes\n' > book.csv
    printf '2,",ewe,1,,yes\r3,",ewe,,,yes\n' >> book.csv

- Right: reject the book, by rule 7. It's rejected with an LF for the CR, and with no ditto marks.
- With the same commands, the program exits with 0, loses ewe 3, and gives ewe 2 her sire, scored 0.

**3. `plan --csv` exits with 0 when its summary can't be written.** This is minor.

    flock plan example.csv --limit 1/16 --capacity 1 --csv 2> /dev/full

- Right: exit 2, which README.md gives for output that can't be written. Its own example saves
  standard error to a file, and only that has the parents with no row, which rule 8 promises.
- The program prints the rows and exits with 0. The summary and the four parents are lost.

### Gaps for the owner to decide
- **A column headed `Chosen Ram` is ignored, with no warning.** With unrelated rams 1 and 2, a ewe
  whose cell there says 2 is given ram 1. Other columns are meant to be ignored, but the only sign
  is a missing `(chosen)`, and `--csv` has none. Should a near miss get a warning?
- **With no `mate` column, `plan` runs out of memory on the million-row book,** as README.md says.
  It warns, and then stops after 5 s with a stack trace and exit 102. Such a book of 32,000 rows
  takes 32 s. Should it refuse with a plain message?
- **One choice above the limit stops the whole plan.** That's the open question in NOTES.md.
- **`--csv` prints a tag such as `=1+1` as it is.** README.md warns that a spreadsheet may take that
  for a formula, or 7/20 for a date, which is the form of the station's own tags.
- **A file cut short inside its last cell is accepted.** If that turns sire 12 into 1, and ram 1 has
  a row, the ewe is given ram 12, scored 0. Should a last line with no ending get a warning?
- These were settled before, and still do what README.md says. A ditto mark in a row that's a cell
  short can lose the next row. A ewe whose sire is typed 007 is given ram 7, with 007 listed as
  having no row. A plan prefers a ram with no records to one who's known to be slightly related.
