# Reviews

## 2027-01-08, at 921914b

Three bugs, each in an uncommon case. No score, list or plan was wrong for a book that was read
correctly.

### What I tried
- About 21,000 generated flocks of up to 60 animals, against a separate model with exact fractions
  and its own cheapest flow. They had close breeding, limits exactly at a score, capacities, choices
  and odd tags. Every `suggest` report, `explain` total and plan agreed, in both forms.
- 500 books of 45,000 rows, with ditto marks, notes, long lines, empty rows or a repeated row near
  where the reader cuts the file, and 6,000 small damaged books. None caused a panic, and a file and
  a pipe always gave the same report and exit code.
- The million-row book sorted, through a link and a pipe, and replaced or overwritten as a run
  began. Also loops, a repeated header, a file cut short, a plan piped back in, odd limits and a
  full disk.
- Plans for 25,000 ewes. With 300 rams they took up to 1 s, or 3 s if closely bred. Closely bred,
  1,000 rams took 12 s, and 3,000 took 47 s.

### Bugs, worst first

**1. Two ditto marks beside a note with a line break lose a ewe, and put another with her sire.**

    tag,notes,paddock,sex,sire,dam,mate
    1,,Top,ram,,,yes
    2,"lame
    in May",",ewe,1,,yes
    3,,",ewe,,,yes

- Run `suggest book.csv --limit 0`, or `plan book.csv --limit 0 --capacity 5`.
- Right: reject the book at line 3, with exit 1. Every row has all seven cells, a note may have line
  breaks, and rule 7 in NOTES.md says that a stray quote never loses a row of such a book unnoticed.
  With `Top` for each ditto mark, there are 2 ewes, and ewe 2 has no suitable ram.
- The program exits with 0 and reports `1 ewe and 1 ram`. Ewe 3 is gone. Ewe 2 gets ram 1, her sire,
  with `0, no shared ancestor found`, and her sire is flagged as missing.
- This does follow the owner's test of two lines with a whole row's commas. But that test was
  settled on the footing that whole rows are safe, so the owner may have to choose between it and
  rule 7.

**2. The same happens if a lone CR ends the line between two ditto marks,** as in a book with mixed
line endings.

    printf 'tag,notes,sex,sire,dam,mate\n1,bought,ram,,,yes\n' > book.csv
    printf '2,",ewe,1,,yes\r3,",ewe,,,yes\n' >> book.csv

- Right: reject the book, by rule 7. It's rejected with an LF for the CR, and with no ditto marks.
- With the same commands, the program exits with 0, loses ewe 3, and gives ewe 2 her sire, scored 0.

**3. `plan --csv` exits with 0 when its summary can't be written.** This is minor.

    flock plan example.csv --limit 1/16 --capacity 1 --csv 2> /dev/full

- Right: exit 2, which README.md gives for output that can't be written. Its own example saves
  standard error to a file, and only that has the parents with no row, which rule 8 promises.
- The program prints the rows and exits with 0. The summary and the four parents are lost.

### Gaps for the owner to decide
- **A column headed `Chosen Ram` is ignored, with no warning.** With unrelated rams 1 and 2, a ewe
  whose cell there says 2 is given ram 1. Other columns are meant to be ignored, but the only sign
  is a missing `(chosen)`, and `--csv` has none. Should a near miss get a warning?
- **With no `mate` column, `plan` runs out of memory on the million-row book,** as README.md says.
  It warns, and then stops after 5 s with a stack trace and exit 102. Such a book of 32,000 rows
  takes 32 s. Should it refuse with a plain message?
- **One choice above the limit stops the whole plan.** That's the open question in NOTES.md.
- **`--csv` prints a tag such as `=1+1` as it is.** README.md warns that a spreadsheet may take that
  for a formula, or 7/20 for a date, which is the form of the station's own tags.
- **A file cut short inside its last cell is accepted.** If that turns sire 12 into 1, and ram 1 has
  a row, the ewe is given ram 12, scored 0. Should a last line with no ending get a warning?
- These were settled before, and still do what README.md says. A ditto mark in a row that's a cell
  short can lose the next row. A ewe whose sire is typed 007 is given ram 7, with 007 listed as
  having no row. A plan prefers a ram with no records to one who's known to be slightly related.

## 2027-01-08, at 4b2a4e8

Two more bugs, both minor. No score was wrong, and every plan was a best one, for a book that was
read correctly. The code hasn't changed since the review above, and its three bugs are still there.

### What I tried
- About 2,400 larger flocks against a separate model, with up to 74 rams and 1,300 ewes, tags of up
  to 300 characters, and scores as fine as 1/2^28. Each ewe's list, each mob, their reasons and
  flags, and `explain`'s rows all agreed. No chain of moves could improve a plan.
- The program from before chosen rams (e50f377). It gave the same plan for the 741 of those flocks
  that had no choices, and for the million-row book, which took it about as long.
- 38,484 small books of whole rows, with up to four stray quotes in their ignored columns and
  headings. Only 48 lost a row, as in bug 1.
- The million-row book with six styles of tag, with notes of several lines, and widened to 2.2 GB.
  Also 16,384 columns, a loop of a million animals and a mob of a million ewes. Each run took under
  4 s. A plan for 16,540 rams took 12 s.
- Other encodings, separators and line endings, odd options, one core, input and output that stall
  for 70 s, a run that's suspended and resumed, and output that's closed or reaches a size limit.

### Bugs, worst first

**1. A stray quote in the header, with three more below it, can lose rows.** It's unlikely in a real
book: every row has to be caught between quotes, or the book is rejected.

    paddock,tag,sex,sire,dam,mate,"
    ",1,ram,,,yes,
    Top,2,ewe,,,yes,"
    ",3,ewe,,,yes,

- Run `suggest book.csv --limit 0`, or `plan book.csv --limit 0 --capacity 5`.
- Right: reject the book, with exit 1, by rule 7 in NOTES.md. Each row is on one line and has all
  seven cells, which is the case that README.md says never loses a row. With `x` for each quote,
  there are 2 ewes and 1 ram, and both ewes are placed.
- The program exits with 0 and reports `1 ewe and 0 rams`. Ram 1 and ewe 3 are gone.

**2. A tag with a macron or an accent is listed as if it were longer.** This only affects the order.

    tag,sex,sire,dam,mate
    MĀ1,ewe,,,yes
    MAI1,ewe,,,yes

- Run either command as above.
- Right: MĀ1 and then MAI1, since NOTES.md says that shorter tags come first.
- The program lists MAI1 first.

### Gaps for the owner to decide
- **A ditto mark for a sire is taken as a tag,** when it's properly quoted, as a spreadsheet saves
  it. With the rows `1,ram,,,yes`, `2,ewe,1,,yes` and `3,ewe,"""",,yes`, a plan gives ewe 3 her
  sire, scored 0. It does list `sire "` as having no row. Should that cell be refused?
- **Some tags that look the same are different animals.** A ewe whose sire is `A-1`, written with a
  no-break hyphen (U+2011), scores 0 with ram `A-1`. So does `A1` with a Cyrillic A, and `ß1` isn't
  matched with its capital `ẞ1`. Each is listed as having no row, but a breeder who checks it will
  see nothing wrong. Should the hyphens at least be one character, as the spaces are?
- **A column headed `Capacity (ewes)` is ignored with no warning,** like `Chosen Ram` above. A ram
  whose cell there says 0 is given ewes.
- **With no `mate` column, `suggest --top 5` takes minutes on the million-row book.** It warns
  first. I stopped it after 100 s, at 150,000 of 513,000 ewes. README.md only mentions `plan` here.
