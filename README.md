# flock

`flock` is a command that helps a sheep breeder to avoid mating close relatives. It reads your flock
book, and lists the rams that suit each ewe. It can also share the ewes out among those rams, and
show its working for any one pair.

A pair's score says how inbred their lamb would be. It's Wright's coefficient of inbreeding, as an
exact fraction, over six generations behind the ram and the ewe. Unrelated animals score 0, first
cousins 1/16, and a father and his daughter 1/4.

## Listing the rams for each ewe

The flock book is a CSV file with each animal's tag, sex, sire and dam, and whether it's up for
mating. [example.csv](example.csv) is a small one, and [The records](#the-records) has the details.
Build the program in this folder:

    $ stet build -o tmp/flock

Then give `suggest` the book, and the highest score that you'll accept:

    $ tmp/flock suggest example.csv --limit 1/16
    2 ewes and 3 rams, with a limit of 1/16 over six generations

    Parents with no row (check these tags):
      sire 103
      dam 104
      dam 204
      dam 205

    Ewe 303: 2 of 3 rams suitable  [missing: sire of 205 (no row) in generation 2, and 5 more]
      Ram 302: 0, no shared ancestor found  [missing: sire of 204 (no row) in generation 2, and 5 more]
      Ram 301: 1/16 (6.25%), through 101 (1/32), 102 (1/32)  [missing: sire of 103 (no row) in generation 3, and 7 more]

    Ewe 304: 1 of 3 rams suitable  [missing: sire of 204 (no row) in generation 2, and 5 more]
      Ram 301: 1/16 (6.25%), through 101 (1/32), 102 (1/32)  [missing: sire of 103 (no row) in generation 3, and 7 more]

The limit is a fraction, or a percentage such as `6.25%`. `--top 5` lists only each ewe's best five.

Ewes are listed in tag order, as they are in a plan. Shorter tags come first, so 9 is before 10. A
letter with a macron or an accent counts as longer than a plain one, so MAI1 is before MĀ1.

**Take care with a `[missing: …]` flag.** A missing parent counts as unrelated, so the pair may be
closer than its score says. The nearer the generation, the more it can hide. Parents are
generation 1. A flag names only the nearest missing parent, and `explain` lists them all.

**Check the parents with no row.** Those tags are only named as parents. That's usual behind a
bought ram, but it may be a typing mistake, such as 007 for 7, and then that animal could be any
other, even the ram that's suggested. The list has all that are within six generations of an animal
that's up for mating.

## Making up the mobs

    $ tmp/flock plan example.csv --limit 1/16 --capacity 1
    2 ewes and 3 rams, with a limit of 1/16 over six generations
    Placed 2 of 2 ewes: average score 1/32 (~3.13%), highest 1/16 (6.25%)

    Parents with no row (check these tags):
      sire 103
      dam 104
      dam 204
      dam 205

    Ram 201: 0 ewes, capacity 1  [missing: sire of 101 in generation 2, and 3 more]

    Ram 301: 1 ewe, capacity 1  [missing: sire of 103 (no row) in generation 3, and 7 more]
      Ewe 304: 1/16 (6.25%), through 101 (1/32), 102 (1/32)  [missing: sire of 204 (no row) in generation 2, and 5 more]

    Ram 302: 1 ewe, capacity 1  [missing: sire of 204 (no row) in generation 2, and 5 more]
      Ewe 303: 0, no shared ancestor found  [missing: sire of 205 (no row) in generation 2, and 5 more]

Each ewe gets at most one ram within the limit. `--capacity`, from 1 to 1,000,000, is the most ewes
for a ram that has no `capacity` of his own. The plan places as many ewes as possible, then has the
lowest total of scores, and then the most even mobs, by the sum of the squares of their sizes. Any
other ewes come last, under `Not placed:`, with `no suitable ram` or `every suitable ram is full`.
That still exits with 0.

**Check the flags here too.** A missing parent counts as unrelated, so a plan favors the animals
with the poorest records.

`--csv` gives the same plan for a spreadsheet or a drafting gate. The first line, the summary and
the parents with no row then go to standard error.

    $ tmp/flock plan example.csv --limit 1/16 --capacity 1 --csv 2> summary.txt
    ewe,ram,score,ewe_missing,ram_missing
    303,302,0,2,2
    304,301,0.0625,2,3

The score is an exact decimal. The last two cells have the generation of that animal's nearest
missing parent, or are blank if it has none. An unplaced ewe's `ram`, `score` and `ram_missing` are
blank. Tags aren't escaped for a spreadsheet, so import those two columns as text, or it may take
7/20 for a date and =1 for a formula.

## Choosing a ewe's ram yourself

Put his tag in her `chosen_ram` cell. `plan` puts her in his mob, and marks her line:

    Ewe 10 (chosen): 1/16 (6.25%), through 50 (1/16)

She takes one of his places, and counts in his mob's size and in the summary. The other ewes are
shared out around your choices, by the same three tests over the whole plan. A choice stands even if
another plan would place more ewes or have a lower total. `--csv` gives the same plan, with no mark.

`plan` rejects the book if a choice names anything but a ram that's up for mating, or if there are
two `chosen_ram` columns.

**The limit and the capacities apply to your choices too.** If one breaks them, `plan` names the
first such choice, prints no plan and exits with 1. Change the choice, the limit or his capacity.

    flock: line 5: ewe 10 and her chosen ram 1 score 1/4 (25.00%), which is above the limit of 1/16
    flock: line 4: ram 1 is chosen for 2 ewes, but his capacity is 1

## Checking one pair

    $ tmp/flock explain example.csv 301 303
    Ram 301 with ewe 303: 1/16 (6.25%)

    After a line's leading 1, each 0 steps to a sire and each 1 to a dam.
    Ancestor  Ram's line  Ewe's line  Own inbreeding  Adds
    101       110         100         0               1/32
    102       111         101         0               1/32

It goes on to list every missing parent.

## The records

The flock book is a CSV file with a header, and then a row for each animal, in any order.

| Column | What it holds |
|-|-|
| `tag` | The animal's tag |
| `sex` | `ram` or `ewe`. It may also be `wether` or blank, if it's not a parent or up for mating |
| `sire`, `dam` | The father's and the mother's tags, or blank if unknown |
| `mate` | `yes` if it's up for mating, and `no` or blank if not. Without this column, every ram and ewe is, and `suggest` and `plan` warn of that |
| `capacity` | Optional, and only for `plan`. The most ewes that this ram may get, in digits from 0 to 1,000,000, or blank for `--capacity`. It's ignored unless he's a ram that's up for mating |
| `chosen_ram` | Optional, and only for `plan`. The tag of the ram that this ewe is to get. It's read like `sire`, so a blank or any mark for a missing parent means no choice. It's ignored unless she's a ewe that's up for mating |

Headings may be in any case. `chosen ram` and `chosen-ram`, with a plain hyphen, are the same
heading as `chosen_ram`. Any other column is ignored. But if its heading contains `chosen` or
`capacity`, as `Capacity (ewes)` does, `plan` warns of it on standard error, and carries on. There's
a line for each, counting columns from 1, straight after any warning about `mate`.

    flock: warning: column 6 is ignored, as its heading isn't capacity or chosen_ram

### Tags

**Write every tag out.** On any row, a `tag`, `sire` or `dam` that's just ditto marks, with or
without spaces, gets the book rejected. The marks are `" ' “ ” ‘ ’ ″ 〃`. A tag such as `O'B1` is
fine, and so are ditto marks in a column that's ignored.

In a tag, whether it's in the book or on the command line, the dashes U+2010 to U+2015 and the minus
sign U+2212 are a plain `-`, and are printed so. A parent that's a lone dash is missing. Other
lookalikes, such as a Cyrillic A, stay different.

### Stray quotes

A cell may have line breaks if it's in quotes. But two stray quotes would then swallow the rows
between them. So a row that runs over several lines is rejected if two of those lines each have
enough commas for a whole row. That's one fewer than the header has columns, counting commas inside
quotes. For this test, a lone CR inside quotes ends a line too. A real note with that many commas is
rejected as well, so take some out.

That's the only test for stray quotes, and they can still lose a row unnoticed in three cases:
- **A short row.** One quote is on a line that's short of commas, and only one whole row is joined
  to it.
- **A note with a line break.** One quote is in the same row as such a note, so that neither part of
  that row has a whole row's commas.
- **A stray quote in the header.** With more of them below, it can make the header wider than the
  rows, so that none of their lines has enough commas.

### A file that's cut short

The last row needs no line ending, so a file that's cut short in its last cell can be accepted. If
that turns sire 12 into sire 1, a ewe may be offered her own father. Check that a book that you've
copied or downloaded is whole.

## Exit codes

All three commands exit with 1 if the records are rejected, as when an animal is its own ancestor.
They exit with 2 for a bad command line, a file that can't be read, or output that can't be written.
But `--help` exits with 101 if its text can't be written.

If standard error can't take a warning, or the summary of `--csv`, the report or plan is still
printed in full, and a run that would have exited with 0 exits with 2. If a pipe on standard output
is closed early, as by `head`, the run stops quietly with 141.

## How it works

A line of descent is one byte, such as `110` for the dam's sire. It also stands for a 64-bit mask of
the places in the sixth generation that lie behind it. For each of the ram's lines, one AND NOT
rejects all of the ewe's lines that overlap it, and a count of bits weighs the rest
(src/descent.stet and src/kinship.stet).

`suggest` files all of the rams' lines by their ancestor, so a ewe only meets the lines that end at
hers, and only needs the masks where those could overlap (src/ram_index.stet and src/pairings.stet).

`plan` scores every pair in that way. It then adds one ewe at a time, by the cheapest chain of moves
from mob to mob, and keeps a price for each ram (src/placing.stet and src/mob.stet). At the end,
those prices show that no plan is better (src/puzzle.stet). A ewe with a chosen ram takes her place
first, and never moves.

The book is read in pieces on every core. Every row is checked, but only parents and mates are kept
(src/book.stet, src/shard.stet and src/flock.stet). The rules for a row are in src/records.stet,
those for a tag in src/tag_text.stet, and those for a plan's columns in src/plan_book.stet.

Each module's tests are beside it. Those in src/commands/ run whole commands, and the scripts in
test/ run the built program. `stet test --scripts` runs them all, and `stet prove` proves the
claims.

## Speed

`awk -f test/book.awk` prints a book of a million rows, with 300 rams and 25,000 ewes up for mating.
These are its times on four cores, with the output thrown away.

| Command | Time | Memory |
|-|-|-|
| `suggest --limit 1/32` | 0.12 s | 34 MB |
| `suggest --limit 1/32 --top 5` | 0.05 s | 34 MB |
| `explain` | 0.03 s | 34 MB |
| `plan --limit 1/32 --capacity 1000`, which is ample | 1.4 s | 200 MB |
| `plan --limit 1/32 --capacity 84`, which is just enough | 1.4 s | 200 MB |
| `plan --limit 1/32 --capacity 50`, which is too little | 1.2 s | 200 MB |

The full report is 876 MB, so it takes about 0.3 s into a file, and 0.45 s into a pipe.

Some books of that size cost more. With `--top 5`, quotes around every cell make it 0.12 s, and tags
that are all over 8 bytes make it 0.4 s and 250 MB. A book that comes through a pipe is read whole,
in 0.3 s and 200 MB, as is one with an empty row above its header, and one with line breaks inside
cells may be. So is a rejected book, to name its first fault, which can take a few seconds and
400 MB.

With no `mate` column, every ram and ewe in the million-row book is up for mating, and `suggest`
takes minutes, even with `--top 5`.

`plan` always reads the book whole. It takes 4 s if one ram has nearly all of the room, and about
5 s for a closely bred flock with as many rams and ewes. It needs 8 bytes for each pair, so with all
of that book's 513,000 ewes it takes 19 s and 1.3 GB. With all of its rams too, as when the `mate`
column is left out, it runs out of memory, and exits with 102. A `chosen_ram` column makes little
difference to its time, and a blank one makes none.

## What's proved, and what's tested

The proofs mostly cover the work between reading the book and printing the answer. What's read and
printed is only tested, so a row that's misread can still give a wrong answer. The proofs are about
runs that finish, and don't rule out a crash or running out of memory.

### Proved

These hold for all inputs.
- **The limit** is exactly the fraction or percentage that was written, and comparing a score with
  it doesn't round. Any limit up to 100% is accepted, if it's a percentage with at most 16 decimal
  places, or a fraction whose denominator is below 2^63.
- **The flock** has every parent and every animal that's up for mating, once each, with the sex,
  sire and dam that its row gives.
- **An animal that's its own ancestor** is never accepted, however long the loop and whichever rows
  it's in. The check for loops raises no false alarm. That a sound book passes the other checks is
  only tested.
- **A pedigree** has, in each place, the animal that the recorded parents lead to.
- **Every missing parent** within six generations is found, once, with its nearest generation, and
  the nearest first. No recorded one is called missing.
- **The parents with no row** that `suggest` and `plan` list are just those within six generations
  of an animal that's up for mating, once each, whatever the limit and `--top`.
- **A score** is Wright's coefficient for that ram and that ewe, as src/wright.stet defines it.
  `suggest`, `plan` and `explain` all go by that same score.
- **A ewe's list** is chosen by those scores from all the rams that are up for mating. It has none
  above the limit, none twice, the lowest score first, and no more than `--top`. A ram within the
  limit is only left out if the list is full of ones that are at least as good. Her count of
  suitable rams is exact.
- **The check on a plan** never passes one that breaks the rules for a plan, which are below. It
  goes by just the rams and ewes that are up for mating, their scores and your limit.
- **Your choices** are found to clash with the limit or a capacity if, and only if, no plan within
  those could keep them all.
- **Each ewe** in a plan is in just one mob, or else among the unplaced.
- **A run never exits with 0** after a warning or a summary couldn't be written to standard error.
  That it exits with 2, and still prints its output, is only tested.
- Putting a score or an average in its lowest terms doesn't change its value.

The claims are at the top of each function, or below a type, and src/proofs/ has the lemmas.

### Checked on every run

A run stops with an error if one of these checks fails.
- **The rules for a plan** are checked before any of it is printed. No pair is above the limit, and
  no ram is over his capacity. Each ewe with a chosen ram gets him. No ewe is left out while a
  suitable ram has room. No other plan that keeps these rules is better, going first by the most
  ewes placed, then by the lowest total of scores, and then by the most even mobs.
- **Each score** is worked out with no rounding, and is at most 1.

### Only tested

Everything below is tested, but isn't proved.

**Reading the book.** The rows and tags that are read are compared with a simpler reader's, on
generated books that are cut in many places, and when reads fail. Tests show that other columns and
empty rows change nothing, and that a book with no `mate` column gets its warning. They also show
that a wether or an unsexed lamb is never up for mating, and that its row changes no report.

**Tags.** Tests cover which cells name the same animal, including tags that look the same, tags with
different dashes, and tags of over 8 bytes. They also cover which cells mean a missing parent, and
that a cell of ditto marks is never taken for an animal.

**Rejecting a book.** Tests show that a repeated tag is rejected, as is a parent of the wrong sex,
such as a wether. They check each rejection's message and exit code, with loops of up to 200,000
generations. The two-line test for [stray quotes](#stray-quotes) is tried with lines that end in LF,
CR LF or a lone CR.

**The formula.** No proof can show that src/wright.stet is the right formula. So scores are compared
with textbook values, and on generated flocks with both the tabular method and a plain list of
paths.

**What `suggest` and `explain` print.** Tests show that `suggest` lists just the ewes that are up
for mating, in tag order, and that `explain` finds the two animals that were asked for. They check
the printed text, including flags, `explain`'s table, and the ancestors and shares in a reason. They
also check the order of rams with equal scores, and of the parents with no row.

**A plan's columns.** Tests cover reading the `capacity` and `chosen_ram` columns, and matching
their cells to animals by tag. The check on a plan can't notice a capacity or a choice that was
missed there. Tests also show that `plan` either reads or warns of each column whose heading
contains `chosen` or `capacity`, and that `suggest` and `explain` ignore those columns.

**Refused choices.** Tests show that a choice of anything but a ram that's up for mating is
rejected. They check the message for a clash, including which choice it names.

**Finding a plan.** It isn't proved that the search always finds a plan that passes the check. Its
plans are compared with every possible plan of small flocks, and with a library's cheapest flow for
larger ones.

**What `plan` prints.** Tests show that a plan, in either form, has the pairs and scores that were
checked. They also cover its order, its summary, its decimals, its `(chosen)` marks and why a ewe is
unplaced. Its reasons and flags are compared with those of `suggest`'s plain code.

**The order of the records.** Tests show that it makes no difference to a report or a plan, on
generated books and on the book of a million rows.
