# flock

Lists the rams that suit each ewe, by how inbred their lamb would be. Each score is Wright's
coefficient of inbreeding, as an exact fraction, over six generations behind the ram and the ewe.

Build it with `stet build -o tmp/flock`.

## The records

They're a CSV file with a row for each animal, in any order, as in [example.csv](example.csv).

| Column | What it holds |
|-|-|
| `tag` | The animal's tag |
| `sex` | `ram` or `ewe` |
| `sire`, `dam` | The father's and the mother's tags, or blank if unknown |
| `mate` | `yes` if it's up for mating, and `no` or blank if not. Without this column, every row is |

## Choosing rams

    $ tmp/flock suggest example.csv --limit 1/16
    2 ewes and 3 rams, with a limit of 1/16 over six generations

    Ewe 303: 2 of 3 rams suitable  [missing: sire of 205 (no row) in generation 2, and 5 more]
      Ram 302: 0, no shared ancestor found  [missing: sire of 204 (no row) in generation 2, and 5 more]
      Ram 301: 1/16 (6.25%), through 101 (1/32), 102 (1/32)  [missing: sire of 103 (no row) in generation 3, and 7 more]

    Ewe 304: 1 of 3 rams suitable  [missing: sire of 204 (no row) in generation 2, and 5 more]
      Ram 301: 1/16 (6.25%), through 101 (1/32), 102 (1/32)  [missing: sire of 103 (no row) in generation 3, and 7 more]

The limit is a fraction, or a percentage such as `6.25%`. `--top 5` lists only each ewe's best five.

**Take care with a `[missing: …]` flag.** A missing parent counts as unrelated, so the pair may be
closer than its score says. The nearer the generation, the more it can hide. Parents are
generation 1. "No row" marks a tag that's only named as a parent, which may be a typing mistake.

## Checking one pair

    $ tmp/flock explain example.csv 301 303
    Ram 301 with ewe 303: 1/16 (6.25%)

    After a line's leading 1, each 0 steps to a sire and each 1 to a dam.
    Ancestor  Ram's line  Ewe's line  Own inbreeding  Adds
    101       110         100         0               1/32
    102       111         101         0               1/32

It goes on to list every missing parent.

Both commands exit with 1 if the records are rejected, as when an animal is its own ancestor, and
with 2 for a bad command line, a file that can't be read, or output that can't be written.

## How it works

A line of descent is one byte, such as `110` for the dam's sire. It also stands for a 64-bit mask of
the places in the sixth generation that lie behind it. For each of the ram's lines, one AND NOT
rejects all of the ewe's lines that overlap it, and a count of bits weighs the rest
(src/descent.stet and src/kinship.stet).

`suggest` files all of the rams' lines by their ancestor, so a ewe only meets the lines that end at
hers, and only needs the masks where those could overlap (src/ram_index.stet and src/pairings.stet).

The book is read in pieces on every core. Every row is checked, but only parents and mates are kept
(src/book.stet, src/shard.stet and src/flock.stet).

## Speed

`awk -f test/book.awk` prints a book of a million rows, with 300 rams and 25,000 ewes up for mating.
On four cores, with the output thrown away:

| Command | Time | Memory |
|-|-|-|
| `suggest --limit 1/32` | 0.12 s | 32 MB |
| `suggest --limit 1/32 --top 5` | 0.05 s | 32 MB |
| `explain` | 0.03 s | 32 MB |

The full report is 876 MB, so it takes about 0.3 s into a file, and 0.45 s into a pipe.

Some books of that size cost more. With `--top 5`, quotes around every cell make it 0.12 s, and tags
that are all over 8 bytes make it 0.4 s and 250 MB. A book that comes through a pipe is read whole,
in 0.3 s and 200 MB, and one with line breaks inside cells may be. So is a rejected book, to name
its first fault, which can take a few seconds and 400 MB.

## What's proved, and what's tested

Proved, for all inputs:
- No ram is chosen for a ewe if his computed score is above the limit, and none within it is left
  out unless `--top` has filled the list. That comparison doesn't round. Reading the limit, and
  ordering, counting and printing the rams, are only tested.
- Putting a score in its lowest terms doesn't change its value.
- A step that's added to a line can be read back. Two lines' masks overlap only when one line starts
  with the other, and then one holds all of the other. Each step halves a mask.

Checked at run time: no halving in a score drops a bit, and no score is above 1.

Only tested:
- The scores themselves, against textbook values, and on generated flocks against both the tabular
  method and a plain list of paths.
- That the quick ways to read a book, link it and write a report agree with plain ones, on generated
  books.
- That the order of records makes no difference, and that missing parents are flagged.
- That an animal recorded as its own ancestor is rejected, in loops of up to 200,000 generations.
