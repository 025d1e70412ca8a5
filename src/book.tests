import random
import system { FakeDisk, FakeStdout }
import unicode
import ./cells { BadCell }
import ./explain { Wanted }
import ./plain_report
import ./plan_book
import ./report
import ./samples { limit_of, listing, plain_listing, random_sheep }

with Fs, Disk, FileInfo, FileControl = FakeDisk.new(), Stdout = FakeStdout.new()

fn listing_in_pieces(text: [u8], sizes: Sizes) -> Text? {
  io.save("book", text)
  load_in_pieces("book", [], sizes).map(book => listing(book.flock))
}

fn pick(edit rng: random.Rng, choices: [Text]) -> Text { choices[rng.below(choices.size)] }

// Returns a valid book. The seed chooses its columns, its line endings and how tidy it is.
fn random_book(seed: u64) -> Text {
  var rng = random.new(seed), order = List.filled_by(4 + rng.below(3), at => at)
  rng.shuffle(edit order)
  ending = pick(edit rng, ["\n", "\r\n"])
  untidy_percent = [0, 2, 20][rng.below(3)]
  names = List.filled_by(40, n => "{pick(edit rng, ["", "a", "STUD-X", "982 0001234"])}{n + 1}")
  var text = order.map(at => ["tag", "sex", "sire", "dam", "mate", "note"][at]).join(",")
  for child in 0..30 {
    parents = [0, 1].map(side => {
      unknown = pick(edit rng, ["", "0", "-", "?", "na", "N/A", "Unknown"])
      if rng.below(4) == 0 { unknown } else { names[(child / 2 + 1 + rng.below(5)) * 2 + side] }
    })

    sex = pick(edit rng, if child % 2 == 0 { ["ram", "M", "Male"] } else { ["EWE", "f", "female"] })
    mate = pick(edit rng, ["yes", "Y", "no", "n", ""])
    note = if rng.below(100) < untidy_percent { "māhanga" } else { "twin" }
    cells: List<Text> = [names[child], sex, parents[0], parents[1], mate, note]
    if rng.below(100) < untidy_percent { text.add(ending) }
    text.add(ending)
    text.add(
      order
        .map(at => {
          around = if rng.below(100) < untidy_percent {
            pick(edit rng, [" ", "  ", "\t", "\""])
          } else {
            ""
          }

          "{around}{cells[at]}{around}"
        })
        .join(",")
    )
  }

  text + pick(edit rng, ["", ending])
}

fn unquoted_book(seed: u64) -> Text { random_book(seed).replace("\"", "") }

// Splits a book that has no comma or line break inside a cell. Cells keep their quotes.
fn cells_of(text: Str) -> List<List<Text>> {
  text.lines()
    .filter(line => not line.is_empty())
    .map(line => line.split(',').map(cell => copy cell))
}

fn text_of(rows: [List<Text>]) -> Text { rows.map(row => "{row.join(",")}\n").join("") }

test "wherever a book is cut, it's read as the plain code reads it" (
  seed: u64,
  piece: u8,
  block: u8,
) {
  text = random_book(seed)
  sizes = Sizes { piece: 7 + 3 * Int(piece), block: 100 + u16(block) }
  expect listing_in_pieces(text, sizes) == plain_listing(text)
}

// Types the same text in another way, which a reader of the book couldn't see.
fn respell(edit rng: random.Rng, cell: Str) -> Text {
  var text = ""
  for character in (if rng.below(2) == 0 { unicode.nfd(cell) } else { unicode.nfc(cell) }).chars {
    if rng.below(20) == 0 { text.add(pick(edit rng, invisible_texts)) }
    text.add(if character == ' ' { pick(edit rng, spaces) } else { "{character}" })
  }

  text + if rng.below(10) == 0 { pick(edit rng, invisible_texts + spaces) } else { "" }
}

const invisible_texts: List<Text> = ["\u{ad}", "\u{200b}", "\u{200d}", "\u{2060}", "\u{feff}"]
const spaces: List<Text> = [" ", "\u{a0}", "\u{2009}", "\u{202f}"]

test "books that look the same have the same flock" (seed: u64) {
  var rng = random.new(seed)
  text = unquoted_book(seed).replace("STUD-X", "Tāne ệ")
  rows = cells_of(text).map(row => row.map(cell => respell(edit rng, cell)))
  retyped = text_of(rows).trim_suffix("\n")
  expect listing_in_pieces(retyped, Sizes { piece: 500, block: 300 }) == plain_listing(text)
}

test "other columns change nothing, whatever they're called and wherever they are" (seed: u64) {
  var rng = random.new(seed)
  text = random_book(seed)
  var rows = cells_of(text)
  for _ in 0..=rng.below(5) {
    column = rng.below(rows[0].size + 1)
    rows[0].insert(column, pick(edit rng, ["", "note", " Note", "date", "sire 2", "tags"]))
    for edit row in rows[1..] { row.insert(column, pick(edit rng, ["", "1", "ram", "yes"])) }
  }

  wider = text_of(rows).trim_suffix("\n")
  expect listing_in_pieces(wider, Sizes { piece: 500, block: 300 }) == plain_listing(text)
}

// The quick reader has one way for tidy cells, one for those with spaces, and one for long ones. It
// leaves quotes to the plain reader.
test "every reader takes each mark for a missing parent as a blank, and refuses it as a tag" {
  words: List<Text> = ["-", "?", "na", "N/A", "Unknown", "#N/A", "#n/a", "NONE", "None", "null"]
  around = each("", " ", "\"")
  for mark in words + List.filled_by(20, n => "0".repeat(n + 1)) {
    cell = "{around}{mark}{around}"
    expect listing_in_pieces("tag,sex,sire,dam\n1,m,{cell},{cell}\n2,f,{cell},\n", usual_sizes)
      == "1 ram - - row mate\n2 ewe - - row mate\n"
    expect listing_in_pieces("tag,sex,sire,dam\n{cell},m,1,2\n", usual_sizes) is none
    expect load("book", []) fails BadCell { line_number: 2, column: "tag", .. }
  }
}

test "every reader keeps a tag that's only like a mark for a missing parent" {
  alike: List<Text> = ["007", "100", "0 0", "0.0", "OO", "PP", "000000001", "100000000", "NONE1"]
  around = each("", " ", "\"")
  for tag in alike {
    expect listing_in_pieces("tag,sex,sire,dam\n1,f,{around}{tag}{around},\n", usual_sizes)
      == "1 ewe {tag} - row mate\n{tag} ram - -\n"
  }
}

const ditto_marks: List<Text> = [`"`, "'", "“", "”", "‘", "’", "\u{2033}", "\u{3003}"]

// Returns up to 20 ditto marks, perhaps with spaces around and between them.
fn ditto_cell(edit rng: random.Rng, marks: [Text]) -> Text {
  gaps: List<Text> = if rng.below(2) == 0 { [""] } else { ["", " ", "  "] }
  count = 1 + rng.below(if rng.below(2) == 0 { 3 } else { 20 })
  List.filled_by(count, _ => pick(edit rng, gaps) + pick(edit rng, marks)).join("")
    + pick(edit rng, gaps)
}

// Quotes a cell only if it has to, as a spreadsheet does.
fn saved(cell: Str) -> Text {
  if cell.has('"') { "\"{cell.replace(`"`, `""`)}\"" } else { cell }
}

// The apostrophe is drawn by itself too, since it's the only mark that the quick reader sees.
test "no reader takes a cell of ditto marks for an animal, on any row" (seed: u64) {
  var rng = random.new(seed)
  for marks in [ditto_marks, ["'"]] {
    for name in ["tag", "sire", "dam"] {
      var rows = cells_of(unquoted_book(u64(rng.below(1 << 32))))
      (row, column) = (1 + rng.below(rows.size - 1), rows[0].find(name) else panic("it's required"))
      cell = ditto_cell(edit rng, marks)
      rows[row][column] = saved(if marks.size > 1 { respell(edit rng, cell) } else { cell })

      sizes = Sizes { piece: 7 + rng.below(500), block: u16(300 + rng.below(500)) }
      expect listing_in_pieces(text_of(rows), sizes) is none
      expect (listing(load("book", []).flock) catch e { "{e}" })
        == "line {row + 1}: {name} is just ditto marks, so write the tag out"
    }
  }
}

test "every reader keeps a tag that has more than ditto marks, and ignores them elsewhere" (
  seed: u64,
) {
  var rng = random.new(seed)
  for marks in [ditto_marks, ["'"]] {
    cell = ditto_cell(edit rng, marks)
    for tag in ["B{cell}", "{cell}B", "{cell}0{cell}"] {
      text = "tag,sex,sire,dam,note\n1,f,{saved(tag)},,{saved(cell)}\n{saved(tag)},m,,,\n"
      expect listing_in_pieces(text, usual_sizes)
        == "1 ewe {tag.trim()} - row mate\n{tag.trim()} ram - - row mate\n"
    }
  }
}

fn empty_row(edit rng: random.Rng) -> Text {
  List
    .filled_by(1 + rng.below(8), _ => pick(edit rng, ["", "", " ", "\t", "\"\"", "\u{a0}"]))
    .join(",")
}

test "empty rows change nothing, however wide they are and wherever they are" (seed: u64) {
  var rng = random.new(seed)
  text = random_book(seed)
  var lines = text.lines().map(line => copy line)
  for _ in 0..=rng.below(5) { lines.insert(1 + rng.below(lines.size), empty_row(edit rng)) }

  spaced = lines.join("\n")
  expect listing_in_pieces(spaced, Sizes { piece: 500, block: 300 }) == plain_listing(text)

  io.save("book", "{empty_row(edit rng)}\n{spaced}")
  expect listing(load("book", []).flock) == plain_listing(text)
}

test "a damaged book is read as the plain code reads it, or not at all" (seed: u64) {
  var rng = random.new(seed), bytes = random_book(seed).into_bytes()
  at = rng.below(bytes.size)
  match rng.below(3) {
    0 => bytes[at] = u8(rng.below(256))
    1 => bytes[at] = ",\n\r\" 0"[rng.below(6)]
    else => bytes.swap(at, rng.below(bytes.size))
  }

  if listing_in_pieces(bytes, Sizes { piece: 300, block: 120 }) is some(found) {
    expect bytes.utf8().map(text => plain_listing(text)) == found
  }
}

test "stray quotes in any two rows are rejected with the first one's line, wherever a book is cut" (
  seed: u64,
) {
  var rng = random.new(seed)
  var rows = cells_of(unquoted_book(seed))
  column = rng.below(rows[0].size + 1)
  first = rng.below(rows.size - 1)
  second = first + 1 + rng.below(rows.size - first - 1)
  for at, edit row in rows {
    row.insert(column, if at == first or at == second { "\"" } else { "" })
  }

  sizes = Sizes { piece: 7 + rng.below(2000), block: u16(100 + rng.below(2000)) }
  expect listing_in_pieces(text_of(rows), sizes) is none
  message = listing(load("book", []).flock) catch e { "{e}" }
  expect message.starts_with("line {first + 1}: ") and message.contains("stray quote")
}

// The header has unused cells too, and one pair of quotes may run from it to the last row.
test "however its lines end, a book with two stray quotes is read in full or rejected" {
  used: List<(Text, Text)> = [("tag,sex", "sire,dam"), ("1,m", ","), ("2,f", "1,")]
  lines = used[..each(2, 3)]
  endings = lines.map(_ => each("\n", "\r\n", "\r"))
  whole = ["1 ram - - row mate\n", "2 ewe 1 - row mate\n"][..lines.size - 1].join("")
  for second in 0..3 * lines.size {
    for first in 0..second {
      cells =
        List.filled_by(3 * lines.size, at => if at == first or at == second { "\"" } else { "" })
      var text = ""
      for at, (left, right) in lines {
        text.add("{cells[3 * at]},{left},{cells[3 * at + 1]},{right},{cells[3 * at + 2]}")
        text.add(endings[at])
      }

      io.save("book", text)
      expect (text, listing(load("book", []).flock) catch _ { whole }) == (text, whole)
      expect (text, listing(plan_book.load("book").flock) catch _ { whole }) == (text, whole)
    }
  }
}

test "whichever read fails, a book is read in full or not at all" {
  text = random_book(1)
  io.save("book", text)
  sizes = Sizes { piece: 300, block: 120 }
  if simulate(() => load_in_pieces("book", [], sizes)) is some(book) {
    expect listing(book.flock) == plain_listing(text)
  }
}

test "a failed read is never taken for a fault in the records" {
  text = random_book(1)
  io.save("book", text)
  book = simulate(() => load("book", [])) catch io.Error(_) { return }
  expect listing(book.flock) == plain_listing(text)
}

test "a block that looks simple is refused for any mistake" {
  rows = each(
    "1,m,,,y,2\nm,,,y\n",
    "1,m,,\r,y\n",
    "1,m,,,y\r",
    "?,m,,,y\n",
    ",m,,,y\n",
    "1,,,,y\n",
    "1,y,,,y\n",
    "1,m,,,m\n",
    "1,a tall ram,,,y\n",
    "1,m,\u{7f},,y\n",
    "1,m,a\"b,,y\n",
  )
  expect listing_in_pieces("tag,sex,sire,dam,mate\n{rows}", usual_sizes) is none
}

test "a book that can't be cut into blocks is read whole" {
  note = each("x".repeat(40_000), "\"{"\n9,m,,".repeat(6000)}\"")
  text = "tag,sex,sire,dam,note\n1,m,,,{note}\n2,f,1,,\n"
  expect listing_in_pieces(text, usual_sizes) is none
  expect listing(load("book", []).flock) == "1 ram - - row mate\n2 ewe 1 - row mate\n"
}

test "a piece of short rows makes several batches, which agree on long tags" {
  rows =
    List.filled_by(40_000, n => "{n + 1},f,{if n % 9000 == 0 { "STUD RAM {n}" } else { "" }},,\n")
  text = "tag,sex,sire,dam,mate\nSTUD RAM 36000,m,,1,\n{rows.join("")}STUD RAM 0,m,,,\n"
  found = listing_in_pieces(text, usual_sizes) else panic("it's a valid book")
  expect read_pieces("book", usual_sizes).1.size == 2
  expect found.starts_with("1 ewe STUD RAM 0 - row\nSTUD RAM 0 ram - - row\n")
  expect found.ends_with("STUD RAM 27000 ram - -\nSTUD RAM 36000 ram - 1 row\n")
}

// Returns the rows of a deep, inbred flock. Half of its tags are long, so that their numbers depend
// on the order of the rows. A few parents have no row, and RAM and EWE aren't up for mating.
fn flock_rows(edit rng: random.Rng) -> List<Text> {
  all = random_sheep(u64(rng.below(1 << 32)), 200)
  names = all.map(sheep => pick(edit rng, ["", "982 000123 "]) + sheep.tag)
  var rows: List<Text> = ["RAM,m,{names[198]},{names[197]},n", "EWE,f,{names[196]},{names[199]},n"]
  for at, sheep in all {
    if rng.below(20) == 0 { continue }
    parents = [sheep.sire, sheep.dam].map(parent => parent.map(elder => names[elder]) else "")
    sex = if sheep.is_ram { "m" } else { "f" }
    rows.push("{names[at]},{sex},{parents.join(",")},{if rng.below(8) == 0 { "y" } else { "n" }}")
  }

  rows
}

// Saves the rows as "book" in a new order, and returns sizes that cut it into many pieces.
fn save_shuffled(edit rng: random.Rng, take rows: List<Text>) -> Sizes {
  rng.shuffle(edit rows)
  io.save("book", "tag,sex,sire,dam,mate\n{rows.join("\n")}\n")
  Sizes { piece: 100 + rng.below(2000), block: u16(100 + rng.below(400)) }
}

test "rows in any order, read in pieces, give the same report and the same working" (seed: u64) {
  var rng = random.new(seed)
  rows = flock_rows(edit rng)
  pair: List<Text> = ["RAM", "EWE"]
  in_order = parse("tag,sex,sire,dam,mate\n{rows.join("\n")}", pair)
  shuffled =
    load_in_pieces("book", pair, save_shuffled(edit rng, rows))?.flock else panic("it's valid")

  limit = limit_of("1/4")
  top: report.Count? = if rng.below(2) == 0 { none } else { 1 + rng.below(12) }
  report.write(shuffled, report.Options { limit, top })
  expect Stdout.out.utf8_lossy() == plain_report.report(in_order, limit, top)

  (ram, ewe) = (Wanted("RAM"), Wanted("EWE"))
  expect explain.pair(shuffled, ram, ewe) == explain.pair(in_order, ram, ewe)
}

test "rows for wethers and unsexed lambs change nothing in a report" (seed: u64, has_mates: Bool) {
  var rng = random.new(seed), rows = cells_of(flock_rows(edit rng)[..60].join("\n"))
  header = "tag,sex,sire,dam,{if has_mates { "mate" } else { "note" }}\n"
  before = parse(header + text_of(rows), [])
  for number in 0..40 {
    sibling = rows[rng.below(rows.size)]
    rows.push([
      "{pick(edit rng, ["W", "A LONG TAG ", "Ā"])}{number}",
      pick(edit rng, ["wether", "WETHER", "", " "]),
      pick(edit rng, [sibling[2], "RAM", "NO ROW"]),
      pick(edit rng, [sibling[3], "EWE", ""]),
      pick(edit rng, ["no", ""]),
    ])
  }

  rng.shuffle(edit rows)
  io.save("book", header + text_of(rows))
  after = load_in_pieces("book", [], Sizes { piece: 500, block: 100 }) else panic("it's valid")

  limit = limit_of("1/4")
  report.write(after.flock, report.Options { limit, top: none })
  with_them = Stdout.out.utf8_lossy()
  report.write(before, report.Options { limit, top: none })
  expect Stdout.out[with_them.size..].utf8_lossy() == with_them
}

test "a batch has room for the shortest rows that there can be" {
  // After one block of longer rows, the fifth block of short ones would overfill a batch.
  rows = "{"1".repeat(28)},,,\n".repeat(1024) + "1,,,\n".repeat(40_000)
  expect listing_in_pieces("tag,sex,sire,dam\n{rows}", usual_sizes) is none
}

test "a loop that no mate descends from is rejected, wherever its rows are" (seed: u64, size: u8) {
  var rng = random.new(seed), rows = flock_rows(edit rng)
  ring = List.filled_by(
    1 + size % 20,
    n => pick(edit rng, ["R", "E"]) + pick(edit rng, ["-", " IN A LOOP "]) + "{n}",
  )
  for at, tag in ring {
    parent = ring[(at + 1) % ring.size]
    parents = if parent.starts_with("R") { "{parent}," } else { ",{parent}" }
    rows.push("{tag},{if tag.starts_with("R") { "m" } else { "f" }},{parents},n")
  }

  expect load_in_pieces("book", [], save_shuffled(edit rng, rows)) is none
  expect load("book", []) fails plain_flock.Problem.own_ancestor(_)

  _ = rows.pop()
  expect load_in_pieces("book", [], save_shuffled(edit rng, rows)) is not none
}

test "rows that contradict each other are rejected, even for a lamb that never bred" (seed: u64) {
  var rng = random.new(seed)
  rows = flock_rows(edit rng)
  tag = pick(edit rng, ["X", "A LONG TAG"])
  neither = pick(edit rng, ["wether", ""])
  faults: List<List<Text>> = [
    ["{tag},f,,,n", "{tag},f,,,n"],
    ["{tag},f,,,n", "Y,f,{tag},,n"],
    ["{tag},m,,,n", "Y,f,,{tag},n"],
    ["Y,f,{tag},,n", "Z,f,,{tag},n"],
    ["{tag},{neither},,,n", "{tag},{neither},,,n"],
    ["{tag},{neither},,,n", "Y,f,{tag},,n"],
    ["{tag},{neither},,,n", "Y,{neither},,{tag},n"],
    ["{tag},f,,,n", "Y,{neither},{tag},,n"],
  ]
  for fault in faults {
    expect load_in_pieces("book", [], save_shuffled(edit rng, rows + fault)) is none
    expect load("book", []) fails plain_flock.Problem(_)
  }
}
