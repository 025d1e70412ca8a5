// Reads the breeder's CSV file, and checks each row by itself.
import csv
import ./cells { Cell, normalize }
import ./tag_text

pub table Sex | described: Str {
  ram         | "a ram"
  ewe         | "a ewe"
  neither     | "a wether or unsexed"
}

pub data Record {
  line_number: Int,
  tag: Text,
  sex: Sex,
  sire: Text?,
  dam: Text?,
  is_proposed: Bool,  // Whether the animal is up for mating, or only here as an ancestor.
}

// The most ewes that a ram may get.
pub type Capacity = Int where 0 <= it <= max_capacity

pub const max_capacity = 1_000_000

// The ram that the breeder chose for a ewe, and the line of her row.
pub data ChosenRam { line_number: Int, tag: Text }

pub type Problem =
  | no_column(Text)
  | repeated_column(Text)
  | stray_quote(line_number: Int)
  | cannot_mate(line_number: Int, tag: Text)

pub Problem is Shown {
  fn text(self) -> Text {
    match self {
      :no_column(name) => "the header has no column named {name}"
      :repeated_column(name) => "the header has more than one column named {name}"
      :stray_quote(line_number) =>
        "line {line_number}: several rows seem to have run together, so look for a stray quote"
      :cannot_mate(line_number, tag) =>
        "line {line_number}: {tag} is {Sex.neither.described}, so it can't be up for mating"
    }
  }
}

pub const ram_words: List<Text> = ["RAM", "MALE", "M"]
pub const ewe_words: List<Text> = ["EWE", "FEMALE", "F"]
pub const neither_words: List<Text> = ["WETHER", ""]
pub const yes_words: List<Text> = ["YES", "Y"]
pub const no_words: List<Text> = ["NO", "N", ""]

// The number of cells in a row, and the positions of those that are used.
pub data Columns { count: Size, tag: Size, sex: Size, sire: Size, dam: Size, mate: Size? }

const min_column_count = 4

pub fn columns(header: Str) -> Columns {
  var reader = csv.reader(header, ',')
  read_header(edit reader)
}

// A `csv.named_reader` would refuse any heading that's repeated, even for a column that's ignored.
fn read_header(edit reader: csv.Reader) -> Columns {
  if not next_filled_row(edit reader) { fail Problem.no_column("tag") }
  reject_joined_rows(reader.row, reader.line, reader.row.size)

  names = headings(reader.row)
  Columns {
    count: names.size,
    tag: required_column(names, "tag"),
    sex: required_column(names, "sex"),
    sire: required_column(names, "sire"),
    dam: required_column(names, "dam"),
    mate: find_column(names, "mate"),
  }
}

fn headings(header: [Text]) -> List<Text> {
  header.map(cell => {
    name = normalize(cell).lower_ascii()
    if name is "chosen ram" | "chosen-ram" { "chosen_ram" } else { name }
  })
}

// Returns the positions of the columns that seem to be meant for a plan, but that it ignores.
pub fn misnamed_columns(text: Str) -> List<Size> {
  var reader = csv.reader(text, ','), found = List<Size>()
  _ = read_header(edit reader)
  for at, name in headings(reader.row) {
    if name is "capacity" | "chosen_ram" { continue }
    if name.contains("capacity") or name.contains("chosen") { found.push(at) }
  }

  found
}

fn required_column(names: [Text], name: Str) -> Size {
  find_column(names, name) else fail Problem.no_column(name)
}

fn find_column(names: [Text], name: Str) -> Size? {
  if names.count(other => other == name) > 1 { fail Problem.repeated_column(name) }
  names.find(name)
}

pub fn parse(text: Str) -> List<Record> {
  parse_and_visit(text, (_, _) => {})
}

// `visit` gets each record, while the reader is still at its row.
fn parse_and_visit(text: Str, visit: fn(csv.Reader, Record) fails cells.BadCell) -> List<Record> {
  var reader = csv.reader(text, ','), records = List<Record>()
  layout = read_header(edit reader)
  (header, header_line) = (reader.row, reader.line)
  while next_filled_row(edit reader) {
    reject_joined_rows(reader.row, reader.line, layout.count)
    if reader.row.size != layout.count {
      fail csv.ParseError { line: reader.line, kind: :wrong_cell_count }
    }

    record = read_record(reader, layout)
    visit(reader, record)
    records.push(record)
  }

  // A header that has swallowed rows can be wider than they were. Any later row would show that, by
  // having too few cells.
  if records.is_empty() { reject_joined_rows(header, header_line, min_column_count) }
  records
}

// Also returns the chosen rams, by their ewes' tags. They're read in the same pass as the records,
// so that a blank column doesn't slow a plan down.
pub fn parse_with_chosen_rams(text: Str) -> (List<Record>, Map<Text, ChosenRam>) {
  var header = csv.reader(text, ','), chosen = Map<Text, ChosenRam>()
  _ = read_header(edit header)
  column = find_column(headings(header.row), "chosen_ram") else return (parse(text), chosen)

  var rams = Set<Text>()
  records = parse_and_visit(text, (reader, record) => {
    if not record.is_proposed { return }

    if record.sex is :ram {
      rams.add(record.tag)
    } else if tag_text.read_tag(cell_at(reader, "chosen_ram", column)) is some(tag) {
      chosen[record.tag] = ChosenRam { line_number: reader.line, tag }
    }
  })

  for _, ram in chosen {
    if not rams.has(ram.tag) {
      fail Cell { line_number: ram.line_number, column: "chosen_ram", text: ram.tag }.problem(
        "a ram that's up for mating"
      )
    }
  }

  (records, chosen)
}

// Returns, by tag, the capacity of each ram that's up for mating and has one of his own. The text
// has to be one that `parse` accepts. Only a plan needs these, so other commands never look at
// them.
pub fn capacities(text: Str) -> Map<Text, Capacity> {
  var reader = csv.reader(text, ','), found = Map<Text, Capacity>()
  layout = read_header(edit reader)
  column = find_column(headings(reader.row), "capacity") else return found
  while next_filled_row(edit reader) {
    record = read_record(reader, layout)
    if record.sex is not :ram or not record.is_proposed { continue }
    if read_capacity(cell_at(reader, "capacity", column)) is some(own) { found[record.tag] = own }
  }

  found
}

// Two stray quotes make one cell of all the rows between them. A note's line breaks are allowed, so
// long as no more than one of the row's lines has the commas of a whole row. A lone CR ends a line
// here, though it doesn't count in line numbers.
fn reject_joined_rows(row: [Text], line_number: Int, column_count: Size) {
  if not row.any(cell => cell.has('\n') or cell.has('\r')) { return }

  text = row.join(",").replace("\r\n", "\n").replace("\r", "\n")
  if text.lines().count(line => line.count(",") >= column_count - 1) >= 2 {
    fail Problem.stray_quote(line_number)
  }
}

// Skips empty rows, however many cells they have. Returns false at the end of the text.
fn next_filled_row(edit reader: csv.Reader) -> Bool {
  while reader.next() {
    if reader.row.any(cell => not normalize(cell).is_empty()) { return true }
  }

  false
}

fn read_record(reader: csv.Reader, layout: Columns) -> Record {
  tag = tag_text.read_own_tag(cell_at(reader, "tag", layout.tag))
  sex = read_sex(cell_at(reader, "sex", layout.sex))
  sire = tag_text.read_animal(cell_at(reader, "sire", layout.sire))
  dam = tag_text.read_animal(cell_at(reader, "dam", layout.dam))
  is_proposed = if layout.mate is some(at) {
    read_is_proposed(cell_at(reader, "mate", at))
  } else {
    sex is not :neither
  }

  if is_proposed and sex is :neither { fail Problem.cannot_mate(reader.line, tag) }
  Record { line_number: reader.line, tag, sex, sire, dam, is_proposed }
}

fn cell_at(reader: csv.Reader, column: Str, at: Size) -> Cell {
  Cell { line_number: reader.line, column, text: reader.row[at] }
}

fn read_sex(cell: Cell) -> Sex {
  word = normalize(cell.text)
  if ram_words.has(word) { return :ram }
  if ewe_words.has(word) { return :ewe }
  if neither_words.has(word) { return :neither }
  fail cell.problem("ram, ewe, wether or blank")
}

fn read_is_proposed(cell: Cell) -> Bool {
  word = normalize(cell.text)
  if yes_words.has(word) { return true }
  if no_words.has(word) { return false }
  fail cell.problem("yes, no or blank")
}

// Returns none for a blank.
fn read_capacity(cell: Cell) -> Capacity? {
  digits = normalize(cell.text)
  if digits.is_empty() { return none }
  if digits.parse_digits(10) is some(number) and number <= max_capacity { return number }
  fail cell.problem("digits for 0 to {max_capacity.with_commas()}, or blank")
}
