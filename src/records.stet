// Reads the breeder's CSV file, and checks each row by itself.
import csv
import ./cells { Cell, normalize }
import ./tag_text

pub table Sex | described: Str {
  ram         | "a ram"
  ewe         | "a ewe"
  neither     | "a wether or unsexed"
}

pub data Record {
  line_number: Int,
  tag: Text,
  sex: Sex,
  sire: Text?,
  dam: Text?,
  is_proposed: Bool,  // Whether the animal is up for mating, or only here as an ancestor.
}

pub type Problem =
  | no_column(Text)
  | repeated_column(Text)
  | stray_quote(line_number: Int)
  | cannot_mate(line_number: Int, tag: Text)

pub Problem is Shown {
  fn text(self) -> Text {
    match self {
      :no_column(name) => "the header has no column named {name}"
      :repeated_column(name) => "the header has more than one column named {name}"
      :stray_quote(line_number) =>
        "line {line_number}: several rows seem to have run together, so look for a stray quote"
      :cannot_mate(line_number, tag) =>
        "line {line_number}: {tag} is {Sex.neither.described}, so it can't be up for mating"
    }
  }
}

pub const ram_words: List<Text> = ["RAM", "MALE", "M"]
pub const ewe_words: List<Text> = ["EWE", "FEMALE", "F"]
pub const neither_words: List<Text> = ["WETHER", ""]
pub const yes_words: List<Text> = ["YES", "Y"]
pub const no_words: List<Text> = ["NO", "N", ""]

// The number of cells in a row, and the positions of those that are used.
pub data Columns { count: Size, tag: Size, sex: Size, sire: Size, dam: Size, mate: Size? }

const min_column_count = 4

pub fn columns(header: Str) -> Columns { Reader(header).columns }

pub fn parse(text: Str) -> List<Record> {
  var reader = Reader(text), records = List<Record>()
  while reader.next() is some(record) { records.push(record) }
  records
}

// ## The header

pub type Header { line_number: Int, row: List<Text>, pub readonly names: List<Text> }

// A `csv.named_reader` would refuse any heading that's repeated, even for a column that's ignored.
fn read_header(edit rows: csv.Reader) -> Header {
  if not next_filled_row(edit rows) { fail Problem.no_column("tag") }
  reject_joined_rows(rows.row, rows.line, rows.row.size)
  Header { line_number: rows.line, row: rows.row, names: rows.row.map(cell => column_name(cell)) }
}

fn column_name(heading: Str) -> Text {
  name = normalize(heading).lower_ascii()
  if name is "chosen ram" | "chosen-ram" { "chosen_ram" } else { name }
}

fn Header.columns(self) -> Columns {
  Columns {
    count: @names.size,
    tag: @required_column("tag"),
    sex: @required_column("sex"),
    sire: @required_column("sire"),
    dam: @required_column("dam"),
    mate: @optional_column("mate"),
  }
}

fn Header.required_column(self, name: Str) -> Size {
  @optional_column(name) else fail Problem.no_column(name)
}

fn Header.optional_column(self, name: Str) -> Size? {
  @reject_repeats(name)
  @names.find(name)
}

pub fn Header.reject_repeats(self, name: Str) {
  if @names.count(other => other == name) > 1 { fail Problem.repeated_column(name) }
}

// ## The rows

// Gives one record at a time, so that a caller can look at the other cells of its row.
pub type Reader {
  pub readonly header: Header,
  pub readonly columns: Columns,
  rows: csv.Reader,
  has_rows: Bool = false,
}

pub fn Reader.new(text: Str) -> Reader {
  var rows = csv.reader(text, ',')
  header = read_header(edit rows)
  Reader { columns: header.columns(), header, rows }
}

// Returns none at the end of the text. This and its steps are inline, since a call for each shows
// in the time for a large book.
pub inline fn Reader.next(edit self) -> Record? {
  if not next_filled_row(edit @rows) {
    // A header that has swallowed rows can be wider than they were. Any later row would show that,
    // by having too few cells.
    if not @has_rows {
      reject_joined_rows(@header.row, @header.line_number, min_column_count)
    }

    return none
  }

  @has_rows = true
  reject_joined_rows(@rows.row, @rows.line, @columns.count)
  if @rows.row.size != @columns.count {
    fail csv.ParseError { line: @rows.line, kind: :wrong_cell_count }
  }

  @record()
}

// Returns a cell of the latest record's row. `column` is its name in any message.
pub fn Reader.cell(self, column: Str, at: Size) -> Cell {
  Cell { line_number: @rows.line, column, text: @rows.row[at] }
}

// Two stray quotes make one cell of all the rows between them. A note's line breaks are allowed, so
// long as no more than one of the row's lines has the commas of a whole row. A lone CR ends a line
// here, though it doesn't count in line numbers.
fn reject_joined_rows(row: [Text], line_number: Int, column_count: Size) {
  if not row.any(cell => cell.has('\n') or cell.has('\r')) { return }

  text = row.join(",").replace("\r\n", "\n").replace("\r", "\n")
  if text.lines().count(line => line.count(",") >= column_count - 1) >= 2 {
    fail Problem.stray_quote(line_number)
  }
}

// Skips empty rows, however many cells they have. Returns false at the end of the text.
fn next_filled_row(edit reader: csv.Reader) -> Bool {
  while reader.next() {
    if reader.row.any(cell => not normalize(cell).is_empty()) { return true }
  }

  false
}

inline fn Reader.record(self) -> Record {
  tag = tag_text.read_own_tag(@cell("tag", @columns.tag))
  sex = read_sex(@cell("sex", @columns.sex))
  sire = tag_text.read_animal(@cell("sire", @columns.sire))
  dam = tag_text.read_animal(@cell("dam", @columns.dam))
  is_proposed = if @columns.mate is some(at) {
    read_is_proposed(@cell("mate", at))
  } else {
    sex is not :neither
  }

  if is_proposed and sex is :neither { fail Problem.cannot_mate(@rows.line, tag) }
  Record { line_number: @rows.line, tag, sex, sire, dam, is_proposed }
}

fn read_sex(cell: Cell) -> Sex {
  word = normalize(cell.text)
  if ram_words.has(word) { return :ram }
  if ewe_words.has(word) { return :ewe }
  if neither_words.has(word) { return :neither }
  fail cell.problem("ram, ewe, wether or blank")
}

fn read_is_proposed(cell: Cell) -> Bool {
  word = normalize(cell.text)
  if yes_words.has(word) { return true }
  if no_words.has(word) { return false }
  fail cell.problem("yes, no or blank")
}
