// Reads the breeder's CSV file, and checks each row by itself.
import csv
import unicode

pub type Sex = ram | ewe

pub data Record {
  line_number: Int,
  tag: Text,
  sex: Sex,
  sire: Text?,
  dam: Text?,
  is_proposed: Bool,  // Whether the animal is up for mating, or only here as an ancestor.
}

pub type Problem =
  | no_column(Text)
  | bad_cell(line_number: Int, column: Text, cell: Text, expected: Text)

pub Problem is Shown {
  fn text(self) -> Text {
    match self {
      :no_column(name) => "the header has no column named {name}"
      :bad_cell(line_number, column, cell, expected) =>
        "line {line_number}: {column} is \"{cell}\", but must be {expected}"
    }
  }
}

// What flock books write for a parent that isn't known. If one of these were taken for a tag, the
// parent wouldn't be flagged as missing.
pub const unknown_marks: List<Text> = ["", "0", "-", "?", "NA", "N/A", "UNKNOWN"]

pub const ram_words: List<Text> = ["RAM", "MALE", "M"]
pub const ewe_words: List<Text> = ["EWE", "FEMALE", "F"]
pub const yes_words: List<Text> = ["YES", "Y"]
pub const no_words: List<Text> = ["NO", "N", ""]

// The number of cells in a row, and the positions of those that are used.
pub data Columns { count: Size, tag: Size, sex: Size, sire: Size, dam: Size, mate: Size? }

pub fn columns(header: Str) -> Columns {
  names = read_header(header).names
  [tag, sex, sire, dam] =
    required_columns.filter_map(name => names.find(name)) else panic("the header was checked")
  Columns { count: names.size, tag, sex, sire, dam, mate: names.find("mate") }
}

const required_columns: List<Text> = ["tag", "sex", "sire", "dam"]

fn read_header(text: Str) -> csv.Reader {
  var reader = csv.named_reader(text, ',')
  reader.rename_columns(name => normalize(name).lower_ascii())
  for name in required_columns {
    if not reader.names.has(name) { fail Problem.no_column(name) }
  }

  reader
}

pub fn parse(text: Str) -> List<Record> {
  var reader = read_header(text)
  var records = List<Record>()
  while reader.next() {
    if reader.row.all(cell => normalize(cell).is_empty()) { continue }
    records.push(Record {
      line_number: reader.line,
      tag: read_tag(reader, "tag") else fail bad_cell(reader, "tag", "an animal's tag"),
      sex: read_sex(reader),
      sire: read_tag(reader, "sire"),
      dam: read_tag(reader, "dam"),
      is_proposed: read_is_proposed(reader),
    })
  }

  records
}

fn read_tag(reader: csv.Reader, column: Str) -> Text? {
  tag = read_cell(reader, column)
  if tag.chars.any(character => character.is_unsafe_to_print())
      or raw_cell(reader, column).chars.any(is_direction_mark) {
    fail bad_cell(reader, column, "printable")
  }

  if unknown_marks.has(tag) { none } else { tag }
}

// These are invisible, but they can make a tag look like another by turning it around.
fn is_direction_mark(character: Char) -> Bool {
  character.is_unsafe_to_print() and unicode.is_default_ignorable(character)
}

fn read_sex(reader: csv.Reader) -> Sex {
  word = read_cell(reader, "sex")
  if ram_words.has(word) { return :ram }
  if ewe_words.has(word) { return :ewe }
  fail bad_cell(reader, "sex", "ram or ewe")
}

fn read_is_proposed(reader: csv.Reader) -> Bool {
  if not reader.names.has("mate") { return true }
  word = read_cell(reader, "mate")
  if yes_words.has(word) { return true }
  if no_words.has(word) { return false }
  fail bad_cell(reader, "mate", "yes, no or blank")
}

// A stray space, a small letter or a difference that can't be seen mustn't make one animal into
// two, and hide a relationship.
pub fn normalize(cell: Str) -> Text {
  if cell.is_ascii() { return unicode.trim(cell).upper_ascii() }

  var visible = ""
  for character in cell.chars {
    if unicode.is_default_ignorable(character) { continue }
    is_gap = character.is_space() and not character.is_unsafe_to_print()
    visible.push_char(if is_gap { ' ' } else { character })
  }

  unicode.nfc(unicode.upper(unicode.nfd(unicode.trim(visible))))
}

fn read_cell(reader: csv.Reader, column: Str) -> Text { normalize(raw_cell(reader, column)) }

fn raw_cell(reader: csv.Reader, column: Str) -> Str {
  reader.get(column) else panic("the header was checked for this column")
}

fn bad_cell(reader: csv.Reader, column: Str, expected: Str) -> Problem {
  :bad_cell(reader.line, column, raw_cell(reader, column), expected)
}
