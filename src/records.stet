// Reads the breeder's CSV file, and checks each row by itself.
import csv
import unicode

pub type Sex = ram | ewe

pub data Record {
  line_number: Int,
  tag: Text,
  sex: Sex,
  sire: Text?,
  dam: Text?,
  is_proposed: Bool,  // Whether the animal is up for mating, or only here as an ancestor.
}

pub type Problem =
  | no_column(Text)
  | bad_cell(line_number: Int, column: Text, cell: Text, expected: Text)

pub Problem is Shown {
  fn text(self) -> Text {
    match self {
      :no_column(name) => "the header has no column named {name}"
      :bad_cell(line_number, column, cell, expected) =>
        "line {line_number}: {column} is \"{cell}\", but must be {expected}"
    }
  }
}

// What flock books write for a parent that isn't known. If one of these were taken for a tag, the
// parent wouldn't be flagged as missing.
const unknown_marks: List<Text> = ["", "0", "-", "?", "NA", "N/A", "UNKNOWN"]

pub fn parse(text: Str) -> List<Record> {
  var reader = csv.named_reader(text, ',')
  reader.rename_columns(name => unicode.trim(name).lower_ascii())
  for name in ["tag", "sex", "sire", "dam"] {
    if not reader.names.has(name) { fail Problem.no_column(name) }
  }

  var records = List<Record>()
  while reader.next() {
    if reader.row.all(cell => cell.is_blank()) { continue }
    records.push(Record {
      line_number: reader.line,
      tag: read_tag(reader, "tag") else fail bad_cell(reader, "tag", "an animal's tag"),
      sex: read_sex(reader),
      sire: read_tag(reader, "sire"),
      dam: read_tag(reader, "dam"),
      is_proposed: read_is_proposed(reader),
    })
  }

  records
}

fn read_tag(reader: csv.Reader, column: Str) -> Text? {
  tag = read_cell(reader, column)
  if unknown_marks.has(tag) { return none }
  for character in tag.chars {
    if character.is_unsafe_to_print() { fail bad_cell(reader, column, "printable") }
  }

  tag
}

fn read_sex(reader: csv.Reader) -> Sex {
  match read_cell(reader, "sex") {
    "RAM" | "MALE" | "M" => :ram
    "EWE" | "FEMALE" | "F" => :ewe
    else => fail bad_cell(reader, "sex", "ram or ewe")
  }
}

fn read_is_proposed(reader: csv.Reader) -> Bool {
  if not reader.names.has("mate") { return true }
  match read_cell(reader, "mate") {
    "YES" | "Y" => true
    "NO" | "N" | "" => false
    else => fail bad_cell(reader, "mate", "yes, no or blank")
  }
}

// A stray space or a small letter mustn't make one animal into two, and hide a relationship.
pub fn normalize(cell: Str) -> Text { unicode.upper(unicode.trim(cell)) }

fn read_cell(reader: csv.Reader, column: Str) -> Text { normalize(raw_cell(reader, column)) }

fn raw_cell(reader: csv.Reader, column: Str) -> Str {
  reader.get(column) else panic("the header was checked for this column")
}

fn bad_cell(reader: csv.Reader, column: Str, expected: Str) -> Problem {
  :bad_cell(reader.line, column, raw_cell(reader, column), expected)
}
