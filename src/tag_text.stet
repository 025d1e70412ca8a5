// The rules for a tag's text: which spellings are the same tag, and which cells name no animal.
import unicode
import ./cells { BadCell, Cell }

// ## Spellings of the same tag

// Every tag goes through this, from the book or the command line. A heading keeps its dashes.
pub fn normalize(text: Str) -> Text { with_plain_dashes(cells.normalize(text)) }

pub fn with_plain_dashes(take text: Text) -> Text {
  if text.is_ascii() { return text }

  var plain = ""
  for character in text.chars {
    plain.push_char(if character is '\u{2010}'..='\u{2015}' | '\u{2212}' { '-' } else { character })
  }

  plain
}

// ## Cells that name no animal

// What flock books write for a parent that isn't known, besides any number of zeros. If one of
// these were taken for a tag, the parent wouldn't be flagged as missing.
pub const unknown_marks: List<Text> = ["", "-", "?", "NA", "N/A", "#N/A", "NONE", "NULL", "UNKNOWN"]

pub fn is_all_zeros(word: [u8]) -> Bool { word.all(byte => byte == '0') }

// Whether a trimmed cell only says "as above". Rows may be in any order, so that names no animal.
pub fn is_ditto(word: Str) -> Bool {
  not word.is_empty() and word.chars.all(character => {
    character is ' ' | '"' | '\'' | '“' | '”' | '‘' | '’' | '\u{2033}' | '\u{3003}'
  })
}

pub data DittoCell { line_number: Int, column: Text }

pub DittoCell is Shown {
  fn text(self) -> Text {
    "line {@line_number}: {@column} is just ditto marks, so write the tag out"
  }
}

// ## Reading a cell

// Returns none for a blank, or any other mark for a missing parent.
pub fn read_tag(cell: Cell) -> Text? {
  tag = normalize(cell.text)
  if tag.chars.any(character => character.is_unsafe_to_print())
      or cell.text.chars.any(is_direction_mark) {
    fail bad_tag(cell, "printable")
  }

  if unknown_marks.has(tag) or is_all_zeros(tag) { none } else { tag }
}

// Reads a cell where any new tag makes an animal, so that ditto marks would make one too.
pub inline fn read_animal(cell: Cell) -> Text? {
  tag = try read_tag(cell)
  if is_ditto(tag) {
    fail DittoCell { line_number: cell.line_number, column: cell.column }
  }

  tag
}

// Unlike a parent, a row's own animal can't be missing.
pub inline fn read_own_tag(cell: Cell) -> Text {
  read_animal(cell) else fail bad_tag(cell, "an animal's tag")
}

// These are invisible, but they can make a tag look like another by turning it around.
fn is_direction_mark(character: Char) -> Bool {
  character.is_unsafe_to_print() and unicode.is_default_ignorable(character)
}

// A tag's dashes are printed plainly, even in a message that otherwise quotes it as it was written.
fn bad_tag(cell: Cell, expected: Str) -> BadCell {
  BadCell { ..cell.problem(expected), found: with_plain_dashes(cell.text) }
}
