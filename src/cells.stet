// One cell of the book, and the differences in its text that never count.
import unicode

pub data Cell { line_number: Int, column: Str, text: Str }

pub data BadCell { line_number: Int, column: Text, found: Text, expected: Text }

pub BadCell is Shown {
  fn text(self) -> Text {
    "line {@line_number}: {@column} is \"{@found}\", but must be {@expected}"
  }
}

pub fn Cell.problem(self, expected: Str) -> BadCell {
  BadCell { line_number: @line_number, column: @column, found: @text, expected }
}

// A stray space, a small letter or a difference that can't be seen mustn't make one animal into
// two, and hide a relationship.
pub fn normalize(cell: Str) -> Text {
  if cell.is_ascii() { return unicode.trim(cell).upper_ascii() }

  var visible = ""
  for character in cell.chars {
    if unicode.is_default_ignorable(character) { continue }
    is_gap = character.is_space() and not character.is_unsafe_to_print()
    visible.push_char(if is_gap { ' ' } else { character })
  }

  unicode.nfc(unicode.upper(unicode.nfd(unicode.trim(visible))))
}
