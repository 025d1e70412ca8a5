import ./records

// Returns none if the tag is refused.
fn tag_from(cell: Str) -> Text? {
  all = records.parse("tag,sex,sire,dam\n\"{cell.replace("\"", "\"\"")}\",m,,") catch _ {
    return none
  }

  all[0].tag
}

// The first plane has every kind of character, and the fourteenth has the other invisible ones.
test "a character is part of a tag just as far as it can be seen" {
  for (first, end) in [(0, 0x1_0000), (0xe_0000, 0xe_1000)] {
    for code in first..end {
      character = Char.of(u32(code)) else continue
      cell = "1{character}2"
      tag = tag_from(cell)
      expect (tag == "1-2") == (code is 0x2d | 0x2010..=0x2015 | 0x2212)
      if character.is_unsafe_to_print() {
        expect tag is none
      } else if unicode.is_default_ignorable(character) {
        expect tag == "12"
      } else if character.is_space() {
        expect tag == "1 2"
      } else {
        expect tag is some(text) and text != "12" and text != "1 2"
        expect tag_from(unicode.nfd(cell)) == tag and tag.map(text => normalize(text)) == tag
      }
    }
  }
}

test "tags that can be told apart are different animals" {
  cells: List<Text> = ["A", "\u{410}", "Ā", "Á", "12", "1 2", "1-2", "012", "1²"]
  expect Set.of(cells.filter_map(cell => tag_from(cell))).size == cells.size
}
