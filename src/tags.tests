test "a tag of any size can be found and read back, and no two share a number" (texts: List<Text>) {
  var long_tags = LongTags {}
  printable = texts.filter(text => not text.has(0)) + ["12345678", "123456789", "ĀĀĀĀ", "ĀĀĀĀ1"]
  numbers = printable.map(text => long_tags.add(text))
  for at, text in printable {
    var read_back = ""
    long_tags.add_text(edit read_back, numbers[at])
    expect long_tags.find(text) == numbers[at] and read_back == text
  }
}

test "short tags are ordered by size, and then by their bytes" {
  expect ["9", "A", "10", "1A", "21", "Ā", "12345678"].map(text => short(text)).is_sorted()
}

test "a text that no row could have isn't taken for another tag" {
  expect LongTags {}.find(each("\u{0}7", "123456789")) is none
}
