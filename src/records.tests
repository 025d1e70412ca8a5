fn refusal(text: Str) -> Text {
  _ = parse(text) catch e { return "{e}" }
  "accepted"
}

test "columns are found by name, and spaces, case and empty rows are ignored" {
  text = "\u{feff}Dam, Tag ,Born,SEX,sire\r\n,,,,\r\ne1,\u{a0}tā7 ,2025,Ewe, r1\r\n"
  expect parse(text)
    == [Record { line_number: 3, tag: "TĀ7", sex: :ewe, sire: "R1", dam: "E1", is_proposed: true }]
}

test "the usual marks for an unknown parent aren't tags" {
  mark = each("", " ", "0", "-", "?", "NA", "n/a", "Unknown")
  records = parse("tag,sex,sire,dam\n7,m,{mark},{mark}")
  expect records[0].sire is none and records[0].dam is none
}

test "a mate column chooses the animals that are proposed" {
  records = parse("tag,sex,sire,dam,mate\n1,ram,,,yes\n2,f,,,Y\n3,male,,,no\n4,female,,,")
  expect records.map(record => record.is_proposed) == [true, true, false, false]
  expect records.map(record => record.sex) == [:ram, :ewe, :ram, :ewe]
}

test "a bad row is refused with its line" {
  header = "tag,sex,sire,dam,mate\n"
  expect refusal(header + "1,hen,,,") == `line 2: sex is "hen", but must be ram or ewe`
  expect refusal(header + "?,ram,,,") == `line 2: tag is "?", but must be an animal's tag`
  expect refusal(header + "1,ram,,,x") == `line 2: mate is "x", but must be yes, no or blank`
  expect refusal(header + "1,ram,\"a\nb\",,") == "line 2: sire is \"a\nb\", but must be printable"
  expect parse(header + "1,ram") fails csv.ParseError { line: 2, kind: :wrong_cell_count }
}

test "a missing column is refused" {
  expect refusal("tag,sex,sire\n") == "the header has no column named dam"
  expect refusal("") == "the header has no column named tag"
}

test "an invisible character isn't a parent, and doesn't hide the mate column" {
  expect parse("tag,sex,sire,dam\n1,ram,\u{200b},")[0].sire is none
  expect not parse("tag,sex,sire,dam,mate\u{200b}\n1,ram,,,no")[0].is_proposed
}
