import ./cells { BadCell }

fn refusal(text: Str) -> Text {
  _ = parse(text) catch e { return "{e}" }
  "accepted"
}

test "columns are found by name, and spaces, case and empty rows are ignored" {
  text = "\u{feff}Dam, Tag ,Born,SEX,sire\r\n,,,,\r\ne1,\u{a0}tā7 ,2025,Ewe, r1\r\n"
  expect parse(text)
    == [Record { line_number: 3, tag: "TĀ7", sex: :ewe, sire: "R1", dam: "E1", is_proposed: true }]
}

test "the usual marks for an unknown parent aren't tags" {
  mark = each("", " ", "0", "-", "?", "NA", "n/a", "Unknown")
  records = parse("tag,sex,sire,dam\n7,m,{mark},{mark}")
  expect records[0].sire is none and records[0].dam is none
}

test "a mate column chooses the animals that are proposed" {
  records = parse("tag,sex,sire,dam,mate\n1,ram,,,yes\n2,f,,,Y\n3,male,,,no\n4,female,,,")
  expect records.map(record => record.is_proposed) == [true, true, false, false]
  expect records.map(record => record.sex) == [:ram, :ewe, :ram, :ewe]
}

test "no other word stands for a wether or a blank sex" {
  sex = each("?", "-", "0", "unknown", "none", "neither", "w")
  expect parse("tag,sex,sire,dam\n1,{sex},,") fails BadCell { line_number: 2, column: "sex", .. }
}

test "a bad row is refused with its line" {
  header = "tag,sex,sire,dam,mate\n"
  expect refusal(header + "1,hen,,,")
    == `line 2: sex is "hen", but must be ram, ewe, wether or blank`
  expect refusal(header + "?,ram,,,") == `line 2: tag is "?", but must be an animal's tag`
  expect refusal(header + "1,ram,,,x") == `line 2: mate is "x", but must be yes, no or blank`
  expect refusal(header + "1,ram,\"a\nb\",,") == "line 2: sire is \"a\nb\", but must be printable"
  expect parse(header + "1,ram") fails csv.ParseError { line: 2, kind: :wrong_cell_count }
  expect parse(header + "1,ram,,,,x") fails csv.ParseError { line: 2, kind: :wrong_cell_count }
}

test "a missing column is refused" {
  expect refusal("tag,sex,sire\n") == "the header has no column named dam"
  expect refusal("") == "the header has no column named tag"
}

test "an invisible character isn't a parent, and doesn't hide the mate column" {
  expect parse("tag,sex,sire,dam\n1,ram,\u{200b},")[0].sire is none
  expect not parse("tag,sex,sire,dam,mate\u{200b}\n1,ram,,,no")[0].is_proposed
}

test "other columns are ignored even if they have the same heading" {
  expect parse("tag,sex,sire,dam,weight,date,Weight,date\n1,m,2,3,30,1/12,42,1/3")
    == parse("tag,sex,sire,dam\n1,m,2,3")
}

test "a column that's used can't be there twice, since either could be meant" {
  name = each("tag", "sex", "sire", "dam", "mate")
  expect refusal("tag,sex,sire,dam,mate, {name.upper_ascii()}\n")
    == "the header has more than one column named {name}"
}

test "a line of spaces, a short row of commas and an empty row above the header are ignored" {
  text = each(
    "tag,sex,sire,dam\n1,m,,\n \n",
    "tag,sex,sire,dam\n,,\n1,m,,\n",
    ",,,\ntag,sex,sire,dam\n1,m,,\n",
  )

  expect parse(text).map(record => record.tag) == ["1"]
}

// Unused columns are where a quote can go unnoticed, so they're at both ends and in the middle.
test "wherever two quotes fall, every row is read or the book is rejected" {
  lines: List<Text> = [",,tag,sex,,sire,dam,,", ",,1,m,,,,,", "", "a,,2,f,,1,,,b", ",,3,f,,,2,,"]
  text = lines.join(each("\n", "\r\n"))
  for second in 0..=text.size {
    for first in 0..=second {
      quoted = "{text[..first]}\"{text[first..second]}\"{text[second..]}"
      found = parse(quoted) catch _ { continue }
      expect (quoted, found.size) == (quoted, 3)
    }
  }
}

test "a row is rejected just when two of its lines have a whole row's commas" {
  (first, second, third) = (each(0..4), each(3..6), each(0..4))
  endings = [each("\n", "\r\n", "\r"), each("\n", "\r\n", "\r")]
  note = "{",".repeat(first)}{endings[0]}{",".repeat(second)}{endings[1]}{",".repeat(third)}"
  text = "tag,sex,\"the\nnotes\",sire,dam\n1,m,\"a\nb\",,\n2,f,\"{note}\",1,\n"
  if Int(first + 2 >= 4) + Int(second >= 4) + Int(third + 2 >= 4) >= 2 {
    expect parse(text) fails Problem.stray_quote(5)
  } else {
    expect parse(text)[1].sire == "1"
  }
}

test "a lone CR in a note adds nothing to later line numbers" {
  expect parse("tag,sex,sire,dam,note\n1,m,,,\"a\rb\"\n2,f,,,\n")[1].line_number == 3
}

test "stray quotes in different columns are named, and not the number of cells" {
  expect parse("a,tag,sex,sire,dam,b\n,1,m,,,\"\n\",2,f,,,\n") fails Problem.stray_quote(2)
  expect parse("a,tag,sex,sire,dam,\"\n\",2,f,,,\n") fails Problem.stray_quote(1)
}
