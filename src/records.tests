import ./cells { BadCell }

fn refusal(text: Str) -> Text {
  _ = parse(text) catch e { return "{e}" }
  "accepted"
}

test "columns are found by name, and spaces, case and empty rows are ignored" {
  text = "\u{feff}Dam, Tag ,Born,SEX,sire\r\n,,,,\r\ne1,\u{a0}tā7 ,2025,Ewe, r1\r\n"
  expect parse(text)
    == [Record { line_number: 3, tag: "TĀ7", sex: :ewe, sire: "R1", dam: "E1", is_proposed: true }]
}

test "the usual marks for an unknown parent aren't tags" {
  mark = each("", " ", "0", "-", "?", "NA", "n/a", "Unknown")
  records = parse("tag,sex,sire,dam\n7,m,{mark},{mark}")
  expect records[0].sire is none and records[0].dam is none
}

test "a mate column chooses the animals that are proposed" {
  records = parse("tag,sex,sire,dam,mate\n1,ram,,,yes\n2,f,,,Y\n3,male,,,no\n4,female,,,")
  expect records.map(record => record.is_proposed) == [true, true, false, false]
  expect records.map(record => record.sex) == [:ram, :ewe, :ram, :ewe]
}

test "no other word stands for a wether or a blank sex" {
  sex = each("?", "-", "0", "unknown", "none", "neither", "w")
  expect parse("tag,sex,sire,dam\n1,{sex},,") fails BadCell { line_number: 2, column: "sex", .. }
}

test "a bad row is refused with its line" {
  header = "tag,sex,sire,dam,mate\n"
  expect refusal(header + "1,hen,,,")
    == `line 2: sex is "hen", but must be ram, ewe, wether or blank`
  expect refusal(header + "?,ram,,,") == `line 2: tag is "?", but must be an animal's tag`
  expect refusal(header + "1,ram,,,x") == `line 2: mate is "x", but must be yes, no or blank`
  expect refusal(header + "1,ram,\"a\nb\",,") == "line 2: sire is \"a\nb\", but must be printable"
  expect parse(header + "1,ram") fails csv.ParseError { line: 2, kind: :wrong_cell_count }
  expect parse(header + "1,ram,,,,x") fails csv.ParseError { line: 2, kind: :wrong_cell_count }
}

test "a missing column is refused" {
  expect refusal("tag,sex,sire\n") == "the header has no column named dam"
  expect refusal("") == "the header has no column named tag"
}

test "an invisible character isn't a parent, and doesn't hide the mate column" {
  expect parse("tag,sex,sire,dam\n1,ram,\u{200b},")[0].sire is none
  expect not parse("tag,sex,sire,dam,mate\u{200b}\n1,ram,,,no")[0].is_proposed
}

test "other columns are ignored even if they have the same heading" {
  expect parse("tag,sex,sire,dam,weight,date,Weight,date\n1,m,2,3,30,1/12,42,1/3")
    == parse("tag,sex,sire,dam\n1,m,2,3")
}

test "a column that's used can't be there twice, since either could be meant" {
  name = each("tag", "sex", "sire", "dam", "mate")
  expect refusal("tag,sex,sire,dam,mate, {name.upper_ascii()}\n")
    == "the header has more than one column named {name}"
}

test "a line of spaces, a short row of commas and an empty row above the header are ignored" {
  text = each(
    "tag,sex,sire,dam\n1,m,,\n \n",
    "tag,sex,sire,dam\n,,\n1,m,,\n",
    ",,,\ntag,sex,sire,dam\n1,m,,\n",
  )

  expect parse(text).map(record => record.tag) == ["1"]
}

// Unused columns are where a quote can go unnoticed, so they're at both ends and in the middle.
test "wherever two quotes fall, every row is read or the book is rejected" {
  lines: List<Text> = [",,tag,sex,,sire,dam,,", ",,1,m,,,,,", "", "a,,2,f,,1,,,b", ",,3,f,,,2,,"]
  text = lines.join(each("\n", "\r\n"))
  for second in 0..=text.size {
    for first in 0..=second {
      quoted = "{text[..first]}\"{text[first..second]}\"{text[second..]}"
      found = parse(quoted) catch _ { continue }
      expect (quoted, found.size) == (quoted, 3)
    }
  }
}

test "a row is rejected just when two of its lines have a whole row's commas" {
  (first, second, third) = (each(0..4), each(3..6), each(0..4))
  endings = [each("\n", "\r\n", "\r"), each("\n", "\r\n", "\r")]
  note = "{",".repeat(first)}{endings[0]}{",".repeat(second)}{endings[1]}{",".repeat(third)}"
  text = "tag,sex,\"the\nnotes\",sire,dam\n1,m,\"a\nb\",,\n2,f,\"{note}\",1,\n"
  if Int(first + 2 >= 4) + Int(second >= 4) + Int(third + 2 >= 4) >= 2 {
    expect parse(text) fails Problem.stray_quote(5)
  } else {
    expect parse(text)[1].sire == "1"
  }
}

test "a lone CR in a note adds nothing to later line numbers" {
  expect parse("tag,sex,sire,dam,note\n1,m,,,\"a\rb\"\n2,f,,,\n")[1].line_number == 3
}

test "stray quotes in different columns are named, and not the number of cells" {
  expect parse("a,tag,sex,sire,dam,b\n,1,m,,,\"\n\",2,f,,,\n") fails Problem.stray_quote(2)
  expect parse("a,tag,sex,sire,dam,\"\n\",2,f,,,\n") fails Problem.stray_quote(1)
}

test "a ram that's up for mating may have a capacity of his own" {
  cells: List<Text> = ["0", " 80\u{a0}", "", " ", "1000000", "{"0".repeat(30)}7"]
  rows = List.filled_by(cells.size, at => "{cells[at]},r{at},ram,,\n")
  expect capacities(",,\n Capacity,tag,sex,sire,dam\n\n{rows.join("")}")
    == Map.of_pairs([("R0", 0), ("R1", 80), ("R4", 1_000_000), ("R5", 7)])
  expect capacities("tag,sex,sire,dam\n1,ram,,\n").is_empty()
}

test "any other capacity is refused with its line, but only for a ram that's up for mating" {
  cell =
    each("2.5", "-1", "+1", "-", "n/a", "1,000", "1_0", "1 0", "1e3", "1000001", "9".repeat(30))
  others = ["2,ram,,,no", "3,ewe,,,yes", "4,wether,,,"].map(row => "{row},\"{cell}\"\n")
  text = "tag,sex,sire,dam,mate,capacity\n{others.join("")}"
  expect capacities(text).is_empty()

  with_him = text + "1,ram,,,yes,\"{cell}\"\n"
  expect capacities(with_him) fails BadCell { line_number: 5, column: "capacity", .. }
  expect parse(with_him).size == 4
}

test "two capacity columns are refused only when capacities are read" {
  text = "tag,sex,sire,dam,capacity,CAPACITY\n"
  expect capacities(text) fails Problem.repeated_column("capacity")
  expect refusal(text) == "accepted"
}

fn chosen_rams(rows: Str) -> Map<Text, ChosenRam> {
  text = "tag,sex,sire,dam,mate, Chosen_Ram\n{rows}"
  plain = parse(text) catch _ { panic("other commands ignore the column") }
  (all, chosen) = parse_with_chosen_rams(text)
  expect all == plain
  chosen
}

test "a chosen ram is read like a sire, and his row may come after hers" {
  cell = each("T\u{100}NE", " t\u{101}ne\u{a0}", "Ta\u{304}ne\u{200b}")
  expect chosen_rams("\ne1,ewe,,,yes,{cell}\nT\u{101}ne,ram,,,yes,\n")
    == Map.of_pairs([("E1", ChosenRam { line_number: 3, tag: "T\u{100}NE" })])
}

test "a blank or any mark for a missing parent is no choice" {
  cell = each("", " ", "-", "?", "na", "N/A", "#N/A", "None", "null", "unknown", "0", "0000")
  expect chosen_rams("1,ewe,,,yes,{cell}\n").is_empty()
}

test "a choice of anything but a ram that's up for mating is refused, if she's up for mating" {
  cell = each("01", "2", "3", "4", "5", "6", "50", "99", "1 2", "”", "1\u{202e}", "1\u{7}1")
  rows = ["1,ram,50,,yes", "2,ram,,,no", "3,ewe,,,no", "4,wether,,,"].map(row => "{row},{cell}\n")
  others = "{rows.join("")}5,ewe,,,yes,\n"
  expect chosen_rams(others).is_empty()
  expect chosen_rams("{others}6,ewe,,,yes,{cell}\n") fails BadCell {
    line_number: 7,
    column: "chosen_ram",
    ..,
  }
}

test "two chosen_ram columns are refused only when choices are read" {
  text = "tag,sex,sire,dam,chosen_ram,{each("CHOSEN_RAM", "Chosen Ram", "chosen-ram")}\n"
  expect parse_with_chosen_rams(text) fails Problem.repeated_column("chosen_ram")
  expect refusal(text) == "accepted"
}
