import ./cells { BadCell }

fn capacities(text: Str) -> Map<Text, Capacity> { parse(text).capacities }

test "a ram that's up for mating may have a capacity of his own" {
  cells: List<Text> = ["0", " 80\u{a0}", "", " ", "1000000", "{"0".repeat(30)}7"]
  rows = List.filled_by(cells.size, at => "{cells[at]},r{at},ram,,\n")
  expect capacities(",,\n Capacity,tag,sex,sire,dam\n\n{rows.join("")}")
    == Map.of_pairs([("R0", 0), ("R1", 80), ("R4", 1_000_000), ("R5", 7)])
  expect capacities("tag,sex,sire,dam\n1,ram,,\n").is_empty()
}

test "any other capacity is refused with its line, but only for a ram that's up for mating" {
  cell =
    each("2.5", "-1", "+1", "-", "n/a", "1,000", "1_0", "1 0", "1e3", "1000001", "9".repeat(30))
  others = ["2,ram,,,no", "3,ewe,,,yes", "4,wether,,,"].map(row => "{row},\"{cell}\"\n")
  text = "tag,sex,sire,dam,mate,capacity\n{others.join("")}"
  expect capacities(text).is_empty()

  with_him = text + "1,ram,,,yes,\"{cell}\"\n"
  expect capacities(with_him) fails BadCell { line_number: 5, column: "capacity", .. }
  expect records.parse(with_him).size == 4
}

test "two capacity columns are refused only when capacities are read" {
  text = "tag,sex,sire,dam,capacity,CAPACITY\n"
  expect capacities(text) fails records.Problem.repeated_column("capacity")
  expect records.parse(text).is_empty()
}

fn chosen_rams(rows: Str) -> Map<Text, ChosenRam> {
  text = "tag,sex,sire,dam,mate, Chosen_Ram\n{rows}"
  plain = records.parse(text) catch _ { panic("other commands ignore the column") }
  var reader = Reader(text)
  found = read_rows(edit reader)
  expect found.records == plain
  parse(text).chosen
}

test "a chosen ram is read like a sire, and his row may come after hers" {
  cell = each("T\u{100}NE", " t\u{101}ne\u{a0}", "Ta\u{304}ne\u{200b}")
  expect chosen_rams("\ne1,ewe,,,yes,{cell}\nT\u{101}ne,ram,,,yes,\n")
    == Map.of_pairs([("E1", ChosenRam { line_number: 3, tag: "T\u{100}NE" })])
}

test "a blank or any mark for a missing parent is no choice" {
  cell = each("", " ", "-", "?", "na", "N/A", "#N/A", "None", "null", "unknown", "0", "0000")
  expect chosen_rams("1,ewe,,,yes,{cell}\n").is_empty()
}

test "a choice of anything but a ram that's up for mating is refused, if she's up for mating" {
  cell = each("01", "2", "3", "4", "5", "6", "50", "99", "1 2", "”", "1\u{202e}", "1\u{7}1")
  rows = ["1,ram,50,,yes", "2,ram,,,no", "3,ewe,,,no", "4,wether,,,"].map(row => "{row},{cell}\n")
  others = "{rows.join("")}5,ewe,,,yes,\n"
  expect chosen_rams(others).is_empty()
  expect chosen_rams("{others}6,ewe,,,yes,{cell}\n") fails BadCell {
    line_number: 7,
    column: "chosen_ram",
    ..,
  }
}

test "two chosen_ram columns are refused only when choices are read" {
  text = "tag,sex,sire,dam,chosen_ram,{each("CHOSEN_RAM", "Chosen Ram", "chosen-ram")}\n"
  expect parse(text) fails records.Problem.repeated_column("chosen_ram")
  expect records.parse(text).is_empty()
}
