// How `flock plan` reads its own columns, which the other commands ignore.
import random
import server/scenarios { CommandResult, run_command }
import ../main { mate_warning, with_book }

// ## Headings

test "a column headed Chosen Ram has the choices" with scenarios {
  with_book("tag,sex,sire,dam,mate,Chosen Ram\n1,ram,,,yes,\n2,ram,,,yes,\n3,ewe,,,yes,2\n", () => {
    stdout = """
      1 ewe and 2 rams, with a limit of 0 over six generations
      Placed 1 of 1 ewe: average score 0, highest 0

      Ram 1: 0 ewes, capacity 5  [missing: sire of 1 in generation 1, and 1 more]

      Ram 2: 1 ewe, capacity 5  [missing: sire of 2 in generation 1, and 1 more]
        Ewe 3 (chosen): 0, no shared ancestor found  [missing: sire of 3 in generation 1, and 1 more]

      """
    expect run_command("plan in --limit 0 --capacity 5") == CommandResult { stdout }
  })
}

fn column_warning(number: Int) -> Text {
  "flock: warning: column {number} is ignored, as its heading isn't capacity or chosen_ram\n"
}

test "only plan warns that a column headed Capacity (ewes) is ignored" with scenarios {
  with_book("tag,sex,sire,dam,mate,Capacity (ewes)\n1,ram,,,yes,0\n3,ewe,,,yes,\n", () => {
    stdout = """
      1 ewe and 1 ram, with a limit of 0 over six generations
      Placed 1 of 1 ewe: average score 0, highest 0

      Ram 1: 1 ewe, capacity 5  [missing: sire of 1 in generation 1, and 1 more]
        Ewe 3: 0, no shared ancestor found  [missing: sire of 3 in generation 1, and 1 more]

      """
    expect run_command("plan in --limit 0 --capacity 5")
      == CommandResult { stdout, stderr: column_warning(6) }
    expect run_command("suggest in --limit 0").stderr == ""
    expect run_command("explain in 1 3").stderr == ""
  })
}

type Meaning = choices | capacities | near_miss | other

// Returns a heading in any case, perhaps with characters that can't be seen.
fn random_heading(edit rng: random.Rng, meaning: Meaning) -> Text {
  words: List<Text> = match meaning {
    :choices => ["chosen_ram", "chosen ram", "chosen-ram", "chosen\u{a0}ram"]
    :capacities => ["capacity"]
    :near_miss => ["chosen", "chosenram", "chosen  ram", "chosen\nram", "chosen\u{2011}ram"]
      + ["ram chosen", "unchosen", "chosen_ram2", "capacity (ewes)", "max_capacity", "capacity?"]
      + ["chosen capacity"]
    :other => ["", "ram", "choice", "chose n", "cap", "capacit", "notes"]
  }

  var heading = ""
  for character in words[rng.below(words.size)].chars {
    heading.add(if rng.below(2) == 0 { "{character}".upper_ascii() } else { "{character}" })
    if rng.below(30) == 0 { heading.add("\u{200b}") }
  }

  "\"{" ".repeat(rng.below(2))}{heading}{" ".repeat(rng.below(2))}\""
}

// Any column that's drawn would change the plan if it were read, as either kind.
test "a heading with chosen or capacity in it is obeyed or warned of, and no other is" (
  seed: u64,
  has_mates: Bool,
) with scenarios {
  var rng = random.new(seed)
  var meanings = List.filled_by(rng.below(6), _ => [Meaning.near_miss, :other][rng.below(2)])
  for used in [Meaning.choices, :capacities] {
    if rng.below(2) == 0 { meanings.insert(rng.below(meanings.size + 1), used) }
  }

  var header = "", expected: Text = if has_mates { "" } else { mate_warning }
  for at, meaning in meanings {
    header.add("{random_heading(edit rng, meaning)},")
    if meaning is :near_miss { expected.add(column_warning(at + 1)) }
  }

  rows = [("0,", "1,ram"), ("7,", "2,ram"), ("2,", "3,ewe")].map(
    ((cell, animal)) => "{cell.repeat(meanings.size)}{animal},,,yes\n"
  )
  with_book(
    "{header}tag,sex,sire,dam,{if has_mates { "mate" } else { "x" }}\n{rows.join("")}",
    () => {
      run = run_command("plan in --limit 0 --capacity 5")
      expect (run.exit_code, run.stderr) == (0, expected)
      expect run.stdout.contains("Ewe 3 (chosen)") == meanings.has(:choices)
      expect run.stdout.contains("capacity 7") == meanings.has(:capacities)
      expect run_command("plan in --limit 0 --capacity 5 --csv").stderr
        .starts_with("{expected}1 ewe")
    },
  )
}

// ## Faults

test "only plan rejects a bad capacity, or two columns of them" with scenarios {
  (text, message) = each(
    (
      "tag,sex,sire,dam,mate,capacity\n2,ewe,,,yes,\n1,ram,,,yes,2.5\n",
      `line 3: capacity is "2.5", but must be digits for 0 to 1,000,000, or blank`,
    ),
    (
      "tag,sex,sire,dam,mate,capacity,Capacity\n2,ewe,,,yes,,\n1,ram,,,yes,1,1\n",
      "the header has more than one column named capacity",
    ),
  )

  with_book(text, () => {
    expect run_command("plan in --limit 0 --capacity 80")
      == CommandResult { exit_code: 1, stderr: "flock: {message}\n" }

    stdout = """
      1 ewe and 1 ram, with a limit of 0 over six generations

      Ewe 2: 1 of 1 ram suitable  [missing: sire of 2 in generation 1, and 1 more]
        Ram 1: 0, no shared ancestor found  [missing: sire of 1 in generation 1, and 1 more]

      """
    expect run_command("suggest in --limit 0") == CommandResult { stdout }
    expect run_command("explain in 1 2").exit_code == 0
  })
}

test "plan rejects a choice of a ram that isn't up for mating, or of a mistyped tag"
    with scenarios {
  (rows, start) = each(
    ("1,ram,,,yes,\n2,ram,,,no,\n10,ewe,,,yes,2\n", `line 4: chosen_ram is "2"`),
    ("10,ewe,,,yes,007\n7,ram,,,yes,\n", `line 2: chosen_ram is "007"`),
  )

  with_book("tag,sex,sire,dam,mate,chosen_ram\n{rows}", () => {
    stderr = "flock: {start}, but must be a ram that's up for mating\n"
    expect run_command("plan in --limit 1/16 --capacity 5")
      == CommandResult { exit_code: 1, stderr }
  })
}

test "only plan rejects two chosen_ram columns" with scenarios {
  rows = "1,ram,,,yes,,\n10,ewe,,,yes,{each("1", "99")},1\n"
  with_book("tag,sex,sire,dam,mate,chosen_ram,chosen_ram\n{rows}", () => {
    stderr = "flock: the header has more than one column named chosen_ram\n"
    expect run_command("plan in --limit 1/16 --capacity 5")
      == CommandResult { exit_code: 1, stderr }

    stdout = """
      1 ewe and 1 ram, with a limit of 0 over six generations

      Ewe 10: 1 of 1 ram suitable  [missing: sire of 10 in generation 1, and 1 more]
        Ram 1: 0, no shared ancestor found  [missing: sire of 1 in generation 1, and 1 more]

      """
    expect run_command("suggest in --limit 0") == CommandResult { stdout }
    expect run_command("explain in 1 10").exit_code == 0
  })
}

// ## The order of faults and warnings

test "a bad choice is named before a loop, and a loop before a bad capacity" with scenarios {
  (choice, message) = each(
    ("99", `line 5: chosen_ram is "99", but must be a ram that's up for mating`),
    ("1", "2 is recorded as its own ancestor: 2, child of 3, child of 2"),
  )

  rows = "1,ram,,,yes,many,\n2,ram,3,,no,,\n3,ram,2,,no,,\n10,ewe,,,yes,,{choice}\n"
  with_book("tag,sex,sire,dam,mate,capacity,chosen_ram\n{rows}", () => {
    expect run_command("plan in --limit 1/16 --capacity 5")
      == CommandResult { exit_code: 1, stderr: "flock: {message}\n" }
  })
}

// A fault is in an extra heading or in a row. Its row goes above those of the faults that outrank
// it, so that the order of the lines can't be what decides.
test "each kind of fault is only named if the book has none that outranks it" with scenarios {
  ranked: List<(Text, Text, Text)> = [
    ("chosen_ram", "", "the header has more than one column named chosen_ram"),
    ("", "5,hen,,,,,", `line 6: sex is "hen", but must be ram, ewe, wether or blank`),
    ("", "4,ewe,,,yes,,9", `line 5: chosen_ram is "9", but must be a ram that's up for mating`),
    ("", "3,ram,3,,,,", "3 is recorded as its own ancestor: 3, child of 3"),
    ("capacity", "", "the header has more than one column named capacity"),
    ("", "1,m,,,y,x,", `line 2: capacity is "x", but must be digits for 0 to 1,000,000, or blank`),
  ]

  faults = ranked[each(0..ranked.size)..]
  headings = faults.map(((heading, _, _)) => ",{heading}").join("")
  rows = faults.map(((_, row, _)) => "{row}{",".repeat(faults.size)}\n").reversed().join("")
  (_, _, message) = faults[0]
  with_book("tag,sex,sire,dam,mate,capacity,chosen_ram{headings}\n{rows}", () => {
    expect run_command("plan in --limit 0 --capacity 5")
      == CommandResult { exit_code: 1, stderr: "flock: {message}\n" }
  })
}

test "the warning about mate comes first, then each column's, and then the summary" with scenarios {
  header = "\u{feff},,\r\nChosen by,tag,sex,sire,dam,chosen-ram,Capacity,Old capacity\r\n"
  rows = ",1,m,,,,1,9\r\n,2,male,,,,,0\r\n\r\nme,m\u{101}1,f,,,1,,\r\n,mai1,female,,,,,\r\n"
  with_book(header + rows, () => {
    summary = """
      2 ewes and 2 rams, with a limit of 0 over six generations
      Placed 2 of 2 ewes: average score 0, highest 0

      """
    expect run_command("plan in --limit 0 --capacity 5 --csv") == CommandResult {
      stdout: "ewe,ram,score,ewe_missing,ram_missing\nMAI1,2,0,1,1\nM\u{100}1,1,0,1,1\n",
      stderr: "{mate_warning}{column_warning(1)}{column_warning(8)}{summary}",
    }
  })
}

test "an ignored column is only warned of once the book is accepted, and before a clash"
    with scenarios {
  (rows, stderr) = each(
    ("3,ewe,3,,yes,,\n", "flock: 3 is the sire of 3, but a ewe elsewhere\n"),
    (
      "3,ewe,,,yes,9,\n",
      "flock: line 3: chosen_ram is \"9\", but must be a ram that's up for mating\n",
    ),
    (
      "3,ewe,1,,yes,1,\n",
      column_warning(7)
        + "flock: line 3: ewe 3 and her chosen ram 1 score 1/4 (25.00%), "
        + "which is above the limit of 0\n",
    ),
  )

  with_book("tag,sex,sire,dam,mate,chosen-ram,chosen by\n1,ram,,,yes,,\n{rows}", () => {
    expect run_command("plan in --limit 0 --capacity 5") == CommandResult { exit_code: 1, stderr }
  })
}
