// How the commands read a book, and what they reject it for.
import random
import server/scenarios { CommandResult, run_command }
import ../main { mate_warning, with_book, with_records }
import ../samples { book_with, random_sheep }

// ## Which cells name the same animal

test "a ewe isn't offered her sire when his tag is typed in two ways that look the same"
    with scenarios {
  (his_row, her_row) =
    each(("T\u{101}ne", "Ta\u{304}ne"), ("101", "101\u{200b}"), ("982 0001", "982\u{a0}0001"))

  text = "tag,sex,sire,dam\n{his_row},ram,,\nE1,ewe,{her_row},\n"
  with_book(text, () => {
    expect run_command("suggest in --limit 0").stdout.contains("Ewe E1: 0 of 1 ram suitable")
  })
}

test "#N/A, NONE, NULL and zeros relate no lambs, and are flagged as missing" with scenarios {
  rows = "1,ram,#N/A,0000,yes\n2,ewe,#N/A,none,yes\n3,ewe,NULL,000000000000000,yes\n"
  with_book("tag,sex,sire,dam,mate\n{rows}", () => {
    stdout = """
      2 ewes and 1 ram, with a limit of 0 over six generations

      Ewe 2: 1 of 1 ram suitable  [missing: sire of 2 in generation 1, and 1 more]
        Ram 1: 0, no shared ancestor found  [missing: sire of 1 in generation 1, and 1 more]

      Ewe 3: 1 of 1 ram suitable  [missing: sire of 3 in generation 1, and 1 more]
        Ram 1: 0, no shared ancestor found  [missing: sire of 1 in generation 1, and 1 more]

      """
    expect run_command("suggest in --limit 0") == CommandResult { stdout }
  })
}

test "a ditto mark for a parent rejects the book, whichever row it's on" with scenarios {
  (rows, start) = each(
    ("2,ewe,1,,yes\n3,ewe,\"\"\"\",,yes\n", "line 4: sire"),
    ("2,ewe,,,yes\n8,wether,1,2,no\n9,wether,1, ” ” ,no\n", "line 5: dam"),
  )

  with_book("tag,sex,sire,dam,mate\n1,ram,,,yes\n{rows}", () => {
    stderr = "flock: {start} is just ditto marks, so write the tag out\n"
    for arguments in ["plan in --limit 0 --capacity 5", "suggest in --limit 0", "explain in 1 2"] {
      expect run_command(arguments) == CommandResult { exit_code: 1, stderr }
    }
  })
}

// ## Dashes

test "a ewe's sire is the same ram with any dash, and a lone dash is no sire" with scenarios {
  rows =
    "A\u{2013}1,ram,\u{2014},,yes\n2,ewe,A\u{2011}1,,yes\n3,ewe,\u{2014},,yes\n4,ewe,a-1,,yes\n"
  with_book("tag,sex,sire,dam,mate\n{rows}", () => {
    stdout = """
      3 ewes and 1 ram, with a limit of 1/4 over six generations

      Ewe 2: 1 of 1 ram suitable  [missing: dam of 2 in generation 1, and 2 more]
        Ram A-1: 1/4 (25.00%), through A-1 (1/4)  [missing: sire of A-1 in generation 1, and 1 more]

      Ewe 3: 1 of 1 ram suitable  [missing: sire of 3 in generation 1, and 1 more]
        Ram A-1: 0, no shared ancestor found  [missing: sire of A-1 in generation 1, and 1 more]

      Ewe 4: 1 of 1 ram suitable  [missing: dam of 4 in generation 1, and 2 more]
        Ram A-1: 1/4 (25.00%), through A-1 (1/4)  [missing: sire of A-1 in generation 1, and 1 more]

      """
    expect run_command("suggest in --limit 1/4") == CommandResult { stdout }
  })
}

test "two rows whose tags differ only in a dash are rejected" with scenarios {
  with_book("tag,sex,sire,dam,mate\nA-1,ram,,,yes\nA\u{2212}1,ram,,,yes\n2,ewe,,,yes\n", () => {
    stderr = "flock: A-1 is recorded twice, on lines 2 and 3\n"
    expect run_command("suggest in --limit 0") == CommandResult { exit_code: 1, stderr }
  })
}

fn with_any_dashes(edit rng: random.Rng, text: Str) -> Text {
  dashes = "-\u{2010}\u{2011}\u{2012}\u{2013}\u{2014}\u{2015}\u{2212}".char_list()
  var swapped = ""
  for character in text.chars {
    swapped.push_char(if character == '-' { dashes[rng.below(dashes.size)] } else { character })
  }

  swapped
}

// A missing parent, and a ewe's cell if she has no chosen ram, are each a lone dash.
test "swapping dashes, in the book or on the command line, changes nothing that's printed" (
  seed: u64,
) with scenarios {
  var rng = random.new(seed), all = random_sheep(seed, 20)
  for edit sheep in all {
    sheep.tag += ["", "-", "-1", "--Ā", "-OF-THE-STUD"][rng.below(5)]
  }

  text = book_with(all, "chosen_ram", _ => {
    if rng.below(3) == 0 { all[2 * rng.below(10)].tag } else { "-" }
  })

  commands: List<(Text, Text, Int)> = [
    ("suggest in --limit 1/4", "", 0),
    ("plan in --limit 100% --capacity 10", "", 0),
    ("plan in --limit 100% --capacity 10 --csv", "", 0),
    ("explain in", "{all[18].tag} {all[19].tag}", 0),
    ("explain in", "{all[18].tag} no-such-ewe", 1),
  ]
  with_book(text, () => {
    for (command, pair, exit_code) in commands {
      scenarios.write_file("in", text)
      plain = run_command("{command} {pair}")
      expect plain.exit_code == exit_code

      scenarios.write_file("in", with_any_dashes(edit rng, text))
      expect run_command("{command} {with_any_dashes(edit rng, pair)}") == plain
    }
  })
}

test "a row's own tag can't be a lone dash, which is printed plainly" with scenarios {
  with_book("tag,sex,sire,dam\n{each("-", "\u{2014}")},ram,,\n", () => {
    stderr = "flock: line 2: tag is \"-\", but must be an animal's tag\n"
    expect run_command("suggest in --limit 0") == CommandResult { exit_code: 1, stderr }
  })
}

// ## Notes and stray quotes

test "a note may have a line break, and commas" with scenarios {
  note = "\"bought in 2024\ngood feet, teeth, wool, frame, temper\""
  with_book(
    "tag,sex,sire,dam,mate,notes\n1,ram,,,yes,{note}\n2,ewe,1,,yes,\n3,ewe,,,yes,\n",
    () => {
      stdout = """
        2 ewes and 1 ram, with a limit of 0 over six generations

        Ewe 2: 0 of 1 ram suitable  [missing: dam of 2 in generation 1, and 2 more]

        Ewe 3: 1 of 1 ram suitable  [missing: sire of 3 in generation 1, and 1 more]
          Ram 1: 0, no shared ancestor found  [missing: sire of 1 in generation 1, and 1 more]

        """
      expect run_command("suggest in --limit 0") == CommandResult { stdout }
    },
  )
}

test "a note may have a lone CR or a ditto mark, and a tag an apostrophe" with scenarios {
  rows = "O'B1,ram,,,yes,\"bought in 2024\rgood feet, teeth\"\n2,ewe,O'B1,,yes,\"\"\"\"\n"
  with_book("tag,sex,sire,dam,mate,notes\n{rows}3,ewe,,,yes,\n", () => {
    stdout = """
      2 ewes and 1 ram, with a limit of 0 over six generations

      Ewe 2: 0 of 1 ram suitable  [missing: dam of 2 in generation 1, and 2 more]

      Ewe 3: 1 of 1 ram suitable  [missing: sire of 3 in generation 1, and 1 more]
        Ram O'B1: 0, no shared ancestor found  [missing: sire of O'B1 in generation 1, and 1 more]

      """
    expect run_command("suggest in --limit 0") == CommandResult { stdout }
  })
}

test "a book with two stray quotes is rejected" with scenarios {
  text = "tag,notes,sex,sire,dam,mate\n1,bought,ram,,,yes\n2,\",ewe,1,,yes\n3,\",ewe,,,yes\n"
  with_book(text, () => {
    stderr = "flock: line 3: several rows seem to have run together, so look for a stray quote\n"
    for arguments in ["suggest in --limit 0", "explain in 1 2"] {
      expect run_command(arguments) == CommandResult { exit_code: 1, stderr }
    }
  })
}

test "two stray quotes are rejected when a lone CR ends the line between them" with scenarios {
  text = "tag,notes,sex,sire,dam,mate\n1,bought,ram,,,yes\n2,\",ewe,1,,yes\r3,\",ewe,,,yes\n"
  with_book(text, () => {
    stderr = "flock: line 3: several rows seem to have run together, so look for a stray quote\n"
    for arguments in ["suggest in --limit 0", "plan in --limit 0 --capacity 5", "explain in 1 2"] {
      expect run_command(arguments) == CommandResult { exit_code: 1, stderr }
    }
  })
}

// ## The mate column

// An empty row above the header gets the book read whole.
test "only suggest warns that there's no mate column, however the book is read" with scenarios {
  rows = "1,ram,,,no\n2,ewe,,,yes\n3,Wether,1,2,no\n4,,55,2,\n"
  with_book("{each("", "\n")}tag,sex,sire,dam,mating\n{rows}", () => {
    stdout = """
      1 ewe and 1 ram, with a limit of 0 over six generations

      Ewe 2: 1 of 1 ram suitable  [missing: sire of 2 in generation 1, and 1 more]
        Ram 1: 0, no shared ancestor found  [missing: sire of 1 in generation 1, and 1 more]

      """
    expect run_command("suggest in --limit 0") == CommandResult { stdout, stderr: mate_warning }
    expect run_command("explain in 1 2").stderr == ""
  })
}

test "a book with a mate column gets no warning, however it's read" with scenarios {
  with_book("{each("", "\n")}tag,sex,sire,dam, Mate\n1,ram,,,\n", () => {
    expect run_command("suggest in --limit 0").stderr == ""
  })
}

// ## Records that can't be true

test "rejected records give no suggestions" with scenarios {
  with_records("E1 - -; R1 R2 -; R2 R1 -", () => {
    stderr = "flock: R1 is recorded as its own ancestor: R1, child of R2, child of R1\n"
    expect run_command("suggest in --limit 0") == CommandResult { exit_code: 1, stderr }
  })
}

test "rejected records give no plan, and no warning" with scenarios {
  with_records("E1 - -; R1 R2 -; R2 R1 -", () => {
    stderr = "flock: R1 is recorded as its own ancestor: R1, child of R2, child of R1\n"
    expect run_command("plan in --limit 0 --capacity 1") == CommandResult { exit_code: 1, stderr }
  })
}

test "a wether or an unsexed lamb can't be a parent or up for mating" with scenarios {
  (rows, message) = each(
    (
      "W31,wether,,,no\n2,ewe,W31,,yes\n",
      "W31 is the sire of 2, but a wether or unsexed elsewhere",
    ),
    (
      "2,ewe,,,yes\nL44,,1,2,yes\n",
      "line 4: L44 is a wether or unsexed, so it can't be up for mating",
    ),
  )

  with_book("tag,sex,sire,dam,mate\n1,ram,,,yes\n{rows}", () => {
    for arguments in ["suggest in --limit 0", "explain in 1 2"] {
      expect run_command(arguments) == CommandResult { exit_code: 1, stderr: "flock: {message}\n" }
    }
  })
}
