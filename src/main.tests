// These tests run the real main on a simulated machine.
import random
import server/scenarios { CommandResult, run_command }
import ./samples { csv_of, entries_of, random_sheep, sibling_line }

fn with_book(text: Str, scene: fn()) {
  scenarios.run(main, autostart: false, files: [("in", text)], scene)
}

fn with_records(entries: Str, scene: fn()) { with_book(csv_of(entries), scene) }

const warning = "flock: warning: no column named mate, so every ram and ewe is up for mating\n"

const family = "E1 R1 EA; R1 RA EB; R2 RA EC; R3 RB -"

test "suggest lists the rams within the limit" with scenarios {
  with_records(family, () => {
    stdout = """
      1 ewe and 3 rams, with a limit of 1/16 over six generations

      Parents with no row (check these tags):
        dam EA
        dam EB
        dam EC
        sire RA
        sire RB

      Ewe E1: 2 of 3 rams suitable  [missing: sire of EA (no row) in generation 2, and 5 more]
        Ram R3: 0, no shared ancestor found  [missing: dam of R3 in generation 1, and 2 more]
        Ram R2: 1/16 (6.25%), through RA (1/16)  [missing: sire of RA (no row) in generation 2, and 3 more]

      """
    expect run_command("suggest in --limit 1/16") == CommandResult { stdout, stderr: warning }

    best = run_command("suggest in --limit 1/16 --top 1").stdout
    expect best.contains("2 of 3 rams suitable, best 1 listed")
    expect best.contains("Ram R3") and not best.contains("Ram R2")
  })
}

test "a reason names the three ancestors that add most" with scenarios {
  with_records(sibling_line(6), () => {
    expect run_command("suggest in --limit 100%").stdout.contains(
      "  Ram R6: 47/64 (~73.44%), through E5 (51/256), R5 (51/256), E4 (3/32) and 9 more\n"
    )
  })
}

test "explain scores any pair that's in the records" with scenarios {
  with_records(family, () => {
    expect run_command("explain in R1 E1").stdout.starts_with("Ram R1 with ewe E1: 1/4 (25.00%)\n")
    expect run_command("explain in R9 E1")
      == CommandResult { exit_code: 1, stderr: "flock: the records have no ram with the tag R9\n" }
  })
}

test "explain finds lambs that aren't up for mating, however their tags are typed" with scenarios {
  text = "tag,sex,sire,dam,mate\nR1,ram,R0,,no\nE1-OF-THE-STUD,ewe,R0,,no\n"
  scenarios.run(main, autostart: false, files: [("in", text)], () => {
    expect run_command("explain in r1 e1-of-the-stud").stdout
      .starts_with("Ram R1 with ewe E1-OF-THE-STUD: 1/8 (12.50%)\n")
  })
}

test "rejected records give no suggestions" with scenarios {
  with_records("E1 - -; R1 R2 -; R2 R1 -", () => {
    stderr = "flock: R1 is recorded as its own ancestor: R1, child of R2, child of R1\n"
    expect run_command("suggest in --limit 0") == CommandResult { exit_code: 1, stderr }
  })
}

test "a bad command line or a missing file exits with 2" with scenarios {
  with_records(family, () => {
    for arguments in ["", "suggest in", "suggest in --limit 5", "suggest in --limit 0 --top 0"] {
      expect run_command(arguments).exit_code == 2
    }

    expect run_command("suggest x --limit 0")
      == CommandResult { exit_code: 2, stderr: "flock: \"x\": no such file or folder\n" }
  })
}

test "a ewe isn't offered her sire when his tag is typed in two ways that look the same"
    with scenarios {
  (his_row, her_row) =
    each(("T\u{101}ne", "Ta\u{304}ne"), ("101", "101\u{200b}"), ("982 0001", "982\u{a0}0001"))

  text = "tag,sex,sire,dam\n{his_row},ram,,\nE1,ewe,{her_row},\n"
  scenarios.run(main, autostart: false, files: [("in", text)], () => {
    expect run_command("suggest in --limit 0").stdout.contains("Ewe E1: 0 of 1 ram suitable")
  })
}

const example: [u8] = embed "../example.csv"
const readme: [u8] = embed "../README.md"

test "the example gives the report that's in the README" with scenarios {
  scenarios.run(main, autostart: false, files: [("example.csv", example.utf8_lossy())], () => {
    report = run_command("suggest example.csv --limit 1/16").stdout
    indented =
      report.lines().map(line => if line.is_empty() { "" } else { "    {line}" }).join("\n")
    expect readme.contains("--limit 1/16\n{indented}\n\nThe limit")
  })
}

test "the example gives the plans that are in the README" with scenarios {
  (option, redirect) = each(("", ""), (" --csv", " 2> summary.txt"))
  scenarios.run(main, autostart: false, files: [("example.csv", example.utf8_lossy())], () => {
    command = "plan example.csv --limit 1/16 --capacity 1{option}"
    lines = run_command(command).stdout
    indented = lines.lines().map(line => if line.is_empty() { "" } else { "    {line}" }).join("\n")
    expect readme.contains("{command}{redirect}\n{indented}\n\n")
  })
}

test "a book with two stray quotes is rejected" with scenarios {
  text = "tag,notes,sex,sire,dam,mate\n1,bought,ram,,,yes\n2,\",ewe,1,,yes\n3,\",ewe,,,yes\n"
  with_book(text, () => {
    stderr = "flock: line 3: several rows seem to have run together, so look for a stray quote\n"
    for arguments in ["suggest in --limit 0", "explain in 1 2"] {
      expect run_command(arguments) == CommandResult { exit_code: 1, stderr }
    }
  })
}

test "a note may have a line break, and commas" with scenarios {
  note = "\"bought in 2024\ngood feet, teeth, wool, frame, temper\""
  with_book(
    "tag,sex,sire,dam,mate,notes\n1,ram,,,yes,{note}\n2,ewe,1,,yes,\n3,ewe,,,yes,\n",
    () => {
      stdout = """
        2 ewes and 1 ram, with a limit of 0 over six generations

        Ewe 2: 0 of 1 ram suitable  [missing: dam of 2 in generation 1, and 2 more]

        Ewe 3: 1 of 1 ram suitable  [missing: sire of 3 in generation 1, and 1 more]
          Ram 1: 0, no shared ancestor found  [missing: sire of 1 in generation 1, and 1 more]

        """
      expect run_command("suggest in --limit 0") == CommandResult { stdout }
    },
  )
}

test "#N/A, NONE, NULL and zeros relate no lambs, and are flagged as missing" with scenarios {
  rows = "1,ram,#N/A,0000,yes\n2,ewe,#N/A,none,yes\n3,ewe,NULL,000000000000000,yes\n"
  with_book("tag,sex,sire,dam,mate\n{rows}", () => {
    stdout = """
      2 ewes and 1 ram, with a limit of 0 over six generations

      Ewe 2: 1 of 1 ram suitable  [missing: sire of 2 in generation 1, and 1 more]
        Ram 1: 0, no shared ancestor found  [missing: sire of 1 in generation 1, and 1 more]

      Ewe 3: 1 of 1 ram suitable  [missing: sire of 3 in generation 1, and 1 more]
        Ram 1: 0, no shared ancestor found  [missing: sire of 1 in generation 1, and 1 more]

      """
    expect run_command("suggest in --limit 0") == CommandResult { stdout }
  })
}

test "a mistyped sire is listed, and stays a different animal" with scenarios {
  with_book("tag,sex,sire,dam,mate\n7,ram,,,yes\n20,ewe,007,,yes\n21,ewe,007,205,yes\n", () => {
    stdout = """
      2 ewes and 1 ram, with a limit of 0 over six generations

      Parents with no row (check these tags):
        sire 007
        dam 205

      Ewe 20: 1 of 1 ram suitable  [missing: dam of 20 in generation 1, and 2 more]
        Ram 7: 0, no shared ancestor found  [missing: sire of 7 in generation 1, and 1 more]

      Ewe 21: 1 of 1 ram suitable  [missing: sire of 007 (no row) in generation 2, and 3 more]
        Ram 7: 0, no shared ancestor found  [missing: sire of 7 in generation 1, and 1 more]

      """
    expect run_command("suggest in --limit 0") == CommandResult { stdout }
  })
}

test "a parent isn't listed if it's in the seventh generation, or behind no mate" with scenarios {
  text = """
    tag,sex,sire,dam,mate
    1,ram,2,,yes
    2,ram,3,,no
    3,ram,4,,no
    4,ram,5,,no
    5,ram,6,,no
    6,ram,7,600,no
    7,ram,700,,no
    8,ewe,1000,99,yes
    9,ewe,800,8,no

    """
  with_book(text, () => {
    stdout = """
      1 ewe and 1 ram, with a limit of 0 over six generations

      Parents with no row (check these tags):
        dam 99
        dam 600
        sire 1000

      Ewe 8: 1 of 1 ram suitable  [missing: sire of 1000 (no row) in generation 2, and 3 more]
        Ram 1: 0, no shared ancestor found  [missing: dam of 1 in generation 1, and 4 more]

      """
    expect run_command("suggest in --limit 0") == CommandResult { stdout }
  })
}

test "a wether or an unsexed lamb can't be a parent or up for mating" with scenarios {
  (rows, message) = each(
    (
      "W31,wether,,,no\n2,ewe,W31,,yes\n",
      "W31 is the sire of 2, but a wether or unsexed elsewhere",
    ),
    (
      "2,ewe,,,yes\nL44,,1,2,yes\n",
      "line 4: L44 is a wether or unsexed, so it can't be up for mating",
    ),
  )

  with_book("tag,sex,sire,dam,mate\n1,ram,,,yes\n{rows}", () => {
    for arguments in ["suggest in --limit 0", "explain in 1 2"] {
      expect run_command(arguments) == CommandResult { exit_code: 1, stderr: "flock: {message}\n" }
    }
  })
}

test "explain takes a wether or an unsexed lamb for neither a ram nor a ewe" with scenarios {
  with_book("tag,sex,sire,dam\n1,ram,,\n2,ewe,,\n3,{each("wether", "")},1,2\n", () => {
    for (pair, sex) in [("3 2", "ram"), ("1 3", "ewe")] {
      stderr = "flock: the records have no {sex} with the tag 3\n"
      expect run_command("explain in {pair}") == CommandResult { exit_code: 1, stderr }
    }
  })
}

// An empty row above the header gets the book read whole.
test "only suggest warns that there's no mate column, however the book is read" with scenarios {
  rows = "1,ram,,,no\n2,ewe,,,yes\n3,Wether,1,2,no\n4,,55,2,\n"
  with_book("{each("", "\n")}tag,sex,sire,dam,mating\n{rows}", () => {
    stdout = """
      1 ewe and 1 ram, with a limit of 0 over six generations

      Ewe 2: 1 of 1 ram suitable  [missing: sire of 2 in generation 1, and 1 more]
        Ram 1: 0, no shared ancestor found  [missing: sire of 1 in generation 1, and 1 more]

      """
    expect run_command("suggest in --limit 0") == CommandResult { stdout, stderr: warning }
    expect run_command("explain in 1 2").stderr == ""
  })
}

test "a book with a mate column gets no warning, however it's read" with scenarios {
  with_book("{each("", "\n")}tag,sex,sire,dam, Mate\n1,ram,,,\n", () => {
    expect run_command("suggest in --limit 0").stderr == ""
  })
}

test "plan moves a ewe from her best ram, so that another can be placed" with scenarios {
  text = """
    tag,sex,sire,dam,mate
    1,ram,50,,yes
    2,ram,51,,yes
    10,ewe,51,,yes
    11,ewe,2,,yes

    """
  with_book(text, () => {
    stdout = """
      2 ewes and 2 rams, with a limit of 1/8 over six generations
      Placed 2 of 2 ewes: average score 1/16 (6.25%), highest 1/8 (12.50%)

      Parents with no row (check these tags):
        sire 50
        sire 51

      Ram 1: 1 ewe, capacity 1  [missing: dam of 1 in generation 1, and 2 more]
        Ewe 11: 0, no shared ancestor found  [missing: dam of 11 in generation 1, and 3 more]

      Ram 2: 1 ewe, capacity 1  [missing: dam of 2 in generation 1, and 2 more]
        Ewe 10: 1/8 (12.50%), through 51 (1/8)  [missing: dam of 10 in generation 1, and 2 more]

      """
    expect run_command("plan in --limit 1/8 --capacity 1") == CommandResult { stdout }
  })
}

test "plan finds the lowest total, within each ram's own capacity" with scenarios {
  text = """
    tag,sex,sire,dam,mate,capacity
    1,ram,50,,yes,1
    2,ram,,,yes,
    60,ram,2,,no,
    61,ewe,60,,no,
    62,ewe,50,,no,
    10,ewe,,61,yes,
    11,ewe,60,,yes,
    12,ewe,,62,yes,

    """
  with_book(text, () => {
    stdout = """
      3 ewes and 2 rams, with a limit of 1/8 over six generations
      Placed 3 of 3 ewes: average score 1/48 (~2.08%), highest 1/16 (6.25%)

      Parents with no row (check these tags):
        sire 50

      Ram 1: 1 ewe, capacity 1  [missing: dam of 1 in generation 1, and 2 more]
        Ewe 11: 0, no shared ancestor found  [missing: dam of 11 in generation 1, and 3 more]

      Ram 2: 2 ewes, capacity 2  [missing: sire of 2 in generation 1, and 1 more]
        Ewe 10: 1/16 (6.25%), through 2 (1/16)  [missing: sire of 10 in generation 1, and 4 more]
        Ewe 12: 0, no shared ancestor found  [missing: sire of 12 in generation 1, and 3 more]

      """
    expect run_command("plan in --limit 1/8 --capacity 2") == CommandResult { stdout }
  })
}

test "plan makes the mobs as even as the scores allow" with scenarios {
  text = """
    tag,sex,sire,dam
    1,ram,,
    2,ram,50,
    10,ewe,2,
    11,ewe,50,
    12,ewe,50,
    13,ewe,,
    W1,wether,1,13

    """
  with_book(text, () => {
    stdout = """
      4 ewes and 2 rams, with a limit of 1/4 over six generations
      Placed 4 of 4 ewes: average score 0, highest 0

      Parents with no row (check these tags):
        sire 50

      Ram 1: 3 ewes, capacity 1,000  [missing: sire of 1 in generation 1, and 1 more]
        Ewe 10: 0, no shared ancestor found  [missing: dam of 10 in generation 1, and 3 more]
        Ewe 11: 0, no shared ancestor found  [missing: dam of 11 in generation 1, and 2 more]
        Ewe 12: 0, no shared ancestor found  [missing: dam of 12 in generation 1, and 2 more]

      Ram 2: 1 ewe, capacity 1,000  [missing: dam of 2 in generation 1, and 2 more]
        Ewe 13: 0, no shared ancestor found  [missing: sire of 13 in generation 1, and 1 more]

      """
    expect run_command("plan in --limit 1/4 --capacity 1000")
      == CommandResult { stdout, stderr: warning }
  })
}

test "plan shows an empty mob, and why each ewe is unplaced" with scenarios {
  text = """
    tag,sex,sire,dam,mate,capacity
    1,ram,50,,yes,
    2,ram,50,,yes,0
    3,ram,,,no,sold
    9,ewe,50,,yes,
    10,ewe,1,,yes,
    11,ewe,3,,yes,n/a
    12,ewe,,9,yes,

    """
  with_book(text, () => {
    stdout = """
      4 ewes and 2 rams, with a limit of 1/16 over six generations
      Placed 1 of 4 ewes: average score 0, highest 0

      Parents with no row (check these tags):
        sire 50

      Ram 1: 1 ewe, capacity 1  [missing: dam of 1 in generation 1, and 2 more]
        Ewe 11: 0, no shared ancestor found  [missing: dam of 11 in generation 1, and 2 more]

      Ram 2: 0 ewes, capacity 0  [missing: dam of 2 in generation 1, and 2 more]

      Not placed:
        Ewe 9: no suitable ram  [missing: dam of 9 in generation 1, and 2 more]
        Ewe 10: every suitable ram is full  [missing: dam of 10 in generation 1, and 3 more]
        Ewe 12: every suitable ram is full  [missing: sire of 12 in generation 1, and 3 more]

      """
    expect run_command("plan in --limit 1/16 --capacity 1") == CommandResult { stdout }
  })
}

test "a plan that places no ewe has no average" with scenarios {
  text = """
    tag,sex,sire,dam,mate
    2,ewe,,,yes

    """
  with_book(text, () => {
    stdout = """
      1 ewe and 0 rams, with a limit of 0 over six generations
      Placed 0 of 1 ewe

      Not placed:
        Ewe 2: no suitable ram  [missing: sire of 2 in generation 1, and 1 more]

      """
    expect run_command("plan in --limit 0 --capacity 1") == CommandResult { stdout }
  })
}

test "only plan rejects a bad capacity, or two columns of them" with scenarios {
  (text, message) = each(
    (
      "tag,sex,sire,dam,mate,capacity\n2,ewe,,,yes,\n1,ram,,,yes,2.5\n",
      `line 3: capacity is "2.5", but must be digits for 0 to 1,000,000, or blank`,
    ),
    (
      "tag,sex,sire,dam,mate,capacity,Capacity\n2,ewe,,,yes,,\n1,ram,,,yes,1,1\n",
      "the header has more than one column named capacity",
    ),
  )

  with_book(text, () => {
    expect run_command("plan in --limit 0 --capacity 80")
      == CommandResult { exit_code: 1, stderr: "flock: {message}\n" }

    stdout = """
      1 ewe and 1 ram, with a limit of 0 over six generations

      Ewe 2: 1 of 1 ram suitable  [missing: sire of 2 in generation 1, and 1 more]
        Ram 1: 0, no shared ancestor found  [missing: sire of 1 in generation 1, and 1 more]

      """
    expect run_command("suggest in --limit 0") == CommandResult { stdout }
    expect run_command("explain in 1 2").exit_code == 0
  })
}

test "plan needs a file, a limit and a capacity from 1 to 1,000,000" with scenarios {
  with_records(family, () => {
    for capacity in ["", "--capacity 0", "--capacity 1000001", "--capacity 2.5"] {
      expect run_command("plan in --limit 0 {capacity}").exit_code == 2
    }

    expect run_command("plan in --capacity 1").exit_code == 2
    expect run_command("plan x --limit 0 --capacity 1").exit_code == 2
    expect run_command("plan in --limit 0 --capacity 1000000").stdout.contains("capacity 1,000,000")
  })
}

test "rejected records give no plan, and no warning" with scenarios {
  with_records("E1 - -; R1 R2 -; R2 R1 -", () => {
    stderr = "flock: R1 is recorded as its own ancestor: R1, child of R2, child of R1\n"
    expect run_command("plan in --limit 0 --capacity 1") == CommandResult { exit_code: 1, stderr }
  })
}

test "plan --csv has a row for each ewe, and its summary goes to standard error" with scenarios {
  text = """
    tag,sex,sire,dam,mate,capacity
    1,ram,50,51,yes,
    9,ewe,50,,no,
    "A,7",ewe,,9,yes,
    10,ewe,1,9,yes,
    11,ewe,60,61,yes,

    """
  with_book(text, () => {
    stdout = """
      ewe,ram,score,ewe_missing,ram_missing
      10,,,2,
      11,1,0,2,2
      "A,7",1,0.0625,1,2

      """
    stderr = """
      3 ewes and 1 ram, with a limit of 6.25% over six generations
      Placed 2 of 3 ewes: average score 1/32 (~3.13%), highest 1/16 (6.25%)

      Parents with no row (check these tags):
        sire 50
        dam 51
        sire 60
        dam 61

      """
    expect run_command("plan in --limit 6.25% --capacity 5 --csv")
      == CommandResult { stdout, stderr }
  })
}

test "plan --csv quotes a tag only if it has a comma or a quote, and warns first" with scenarios {
  tags: List<Text> = ["#1", "=1", "1 2", "1;2", "7/20", `"1""2"`, "TĀNE"]
  rows = tags.map(tag => "{tag},ewe,,\n")
  with_book("tag,sex,sire,dam\n\"R,1\",ram,,\n{rows.join("")}", () => {
    lines = [0, 1, 2, 5, 3, 4, 6].map(at => "{tags[at]},\"R,1\",0,1,1\n")
    top = "7 ewes and 1 ram, with a limit of 0 over six generations\n"
    expect run_command("plan in --csv --limit 0 --capacity 7") == CommandResult {
      stdout: "ewe,ram,score,ewe_missing,ram_missing\n{lines.join("")}",
      stderr: "{warning}{top}Placed 7 of 7 ewes: average score 0, highest 0\n",
    }
  })
}

test "a chosen ewe is marked, and stays with her ram though another would score lower"
    with scenarios {
  text = """
    tag,sex,sire,dam,mate,chosen_ram
    1,ram,50,,yes,
    2,ram,,,yes,
    8,ewe,50,,no,
    10,ewe,,8,yes,1
    11,ewe,,,yes,

    """
  with_book(text, () => {
    stdout = """
      2 ewes and 2 rams, with a limit of 1/8 over six generations
      Placed 2 of 2 ewes: average score 1/32 (~3.13%), highest 1/16 (6.25%)

      Parents with no row (check these tags):
        sire 50

      Ram 1: 1 ewe, capacity 2  [missing: dam of 1 in generation 1, and 2 more]
        Ewe 10 (chosen): 1/16 (6.25%), through 50 (1/16)  [missing: sire of 10 in generation 1, and 3 more]

      Ram 2: 1 ewe, capacity 2  [missing: sire of 2 in generation 1, and 1 more]
        Ewe 11: 0, no shared ancestor found  [missing: sire of 11 in generation 1, and 1 more]

      """
    expect run_command("plan in --limit 1/8 --capacity 2") == CommandResult { stdout }
  })
}

test "a choice stands though another ewe then goes unplaced" with scenarios {
  text = """
    tag,sex,sire,dam,mate,capacity,chosen_ram
    1,ram,,,yes,1,
    2,ram,,,yes,,
    10,ewe,2,,yes,,
    11,ewe,,,yes,,1

    """
  with_book(text, () => {
    stdout = """
      2 ewes and 2 rams, with a limit of 1/16 over six generations
      Placed 1 of 2 ewes: average score 0, highest 0

      Ram 1: 1 ewe, capacity 1  [missing: sire of 1 in generation 1, and 1 more]
        Ewe 11 (chosen): 0, no shared ancestor found  [missing: sire of 11 in generation 1, and 1 more]

      Ram 2: 0 ewes, capacity 5  [missing: sire of 2 in generation 1, and 1 more]

      Not placed:
        Ewe 10: every suitable ram is full  [missing: dam of 10 in generation 1, and 2 more]

      """
    expect run_command("plan in --limit 1/16 --capacity 5") == CommandResult { stdout }
  })
}

test "chosen ewes count in their mob's size, and keep their places in tag order" with scenarios {
  text = """
    tag,sex,sire,dam,mate,chosen_ram
    13,ewe,,,yes,1
    12,ewe,,,yes,
    11,ewe,,,yes,1
    10,ewe,2,,yes,
    9,ewe,,,yes,1
    14,ewe,,,yes,
    2,ram,,,yes,
    1,ram,,,yes,

    """
  with_book(text, () => {
    stdout = """
      6 ewes and 2 rams, with a limit of 1/4 over six generations
      Placed 6 of 6 ewes: average score 0, highest 0

      Ram 1: 4 ewes, capacity 10  [missing: sire of 1 in generation 1, and 1 more]
        Ewe 9 (chosen): 0, no shared ancestor found  [missing: sire of 9 in generation 1, and 1 more]
        Ewe 10: 0, no shared ancestor found  [missing: dam of 10 in generation 1, and 2 more]
        Ewe 11 (chosen): 0, no shared ancestor found  [missing: sire of 11 in generation 1, and 1 more]
        Ewe 13 (chosen): 0, no shared ancestor found  [missing: sire of 13 in generation 1, and 1 more]

      Ram 2: 2 ewes, capacity 10  [missing: sire of 2 in generation 1, and 1 more]
        Ewe 12: 0, no shared ancestor found  [missing: sire of 12 in generation 1, and 1 more]
        Ewe 14: 0, no shared ancestor found  [missing: sire of 14 in generation 1, and 1 more]

      """
    expect run_command("plan in --limit 1/4 --capacity 10") == CommandResult { stdout }
  })
}

test "plan --csv keeps a choice, in the same columns" with scenarios {
  text = """
    tag,sex,sire,dam,mate,Chosen_Ram
    A1,ram,50,,yes,sold
    B2,ram,,,yes,
    8,ewe,50,,no,99
    10,ewe,,8,yes, a1 
    11,ewe,50,,yes,#N/A
    12,ewe,,8,yes,0

    """
  with_book(text, () => {
    stdout = """
      ewe,ram,score,ewe_missing,ram_missing
      10,A1,0.0625,1,1
      11,B2,0,1,1
      12,B2,0,1,1

      """
    stderr = """
      3 ewes and 2 rams, with a limit of 12.5% over six generations
      Placed 3 of 3 ewes: average score 1/48 (~2.08%), highest 1/16 (6.25%)

      Parents with no row (check these tags):
        sire 50

      """
    expect run_command("plan in --limit 12.5% --capacity 3 --csv")
      == CommandResult { stdout, stderr }
  })
}

test "plan rejects a choice of a ram that isn't up for mating, or of a mistyped tag"
    with scenarios {
  (rows, start) = each(
    ("1,ram,,,yes,\n2,ram,,,no,\n10,ewe,,,yes,2\n", `line 4: chosen_ram is "2"`),
    ("10,ewe,,,yes,007\n7,ram,,,yes,\n", `line 2: chosen_ram is "007"`),
  )

  with_book("tag,sex,sire,dam,mate,chosen_ram\n{rows}", () => {
    stderr = "flock: {start}, but must be a ram that's up for mating\n"
    expect run_command("plan in --limit 1/16 --capacity 5")
      == CommandResult { exit_code: 1, stderr }
  })
}

test "only plan rejects two chosen_ram columns" with scenarios {
  rows = "1,ram,,,yes,,\n10,ewe,,,yes,{each("1", "99")},1\n"
  with_book("tag,sex,sire,dam,mate,chosen_ram,chosen_ram\n{rows}", () => {
    stderr = "flock: the header has more than one column named chosen_ram\n"
    expect run_command("plan in --limit 1/16 --capacity 5")
      == CommandResult { exit_code: 1, stderr }

    stdout = """
      1 ewe and 1 ram, with a limit of 0 over six generations

      Ewe 10: 1 of 1 ram suitable  [missing: sire of 10 in generation 1, and 1 more]
        Ram 1: 0, no shared ancestor found  [missing: sire of 1 in generation 1, and 1 more]

      """
    expect run_command("suggest in --limit 0") == CommandResult { stdout }
    expect run_command("explain in 1 10").exit_code == 0
  })
}

test "a choice above the limit or over a capacity gives no plan, in either form" with scenarios {
  (own, options, message) = each(
    (
      "",
      "--limit 24.99% --capacity 2",
      "line 5: ewe 10 and her chosen ram 1 score 1/4 (25.00%), which is above the limit of 24.99%",
    ),
    ("", "--limit 1/4 --capacity 1", "line 4: ram 1 is chosen for 2 ewes, but his capacity is 1"),
    ("0", "--limit 1/4 --capacity 2", "line 4: ram 1 is chosen for 2 ewes, but his capacity is 0"),
  )

  rows = "1,ram,,,yes,{own},\n2,ram,,,yes,9,\n9,ewe,,,yes,,1\n10,ewe,1,,yes,,1\n"
  with_book("tag,sex,sire,dam,mate,capacity,chosen_ram\n{rows}", () => {
    expect run_command("plan in {options}{each("", " --csv")}")
      == CommandResult { exit_code: 1, stderr: "flock: {message}\n" }
  })
}

test "choices stand if they're just at the limit and the ram's own capacity" with scenarios {
  rows = "1,ram,,,2,\n2,ram,,,9,\n9,ewe,,,,1\n10,ewe,1,,,1\n11,wether,,,,sold\n"
  with_book("tag,sex,sire,dam,capacity,chosen_ram\n{rows}", () => {
    expect run_command("plan in --limit 1/4 --capacity 1 --csv").stdout
      == "ewe,ram,score,ewe_missing,ram_missing\n9,1,0,1,1\n10,1,0.25,1,1\n"
  })
}

test "a ditto mark for a parent rejects the book, whichever row it's on" with scenarios {
  (rows, start) = each(
    ("2,ewe,1,,yes\n3,ewe,\"\"\"\",,yes\n", "line 4: sire"),
    ("2,ewe,,,yes\n8,wether,1,2,no\n9,wether,1, ” ” ,no\n", "line 5: dam"),
  )

  with_book("tag,sex,sire,dam,mate\n1,ram,,,yes\n{rows}", () => {
    stderr = "flock: {start} is just ditto marks, so write the tag out\n"
    for arguments in ["plan in --limit 0 --capacity 5", "suggest in --limit 0", "explain in 1 2"] {
      expect run_command(arguments) == CommandResult { exit_code: 1, stderr }
    }
  })
}

test "a column headed Chosen Ram has the choices" with scenarios {
  with_book("tag,sex,sire,dam,mate,Chosen Ram\n1,ram,,,yes,\n2,ram,,,yes,\n3,ewe,,,yes,2\n", () => {
    stdout = """
      1 ewe and 2 rams, with a limit of 0 over six generations
      Placed 1 of 1 ewe: average score 0, highest 0

      Ram 1: 0 ewes, capacity 5  [missing: sire of 1 in generation 1, and 1 more]

      Ram 2: 1 ewe, capacity 5  [missing: sire of 2 in generation 1, and 1 more]
        Ewe 3 (chosen): 0, no shared ancestor found  [missing: sire of 3 in generation 1, and 1 more]

      """
    expect run_command("plan in --limit 0 --capacity 5") == CommandResult { stdout }
  })
}

fn column_warning(number: Int) -> Text {
  "flock: warning: column {number} is ignored, as its heading isn't capacity or chosen_ram\n"
}

test "only plan warns that a column headed Capacity (ewes) is ignored" with scenarios {
  with_book("tag,sex,sire,dam,mate,Capacity (ewes)\n1,ram,,,yes,0\n3,ewe,,,yes,\n", () => {
    stdout = """
      1 ewe and 1 ram, with a limit of 0 over six generations
      Placed 1 of 1 ewe: average score 0, highest 0

      Ram 1: 1 ewe, capacity 5  [missing: sire of 1 in generation 1, and 1 more]
        Ewe 3: 0, no shared ancestor found  [missing: sire of 3 in generation 1, and 1 more]

      """
    expect run_command("plan in --limit 0 --capacity 5")
      == CommandResult { stdout, stderr: column_warning(6) }
    expect run_command("suggest in --limit 0").stderr == ""
    expect run_command("explain in 1 3").stderr == ""
  })
}

type Meaning = choices | capacities | near_miss | other

// Returns a heading in any case, perhaps with characters that can't be seen.
fn random_heading(edit rng: random.Rng, meaning: Meaning) -> Text {
  words: List<Text> = match meaning {
    :choices => ["chosen_ram", "chosen ram", "chosen-ram", "chosen\u{a0}ram"]
    :capacities => ["capacity"]
    :near_miss => ["chosen", "chosenram", "chosen  ram", "chosen\nram", "chosen\u{2011}ram"]
      + ["ram chosen", "unchosen", "chosen_ram2", "capacity (ewes)", "max_capacity", "capacity?"]
      + ["chosen capacity"]
    :other => ["", "ram", "choice", "chose n", "cap", "capacit", "notes"]
  }

  var heading = ""
  for character in words[rng.below(words.size)].chars {
    heading.add(if rng.below(2) == 0 { "{character}".upper_ascii() } else { "{character}" })
    if rng.below(30) == 0 { heading.add("\u{200b}") }
  }

  "\"{" ".repeat(rng.below(2))}{heading}{" ".repeat(rng.below(2))}\""
}

// Any column that's drawn would change the plan if it were read, as either kind.
test "a heading with chosen or capacity in it is obeyed or warned of, and no other is" (
  seed: u64,
  has_mates: Bool,
) with scenarios {
  var rng = random.new(seed)
  var meanings = List.filled_by(rng.below(6), _ => [Meaning.near_miss, :other][rng.below(2)])
  for used in [Meaning.choices, :capacities] {
    if rng.below(2) == 0 { meanings.insert(rng.below(meanings.size + 1), used) }
  }

  var header = "", expected: Text = if has_mates { "" } else { warning }
  for at, meaning in meanings {
    header.add("{random_heading(edit rng, meaning)},")
    if meaning is :near_miss { expected.add(column_warning(at + 1)) }
  }

  rows = [("0,", "1,ram"), ("7,", "2,ram"), ("2,", "3,ewe")].map(
    ((cell, animal)) => "{cell.repeat(meanings.size)}{animal},,,yes\n"
  )
  with_book(
    "{header}tag,sex,sire,dam,{if has_mates { "mate" } else { "x" }}\n{rows.join("")}",
    () => {
      run = run_command("plan in --limit 0 --capacity 5")
      expect (run.exit_code, run.stderr) == (0, expected)
      expect run.stdout.contains("Ewe 3 (chosen)") == meanings.has(:choices)
      expect run.stdout.contains("capacity 7") == meanings.has(:capacities)
      expect run_command("plan in --limit 0 --capacity 5 --csv").stderr
        .starts_with("{expected}1 ewe")
    },
  )
}

test "an ignored column is only warned of once the book is accepted, and before a clash"
    with scenarios {
  (rows, stderr) = each(
    ("3,ewe,3,,yes,,\n", "flock: 3 is the sire of 3, but a ewe elsewhere\n"),
    (
      "3,ewe,,,yes,9,\n",
      "flock: line 3: chosen_ram is \"9\", but must be a ram that's up for mating\n",
    ),
    (
      "3,ewe,1,,yes,1,\n",
      column_warning(7)
        + "flock: line 3: ewe 3 and her chosen ram 1 score 1/4 (25.00%), "
        + "which is above the limit of 0\n",
    ),
  )

  with_book("tag,sex,sire,dam,mate,chosen-ram,chosen by\n1,ram,,,yes,,\n{rows}", () => {
    expect run_command("plan in --limit 0 --capacity 5") == CommandResult { exit_code: 1, stderr }
  })
}

test "a ewe's sire is the same ram with any dash, and a lone dash is no sire" with scenarios {
  rows =
    "A\u{2013}1,ram,\u{2014},,yes\n2,ewe,A\u{2011}1,,yes\n3,ewe,\u{2014},,yes\n4,ewe,a-1,,yes\n"
  with_book("tag,sex,sire,dam,mate\n{rows}", () => {
    stdout = """
      3 ewes and 1 ram, with a limit of 1/4 over six generations

      Ewe 2: 1 of 1 ram suitable  [missing: dam of 2 in generation 1, and 2 more]
        Ram A-1: 1/4 (25.00%), through A-1 (1/4)  [missing: sire of A-1 in generation 1, and 1 more]

      Ewe 3: 1 of 1 ram suitable  [missing: sire of 3 in generation 1, and 1 more]
        Ram A-1: 0, no shared ancestor found  [missing: sire of A-1 in generation 1, and 1 more]

      Ewe 4: 1 of 1 ram suitable  [missing: dam of 4 in generation 1, and 2 more]
        Ram A-1: 1/4 (25.00%), through A-1 (1/4)  [missing: sire of A-1 in generation 1, and 1 more]

      """
    expect run_command("suggest in --limit 1/4") == CommandResult { stdout }
  })
}

test "two rows whose tags differ only in a dash are rejected" with scenarios {
  with_book("tag,sex,sire,dam,mate\nA-1,ram,,,yes\nA\u{2212}1,ram,,,yes\n2,ewe,,,yes\n", () => {
    stderr = "flock: A-1 is recorded twice, on lines 2 and 3\n"
    expect run_command("suggest in --limit 0") == CommandResult { exit_code: 1, stderr }
  })
}

fn with_any_dashes(edit rng: random.Rng, text: Str) -> Text {
  dashes = "-\u{2010}\u{2011}\u{2012}\u{2013}\u{2014}\u{2015}\u{2212}".char_list()
  var swapped = ""
  for character in text.chars {
    swapped.push_char(if character == '-' { dashes[rng.below(dashes.size)] } else { character })
  }

  swapped
}

// A missing parent, and a ewe's cell if she has no chosen ram, are each a lone dash.
test "swapping dashes, in the book or on the command line, changes nothing that's printed" (
  seed: u64,
) with scenarios {
  var rng = random.new(seed), all = random_sheep(seed, 20)
  for edit sheep in all {
    sheep.tag += ["", "-", "-1", "--Ā", "-OF-THE-STUD"][rng.below(5)]
  }

  var text = "tag,sex,sire,dam,chosen_ram\n"
  for row in csv_of(entries_of(all)).lines()[1..] {
    text.add("{row},{if rng.below(3) == 0 { all[2 * rng.below(10)].tag } else { "-" }}\n")
  }

  commands: List<(Text, Text, Int)> = [
    ("suggest in --limit 1/4", "", 0),
    ("plan in --limit 100% --capacity 10", "", 0),
    ("plan in --limit 100% --capacity 10 --csv", "", 0),
    ("explain in", "{all[18].tag} {all[19].tag}", 0),
    ("explain in", "{all[18].tag} no-such-ewe", 1),
  ]
  with_book(text, () => {
    for (command, pair, exit_code) in commands {
      scenarios.write_file("in", text)
      plain = run_command("{command} {pair}")
      expect plain.exit_code == exit_code

      scenarios.write_file("in", with_any_dashes(edit rng, text))
      expect run_command("{command} {with_any_dashes(edit rng, pair)}") == plain
    }
  })
}

test "a row's own tag can't be a lone dash, which is printed plainly" with scenarios {
  with_book("tag,sex,sire,dam\n{each("-", "\u{2014}")},ram,,\n", () => {
    stderr = "flock: line 2: tag is \"-\", but must be an animal's tag\n"
    expect run_command("suggest in --limit 0") == CommandResult { exit_code: 1, stderr }
  })
}

test "two stray quotes are rejected when a lone CR ends the line between them" with scenarios {
  text = "tag,notes,sex,sire,dam,mate\n1,bought,ram,,,yes\n2,\",ewe,1,,yes\r3,\",ewe,,,yes\n"
  with_book(text, () => {
    stderr = "flock: line 3: several rows seem to have run together, so look for a stray quote\n"
    for arguments in ["suggest in --limit 0", "plan in --limit 0 --capacity 5", "explain in 1 2"] {
      expect run_command(arguments) == CommandResult { exit_code: 1, stderr }
    }
  })
}

test "a note may have a lone CR or a ditto mark, and a tag an apostrophe" with scenarios {
  rows = "O'B1,ram,,,yes,\"bought in 2024\rgood feet, teeth\"\n2,ewe,O'B1,,yes,\"\"\"\"\n"
  with_book("tag,sex,sire,dam,mate,notes\n{rows}3,ewe,,,yes,\n", () => {
    stdout = """
      2 ewes and 1 ram, with a limit of 0 over six generations

      Ewe 2: 0 of 1 ram suitable  [missing: dam of 2 in generation 1, and 2 more]

      Ewe 3: 1 of 1 ram suitable  [missing: sire of 3 in generation 1, and 1 more]
        Ram O'B1: 0, no shared ancestor found  [missing: sire of O'B1 in generation 1, and 1 more]

      """
    expect run_command("suggest in --limit 0") == CommandResult { stdout }
  })
}
