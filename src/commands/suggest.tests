// What `flock suggest` prints.
import server/scenarios { CommandResult, run_command }
import ../main { family, mate_warning, with_book, with_records }
import ../samples { sibling_line }

// ## A ewe's list

test "suggest lists the rams within the limit" with scenarios {
  with_records(family, () => {
    stdout = """
      1 ewe and 3 rams, with a limit of 1/16 over six generations

      Parents with no row (check these tags):
        dam EA
        dam EB
        dam EC
        sire RA
        sire RB

      Ewe E1: 2 of 3 rams suitable  [missing: sire of EA (no row) in generation 2, and 5 more]
        Ram R3: 0, no shared ancestor found  [missing: dam of R3 in generation 1, and 2 more]
        Ram R2: 1/16 (6.25%), through RA (1/16)  [missing: sire of RA (no row) in generation 2, and 3 more]

      """
    expect run_command("suggest in --limit 1/16") == CommandResult { stdout, stderr: mate_warning }

    best = run_command("suggest in --limit 1/16 --top 1").stdout
    expect best.contains("2 of 3 rams suitable, best 1 listed")
    expect best.contains("Ram R3") and not best.contains("Ram R2")
  })
}

test "a reason names the three ancestors that add most" with scenarios {
  with_records(sibling_line(6), () => {
    expect run_command("suggest in --limit 100%").stdout.contains(
      "  Ram R6: 47/64 (~73.44%), through E5 (51/256), R5 (51/256), E4 (3/32) and 9 more\n"
    )
  })
}

// ## Parents with no row

test "a mistyped sire is listed, and stays a different animal" with scenarios {
  with_book("tag,sex,sire,dam,mate\n7,ram,,,yes\n20,ewe,007,,yes\n21,ewe,007,205,yes\n", () => {
    stdout = """
      2 ewes and 1 ram, with a limit of 0 over six generations

      Parents with no row (check these tags):
        sire 007
        dam 205

      Ewe 20: 1 of 1 ram suitable  [missing: dam of 20 in generation 1, and 2 more]
        Ram 7: 0, no shared ancestor found  [missing: sire of 7 in generation 1, and 1 more]

      Ewe 21: 1 of 1 ram suitable  [missing: sire of 007 (no row) in generation 2, and 3 more]
        Ram 7: 0, no shared ancestor found  [missing: sire of 7 in generation 1, and 1 more]

      """
    expect run_command("suggest in --limit 0") == CommandResult { stdout }
  })
}

test "a parent isn't listed if it's in the seventh generation, or behind no mate" with scenarios {
  text = """
    tag,sex,sire,dam,mate
    1,ram,2,,yes
    2,ram,3,,no
    3,ram,4,,no
    4,ram,5,,no
    5,ram,6,,no
    6,ram,7,600,no
    7,ram,700,,no
    8,ewe,1000,99,yes
    9,ewe,800,8,no

    """
  with_book(text, () => {
    stdout = """
      1 ewe and 1 ram, with a limit of 0 over six generations

      Parents with no row (check these tags):
        dam 99
        dam 600
        sire 1000

      Ewe 8: 1 of 1 ram suitable  [missing: sire of 1000 (no row) in generation 2, and 3 more]
        Ram 1: 0, no shared ancestor found  [missing: dam of 1 in generation 1, and 4 more]

      """
    expect run_command("suggest in --limit 0") == CommandResult { stdout }
  })
}
