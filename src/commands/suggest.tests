// What `flock suggest` prints.
import server/scenarios { CommandResult, run_command }
import ../main { family, mate_warning, with_book, with_records }
import ../samples { sibling_line }

// ## A ewe's list

test "suggest lists the rams within the limit" with scenarios {
  with_records(family, () => {
    stdout = """
      1 ewe and 3 rams, with a limit of 1/16 over six generations

      Parents with no row (check these tags):
        dam EA
        dam EB
        dam EC
        sire RA
        sire RB

      Ewe E1: 2 of 3 rams suitable  [missing: sire of EA (no row) in generation 2, and 5 more]
        Ram R3: 0, no shared ancestor found  [missing: dam of R3 in generation 1, and 2 more]
        Ram R2: 1/16 (6.25%), through RA (1/16)  [missing: sire of RA (no row) in generation 2, and 3 more]

      """
    expect run_command("suggest in --limit 1/16") == CommandResult { stdout, stderr: mate_warning }

    best = run_command("suggest in --limit 1/16 --top 1").stdout
    expect best.contains("2 of 3 rams suitable, best 1 listed")
    expect best.contains("Ram R3") and not best.contains("Ram R2")
  })
}

test "--top keeps the lowest scores, and fuller records come first in a tie" with scenarios {
  text = """
    tag,sex,sire,dam,mate
    9,ewe,20,21,yes
    1,ram,22,23,yes
    2,ram,,,yes
    3,ram,60,61,yes
    20,ram,50,51,yes
    22,ram,50,51,no
    21,ewe,52,53,no
    23,ewe,52,53,no

    """
  with_book(text, () => {
    stdout = """
      1 ewe and 4 rams, with a limit of 25% over six generations

      Parents with no row (check these tags):
        sire 50
        dam 51
        sire 52
        dam 53
        sire 60
        dam 61

      Ewe 9: 4 of 4 rams suitable, best 3 listed  [missing: sire of 50 (no row) in generation 3, and 7 more]
        Ram 3: 0, no shared ancestor found  [missing: sire of 60 (no row) in generation 2, and 3 more]
        Ram 2: 0, no shared ancestor found  [missing: sire of 2 in generation 1, and 1 more]
        Ram 1: 1/8 (12.50%), through 50 (1/32), 51 (1/32), 52 (1/32) and 1 more  [missing: sire of 50 (no row) in generation 3, and 7 more]

      """
    expect run_command("suggest in --limit 25% --top 3") == CommandResult { stdout }
  })
}

test "a reason names the three ancestors that add most" with scenarios {
  with_records(sibling_line(6), () => {
    expect run_command("suggest in --limit 100%").stdout.contains(
      "  Ram R6: 47/64 (~73.44%), through E5 (51/256), R5 (51/256), E4 (3/32) and 9 more\n"
    )
  })
}

// ## Parents with no row

test "a mistyped sire is listed, and stays a different animal" with scenarios {
  with_book("tag,sex,sire,dam,mate\n7,ram,,,yes\n20,ewe,007,,yes\n21,ewe,007,205,yes\n", () => {
    stdout = """
      2 ewes and 1 ram, with a limit of 0 over six generations

      Parents with no row (check these tags):
        sire 007
        dam 205

      Ewe 20: 1 of 1 ram suitable  [missing: dam of 20 in generation 1, and 2 more]
        Ram 7: 0, no shared ancestor found  [missing: sire of 7 in generation 1, and 1 more]

      Ewe 21: 1 of 1 ram suitable  [missing: sire of 007 (no row) in generation 2, and 3 more]
        Ram 7: 0, no shared ancestor found  [missing: sire of 7 in generation 1, and 1 more]

      """
    expect run_command("suggest in --limit 0") == CommandResult { stdout }
  })
}

test "a parent isn't listed if it's in the seventh generation, or behind no mate" with scenarios {
  text = """
    tag,sex,sire,dam,mate
    1,ram,2,,yes
    2,ram,3,,no
    3,ram,4,,no
    4,ram,5,,no
    5,ram,6,,no
    6,ram,7,600,no
    7,ram,700,,no
    8,ewe,1000,99,yes
    9,ewe,800,8,no

    """
  with_book(text, () => {
    stdout = """
      1 ewe and 1 ram, with a limit of 0 over six generations

      Parents with no row (check these tags):
        dam 99
        dam 600
        sire 1000

      Ewe 8: 1 of 1 ram suitable  [missing: sire of 1000 (no row) in generation 2, and 3 more]
        Ram 1: 0, no shared ancestor found  [missing: dam of 1 in generation 1, and 4 more]

      """
    expect run_command("suggest in --limit 0") == CommandResult { stdout }
  })
}
