// Which pairs `flock explain` finds, and what it prints.
import server/scenarios { CommandResult, run_command }
import ../main { family, with_book, with_records }

test "explain shows an ancestor's own inbreeding, and every missing parent" with scenarios {
  text = """
    tag,sex,sire,dam,mate
    A-1,ram,5,,no
    B2,ewe,5,,no
    5,ram,3,4,no
    4,ewe,3,,no

    """
  with_book(text, () => {
    stdout = """
      Ram A-1 with ewe B2: 5/32 (~15.63%)

      After a line's leading 1, each 0 steps to a sire and each 1 to a dam.
      Ancestor  Ram's line  Ewe's line  Own inbreeding  Adds
      5         10          10          1/4             5/32

      Missing behind ram A-1:
        dam of A-1 in generation 1
        sire of 3 (no row) in generation 3
        dam of 3 (no row) in generation 3
        dam of 4 in generation 3

      Missing behind ewe B2:
        dam of B2 in generation 1
        sire of 3 (no row) in generation 3
        dam of 3 (no row) in generation 3
        dam of 4 in generation 3

      """
    expect run_command("explain in a\u{2013}1 b2") == CommandResult { stdout }
  })
}

test "explain scores any pair that's in the records" with scenarios {
  with_records(family, () => {
    expect run_command("explain in R1 E1").stdout.starts_with("Ram R1 with ewe E1: 1/4 (25.00%)\n")
    expect run_command("explain in R9 E1")
      == CommandResult { exit_code: 1, stderr: "flock: the records have no ram with the tag R9\n" }
  })
}

test "explain finds lambs that aren't up for mating, however their tags are typed" with scenarios {
  text = "tag,sex,sire,dam,mate\nR1,ram,R0,,no\nE1-OF-THE-STUD,ewe,R0,,no\n"
  with_book(text, () => {
    expect run_command("explain in r1 e1-of-the-stud").stdout
      .starts_with("Ram R1 with ewe E1-OF-THE-STUD: 1/8 (12.50%)\n")
  })
}

test "explain takes a wether or an unsexed lamb for neither a ram nor a ewe" with scenarios {
  with_book("tag,sex,sire,dam\n1,ram,,\n2,ewe,,\n3,{each("wether", "")},1,2\n", () => {
    for (pair, sex) in [("3 2", "ram"), ("1 3", "ewe")] {
      stderr = "flock: the records have no {sex} with the tag 3\n"
      expect run_command("explain in {pair}") == CommandResult { exit_code: 1, stderr }
    }
  })
}
