// Which pairs `flock explain` finds, and what it prints.
import server/scenarios { CommandResult, run_command }
import ../main { family, with_book, with_records }

test "explain scores any pair that's in the records" with scenarios {
  with_records(family, () => {
    expect run_command("explain in R1 E1").stdout.starts_with("Ram R1 with ewe E1: 1/4 (25.00%)\n")
    expect run_command("explain in R9 E1")
      == CommandResult { exit_code: 1, stderr: "flock: the records have no ram with the tag R9\n" }
  })
}

test "explain finds lambs that aren't up for mating, however their tags are typed" with scenarios {
  text = "tag,sex,sire,dam,mate\nR1,ram,R0,,no\nE1-OF-THE-STUD,ewe,R0,,no\n"
  with_book(text, () => {
    expect run_command("explain in r1 e1-of-the-stud").stdout
      .starts_with("Ram R1 with ewe E1-OF-THE-STUD: 1/8 (12.50%)\n")
  })
}

test "explain takes a wether or an unsexed lamb for neither a ram nor a ewe" with scenarios {
  with_book("tag,sex,sire,dam\n1,ram,,\n2,ewe,,\n3,{each("wether", "")},1,2\n", () => {
    for (pair, sex) in [("3 2", "ram"), ("1 3", "ewe")] {
      stderr = "flock: the records have no {sex} with the tag 3\n"
      expect run_command("explain in {pair}") == CommandResult { exit_code: 1, stderr }
    }
  })
}
