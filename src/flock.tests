import random
import ./book
import ./plain_flock { Problem }
import ./samples { flock_of, id_of, listing, plain_listing }

fn refusal(entries: Str) -> Text {
  _ = flock_of(entries) catch e { return "{e}" }
  "accepted"
}

test "animals are sorted by tag, and a parent needn't have a row" {
  flock = flock_of("E10 R1 E9; E9 R1 -")
  expect listing(flock) == "E9 ewe R1 - row mate\nR1 ram - -\nE10 ewe R1 E9 row mate\n"
  expect flock.proposed(:ewe) == [id_of(flock, "E9"), id_of(flock, "E10")]
  expect flock.proposed(:ram).is_empty()
  expect flock.find(each("", "E1", "E11")) is none
}

test "records that contradict each other are rejected" {
  expect refusal("E1 - -; R1 - -; e1 R1 -") == "E1 is recorded twice, on lines 2 and 4"
  expect refusal("E1 - -; E2 E1 -") == "E1 is the sire of E2, but a ewe elsewhere"
  expect refusal("E1 X -; E2 - X") == "X is the dam of E2, but a ram elsewhere"
  expect refusal("E1 X X") == "X is the dam of E1, but a ram elsewhere"
}

test "an animal that's its own ancestor is rejected, with the loop" {
  expect refusal("R1 R1 -") == "R1 is recorded as its own ancestor: R1, child of R1"
  expect refusal("E1 R2 -; R2 - E3; E3 R2 -")
    == "R2 is recorded as its own ancestor: R2, child of E3, child of R2"
}

test "a loop of more than six generations is rejected" {
  entries = List.filled_by(100, n => "R{n} R{(n + 1) % 100} -").join(";")
  expect flock_of(entries) fails Problem.own_ancestor(_)
}

type Pick = Int where 0 <= it < 4

// The even numbers are rams, and the odd ones ewes.
test "a flock is rejected just when it has a loop" (parents: [(Pick?, Pick?); 8]) {
  var entries = List<Text>(), descends = [[false; 8]; 8]
  for child, (sire, dam) in parents {
    sire_tag = sire.map(pick => "R{2 * pick}") else "-"
    dam_tag = dam.map(pick => "E{2 * pick + 1}") else "-"
    entries.push("{if child % 2 == 0 { "R" } else { "E" }}{child} {sire_tag} {dam_tag}")
    if sire is some(pick) { descends[child][2 * pick] = true }
    if dam is some(pick) { descends[child][2 * pick + 1] = true }
  }

  for middle in 0..8 {
    for young in 0..8 {
      for elder in 0..8 {
        if descends[young][middle] and descends[middle][elder] { descends[young][elder] = true }
      }
    }
  }

  if List.filled_by(8, n => descends[n][n]).has(true) {
    expect flock_of(entries.join(";")) fails Problem.own_ancestor(_)
  } else {
    expect listing(flock_of(entries.join(";"))) == listing(flock_of(entries.reversed().join(";")))
  }
}

test "a lamb that never bred is only kept if it's wanted" {
  text = "tag,sex,sire,dam,mate\n1,ram,,,no\n2,ewe,1,,no\nA LONG TAG,ewe,1,,no\n"
  expect listing(book.parse(text, [])) == "1 ram - - row\n"
  expect listing(book.parse(text, ["A LONG TAG", "3", "", "ANOTHER LONG TAG"]))
    == "1 ram - - row\nA LONG TAG ewe 1 - row\n"
}

test "a shard's table grows for parents that have no rows" {
  crowded = List.filled_by(20_000, n => "E{n}").filter(tag => tags.shard_of(tags.short(tag)) == 7)
  entries = List.filled_by(crowded.size, n => "R{n} - {crowded[n]}").join(";")
  expect listing(flock_of(entries)) == plain_listing(samples.csv_of(entries))
}

test "rows are linked or refused just as the plain code does it" (seed: u64) {
  var rng = random.new(seed), text = "tag,sex,sire,dam,mate\n"
  names = List.filled_by(60, n => "{["", "Ā", "STUD-X", "982 00012345"][rng.below(4)]}{n + 1}")
  for child in 0..40 {
    // The even numbers are rams, and parents have higher ones. A few cells have any tag at all.
    older = [0, 1].map(side => (child / 2 + 1 + rng.below(10)) * 2 + side)
    cells = [child, older[0], older[1]].map(
      at => names[if rng.below(80) == 0 { rng.below(60) } else { at }]
    )
    sex = ["ram", "ewe"][child % 2]
    text.add("{cells[0]},{sex},{cells[1]},{cells[2]},{["yes", "no"][rng.below(2)]}\n")
  }

  expect (listing(book.parse(text, [])) catch e { "{e}" }) == plain_listing(text)
}

test "an invisible character doesn't hide a loop or a second row" {
  expect refusal("R1\u{feff} R1 -") == "R1 is recorded as its own ancestor: R1, child of R1"
  expect refusal("R1 - -; R\u{ad}1 - -") == "R1 is recorded twice, on lines 2 and 3"
}
