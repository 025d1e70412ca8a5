import ./samples { flock_of, id_of }

fn refusal(entries: Str) -> Text {
  _ = flock_of(entries) catch e { return "{e}" }
  "accepted"
}

test "animals are in tag order, and a parent needn't have a row" {
  flock = flock_of("E10 R1 E9; E9 R1 -")
  expect flock.animals.map(animal => animal.tag) == ["E9", "R1", "E10"]
  expect flock.animals[1] == Animal { tag: "R1", sex: :ram }
  expect flock.animals[2].sire == flock.find("R1") and flock.animals[2].dam == flock.find("E9")
  expect flock.proposed(:ewe) == [id_of(flock, "E9"), id_of(flock, "E10")]
  expect flock.proposed(:ram).is_empty()
  expect flock.find(each("", "E1", "E11")) is none
}

test "records that contradict each other are rejected" {
  expect refusal("E1 - -; R1 - -; e1 R1 -") == "E1 is recorded twice, on lines 2 and 4"
  expect refusal("E1 - -; E2 E1 -") == "E1 is the sire of E2, but a ewe elsewhere"
  expect refusal("E1 X -; E2 - X") == "X is the dam of E2, but a ram elsewhere"
  expect refusal("E1 X X") == "X is the dam of E1, but a ram elsewhere"
}

test "an animal that's its own ancestor is rejected, with the loop" {
  expect refusal("R1 R1 -") == "R1 is recorded as its own ancestor: R1, child of R1"
  expect refusal("E1 R2 -; R2 - E3; E3 R2 -")
    == "R2 is recorded as its own ancestor: R2, child of E3, child of R2"
}

test "a loop of more than six generations is rejected" {
  entries = List.filled_by(100, n => "R{n} R{(n + 1) % 100} -").join(";")
  expect flock_of(entries) fails Problem.own_ancestor(_)
}

type Pick = Int where 0 <= it < 4

// The even numbers are rams, and the odd ones ewes.
test "a flock is rejected just when it has a loop" (parents: [(Pick?, Pick?); 8]) {
  var entries = List<Text>(), descends = [[false; 8]; 8]
  for child, (sire, dam) in parents {
    sire_tag = sire.map(pick => "R{2 * pick}") else "-"
    dam_tag = dam.map(pick => "E{2 * pick + 1}") else "-"
    entries.push("{if child % 2 == 0 { "R" } else { "E" }}{child} {sire_tag} {dam_tag}")
    if sire is some(pick) { descends[child][2 * pick] = true }
    if dam is some(pick) { descends[child][2 * pick + 1] = true }
  }

  for middle in 0..8 {
    for young in 0..8 {
      for elder in 0..8 {
        if descends[young][middle] and descends[middle][elder] { descends[young][elder] = true }
      }
    }
  }

  if List.filled_by(8, n => descends[n][n]).has(true) {
    expect flock_of(entries.join(";")) fails Problem.own_ancestor(_)
  } else {
    expect flock_of(entries.join(";")) == flock_of(entries.reversed().join(";"))
  }
}
