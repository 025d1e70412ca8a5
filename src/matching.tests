import ./samples { flock_of, id_of }

// R1 is E's father, R2 her half brother and R3 her half cousin. R4 to R6 are unrelated to her, and
// only R5 has parents.
const family = "E R1 -; R1 RA -; R2 R1 -; R3 - EA; EA RA -; R4 - -; R5 RB EB; R6 - -"

fn tags_within(limit: Str) -> List<Text> {
  flock = flock_of(family)
  inbreeding = Inbreeding.new(flock, flock.proposed(:ram) + flock.proposed(:ewe))
  rams = flock.proposed(:ram).map(id => Mate.new(flock, inbreeding, id))
  ewe = Mate.new(flock, inbreeding, id_of(flock, "E"))
  suitable_rams(rams, ewe, Limit.read(limit) else panic("that's a limit"))
    .map(suggestion => rams[suggestion.ram].tag)
}

test "rams are ranked by score, then by how complete their records are, then by tag" {
  expect tags_within("100%") == ["R5", "R4", "R6", "R3", "R2", "R1"]
}

test "a ram at the limit suits, and one just above it doesn't" {
  expect tags_within("12.5%") == ["R5", "R4", "R6", "R3", "R2"]
  expect tags_within("12.4999999999%") == ["R5", "R4", "R6", "R3"]
  expect tags_within("0") == ["R5", "R4", "R6"]
}
