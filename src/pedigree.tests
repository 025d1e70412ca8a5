import ./samples { flock_of, id_of, sibling_line }

fn places_of(entries: Str, tag: Str, generations: Generations) -> List<Text> {
  flock = flock_of(entries)
  var places = List<Text>()
  for bits, animal in Pedigree(flock, id_of(flock, tag), generations).animals {
    if animal != nobody { places.push("{Line(Bits(bits))} {flock.tag(animal)}") }
  }

  places
}

fn gaps_of(entries: Str, tag: Str) -> List<Text> {
  flock = flock_of(entries)
  Pedigree(flock, id_of(flock, tag))
    .gaps()
    .map(gap => "{gap.generation} {gap.parent} {flock.tag(gap.child)}")
}

test "an ancestor has a place for each line that leads to it" {
  entries = "E2 R1 E1; E1 R1 E0"
  expect places_of(entries, "E2", 6) == ["1 E2", "10 R1", "11 E1", "110 R1", "111 E0"]
  expect places_of(entries, "E2", 1) == ["1 E2", "10 R1", "11 E1"]
  expect places_of(entries, "E2", 0) == ["1 E2"]
  expect places_of(sibling_line(9), "E9", 6).size == 127
}

test "a missing parent is listed once, in its nearest generation" {
  expect gaps_of("E2 R1 E1; E1 R1 -", "E2") == ["2 sire R1", "2 dam R1", "2 dam E1"]
}

test "a parent that's missing from the sixth generation is a gap, but not from the seventh" {
  expect gaps_of(sibling_line(6), "E5") == ["6 sire R0", "6 dam R0", "6 sire E0", "6 dam E0"]
  expect gaps_of(sibling_line(6), "E6").is_empty()
}
