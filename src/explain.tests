import ./model
import ./samples { entries_of, flock_of, random_sheep, sibling_line }

// R0 is also on the ewe's line 100, but that one goes through R1, as the ram's does.
test "each join is listed, and an overlapping one isn't" {
  expected = """
    Ram R with ewe E: 5/32 (~15.63%)

    After a line's leading 1, each 0 steps to a sire and each 1 to a dam.
    Ancestor  Ram's line  Ewe's line  Own inbreeding  Adds
    R1        10          10          0               1/8
    R0        100         110         0               1/32

    Missing behind ram R:
      dam of R in generation 1
      dam of R1 in generation 2
      sire of R0 (no row) in generation 3
      dam of R0 (no row) in generation 3

    Missing behind ewe E:
      dam of R1 in generation 2
      dam of E1 in generation 2
      sire of R0 (no row) in generation 3
      dam of R0 (no row) in generation 3

    """
  flock = flock_of("R R1 -; E R1 E1; R1 R0 -; E1 R0 -")
  expect pair(flock, Wanted("r"), Wanted("e")) == expected
}

test "complete records have nothing missing, and an ancestor's inbreeding is shown" {
  text = pair(flock_of(sibling_line(6)), Wanted("R6"), Wanted("E6"))
  expect text.contains("R5        10          10          19/32           51/256\n")
  expect not text.contains("Missing")
}

test "it takes a ram and then a ewe" {
  flock = flock_of("R - -; E - -")
  expect pair(flock, Wanted("R"), Wanted("E"))
    .starts_with("Ram R with ewe E: 0, no shared ancestor found\n")
  expect pair(flock, Wanted("E"), Wanted("R")) fails NotFound { sex: :ram, tag: "E" }
  expect pair(flock, Wanted("R"), Wanted("E2")) fails NotFound { sex: :ewe, tag: "E2" }
}

fn value_of(text: Str) -> F64? {
  (numerator, denominator) = text.cut('/')
  (try numerator.to_float()) / (try (denominator else "1").to_float())
}

test "each row follows Wright's formula, and the rows add up to the model's score" (seed: u64) {
  all = random_sheep(seed, 40)
  var total = 0.0
  for line in pair(flock_of(entries_of(all)), Wanted(all[38].tag), Wanted(all[39].tag)).lines() {
    [_, his, hers, own, adds] = line.words().list() else continue
    (some(inbreeding), some(added)) =
      (value_of(own), value_of(adds)) else panic("those are fractions")
    expect added == 0.5.powi(his.size + hers.size - 1) * (1.0 + inbreeding)
    total += added
  }

  expect total == model.path_score(all, 38, 39, 6)
}
