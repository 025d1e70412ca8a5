import random
import ./pairings { Pairings }
import ./ram_index { RamIndex }
import ./samples { flock_of, id_of, limit_of }

// R1 is E's father, R2 her half brother and R3 her half cousin. R4 to R6 are unrelated to her, and
// only R5 has parents.
const family = "E R1 -; R1 RA -; R2 R1 -; R3 - EA; EA RA -; R4 - -; R5 RB EB; R6 - -"

fn tags_within(limit: Str) -> List<Text> {
  flock = flock_of(family)
  index = RamIndex.new(flock, ranked_rams(flock))
  var pairings = Pairings.new(index)
  pairings.score(index, Pedigree(flock, id_of(flock, "E")))
  best_rams(pairings.scores, limit_of(limit), index.rams.size)
    .map(ram => flock.tag(index.rams[ram]))
}

test "rams are ranked by score, then by how complete their records are, then by tag" {
  expect tags_within("100%") == ["R5", "R4", "R6", "R3", "R2", "R1"]
}

test "a ram at the limit suits, and one just above it doesn't" {
  expect tags_within("12.5%") == ["R5", "R4", "R6", "R3", "R2"]
  expect tags_within("12.4999999999%") == ["R5", "R4", "R6", "R3"]
  expect tags_within("0") == ["R5", "R4", "R6"]
}

test "the best rams are the first of a plain sort" (seed: u64, size: u8, top: u8, sixteenths: u8) {
  var rng = random.new(seed)
  step = 1 << rng.below(29)
  scores = List.filled_by(
    2 * Int(size),
    _ => u32(rng.below(score.whole + 1) >> rng.below(12)) / u32(step) * u32(step),
  )
  numerator = Int(sixteenths % 17)
  limit = limit_of("{numerator}/16")
  suitable = List
    .filled_by(scores.size, ram => u32(ram))
    .filter(ram => Int(scores[ram]) * 16 <= numerator * score.whole)
    .sorted_by(ram => scores[ram])
  expect count_suitable(scores, limit) == suitable.size
  expect best_rams(scores, limit, scores.size) == suitable
  expect best_rams(scores, limit, top) == suitable.first_items(top)
}
