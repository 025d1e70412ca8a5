import ./kinship { Scorer }
import ./samples { entries_of, flock_of, random_sheep }

test "each ewe in turn gets the scores that she would pair by pair" (seed: u64, ram_count: u8) {
  flock = flock_of(entries_of(random_sheep(seed, 40)))
  index = RamIndex.new(flock, flock.proposed(:ram)[..ram_count % 8])
  var pairings = Pairings.new(index), scorer = Scorer.new()
  for ewe in flock.proposed(:ewe) {
    hers = Pedigree(flock, ewe)
    pairings.score(index, hers)
    expect pairings.scores
      == index.rams.map(ram => u32(scorer.pair_score(flock, Pedigree(flock, ram), hers)))
  }
}

// Both of E's lines to R0 go through E1, and one of them then goes through R's dam.
test "a ewe's longer line to an ancestor can overlap a ram's that her nearest doesn't" {
  flock = flock_of("E - E1; E1 R0 E2; E2 R0 -; R - E2")
  index = RamIndex.new(flock, flock.proposed(:ram))
  var pairings = Pairings.new(index)
  pairings.score(index, Pedigree(flock, samples.id_of(flock, "E")))
  expect pairings.scores == [u32(score.whole / 16 + score.whole / 32)]
}
