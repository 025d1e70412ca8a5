import ./samples { entries_of, flock_of, random_sheep }

test "each ewe in turn gets the scores that she would pair by pair" (seed: u64, ram_count: u8) {
  flock = flock_of(entries_of(random_sheep(seed, 40)))
  index = RamIndex.new(flock, flock.proposed(:ram)[..ram_count % 8])
  var pairings = Pairings.new(index), scorer = Scorer.new()
  for ewe in flock.proposed(:ewe) {
    hers = Pedigree(flock, ewe)
    pairings.score(index, hers)
    expect pairings.scores
      == index.rams.map(ram => u32(scorer.pair_score(flock, Pedigree(flock, ram), hers)))
  }
}
