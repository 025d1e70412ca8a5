import ./model
import ./plain_report { shares }
import ./samples { Sheep, entries_of, flock_of, id_of, random_sheep, sibling_line }

fn pedigree_of(flock: Flock, tag: Str) -> Pedigree { Pedigree(flock, id_of(flock, tag)) }

fn score_in(flock: Flock, ram: Str, ewe: Str) -> Score {
  var scorer = Scorer.new()
  scorer.pair_score(flock, pedigree_of(flock, ram), pedigree_of(flock, ewe))
}

fn score_of(entries: Str, ram: Str, ewe: Str) -> Text {
  var out = ""
  score.add_fraction(edit out, score_in(flock_of(entries), ram, ewe))
  out
}

test "the textbook's relationships" {
  expect score_of("R - -; E - -", "R", "E") == "0"
  expect score_of("E R -", "R", "E") == "1/4"                                // father and daughter
  expect score_of("R - E", "R", "E") == "1/4"                                // son and mother
  expect score_of("R R0 E0; E R0 E0", "R", "E") == "1/4"                     // full siblings
  expect score_of("R R0 -; E R0 -", "R", "E") == "1/8"                       // half siblings
  expect score_of("R R1 -; E - E1; R1 R0 E0; E1 R0 E0", "R", "E") == "1/16"  // first cousins
}

test "lines that have already met aren't joined again further back" {
  expect score_of("R R1 -; E R1 -; R1 R0 E0", "R", "E") == "1/8"
}

test "a shared ancestor's own inbreeding raises the score, but a mate's doesn't" {
  expect score_of(sibling_line(2) + "; R R2 -; E R2 -", "R", "E") == "5/32"
  expect score_of(sibling_line(2) + "; E - -", "R2", "E") == "0"
}

test "mating brother to sister gives Wright's series" {
  for at, expected in ["1/4", "3/8", "1/2", "19/32", "43/64", "47/64"] {
    expect score_of(sibling_line(6), "R{at + 1}", "E{at + 1}") == expected
  }

  expect score_of(sibling_line(20), "R20", "E20") == "47/64"
}

test "the sixth generation counts, and the seventh doesn't" {
  entries = "R1 R0 -; E1 R0 -;"
    + List.filled_by(6, n => "R{n + 2} R{n + 1} -; E{n + 2} - E{n + 1}").join(";")
  expect score_of(entries, "R6", "E6") == "1/8192"
  expect score_of(entries, "R0", "E6") == "1/128"
  expect score_of(entries, "R7", "E1") == "0"
  expect score_of(entries, "R0", "E7") == "0"
}

test "the finest score that six generations can make is exact" {
  // This is (1 + (1 + (1 + (1 + (1 + 1/8) / 8) / 16) / 32) / 64) / 128.
  expect score_of(samples.finest_pair(), "R6", "E6.6") == "2131017/268435456"
}

test "scores match the tabular method, unless the records go past six generations" (seed: u64) {
  all = random_sheep(seed, 24)
  flock = flock_of(entries_of(all))
  kinship = model.kinship_table(all)
  fits = List.filled_by(all.size, at => model.paths(all, at, 7).all(path => path.size <= 7))
  for ram in 0..all.size by 2 {
    for ewe in 1..all.size by 2 {
      found = F64(score_in(flock, all[ram].tag, all[ewe].tag)) / F64(whole)
      if fits[ram] and fits[ewe] {
        expect found == kinship[ram][ewe]
      } else {
        expect found <= kinship[ram][ewe]
      }
    }
  }
}

test "scores in a deep pedigree match a plain list of paths" (seed: u64, his: u8, hers: u8) {
  all = random_sheep(seed, 50)
  flock = flock_of(entries_of(all))
  ram = 48 - 2 * (Int(his) % 6)
  ewe = 49 - 2 * (Int(hers) % 6)
  expect F64(score_in(flock, all[ram].tag, all[ewe].tag)) / F64(whole)
    == model.path_score(all, ram, ewe, 6)
}

test "a pair's shares add up to its score, with one for each ancestor" (seed: u64) {
  all = random_sheep(seed, 50)
  flock = flock_of(entries_of(all))
  (ram, ewe) = (pedigree_of(flock, all[48].tag), pedigree_of(flock, all[49].tag))
  var scorer = Scorer.new()
  found = shares(flock, scorer.joins(flock, ram, ewe))
  expect found.sum(share => Int(share.score)) == scorer.pair_score(flock, ram, ewe)
  expect Set.of(found.map(share => share.tag)).size == found.size
  expect found.map(share => -share.score).is_sorted()
  expect found == shares(flock, scorer.joins(flock, ewe, ram))
}
