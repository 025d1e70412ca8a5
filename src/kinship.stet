// Scores a pair by the inbreeding of their lamb, with Wright's path method.
//
// A line from the ram and a line from the ewe make a *join* if they end at the same ancestor, and
// have no other animal in common. If they're m and n steps long, the join adds
// (1/2)^(m + n + 1) * (1 + F) to the score, where F is the ancestor's own inbreeding.
import ./descent { Bits, Fan, Generations, Line, max_generations }
import ./flock { Flock, Id, nobody }
import ./pedigree { Pedigree }
import ./score { Score, whole }

// All the joins that one of the ram's lines makes, and what they add to the score.
pub data Joins { ancestor: Id, inbreeding: Score, ram_line: Line, ewe_lines: Fan, score: Score }

// Remembers the inbreeding of the shared ancestors that it has met.
pub type Scorer { known: Map<(Id, Generations), Score> }

pub fn Scorer.new() -> Scorer { Scorer { known: Map() } }

pub fn Scorer.pair_score(edit self, flock: Flock, ram: Pedigree, ewe: Pedigree) -> Score {
  @joins(flock, ram, ewe).sum(joins => Int(joins.score))
}

// Each of the ram's lines is tested against all of the ewe's at once, so a pair takes at most 127
// steps, however inbred the flock is.
pub simd fn Scorer.joins(edit self, flock: Flock, ram: Pedigree, ewe: Pedigree) -> List<Joins> {
  // For each of the ram's lines, the ewe's lines that pass through any animal on it. The item at 0
  // stays empty, and stands for what comes before the ram himself.
  var crossed = [Fan(0); descent.bits_bound], found = List<Joins>()
  for bits in 1..2 << ram.generations {
    ancestor = ram.animals[bits]
    if ancestor == nobody { continue }

    overlapping = crossed[bits >> 1]
    hers = ewe.fan_of(ancestor)
    crossed[bits] = overlapping | hers
    ewe_lines = hers & ~overlapping
    if ewe_lines == 0 { continue }

    // The side that's nearer to the ancestor sees more of its pedigree.
    generations = max(ram.generations_behind(ancestor), ewe.generations_behind(ancestor))
    inbreeding = @known.get((ancestor, generations)) else @inbreeding(flock, ancestor, generations)
    @known[(ancestor, generations)] = inbreeding

    ram_line = Line(Bits(bits))
    score = weigh(ram_line, ewe_lines, inbreeding)
    found.push(Joins { ancestor, inbreeding, ram_line, ewe_lines, score })
  }

  found
}

// Nothing that's more than six generations behind a mate counts, so an ancestor's own inbreeding
// depends on how many of them are left behind it.
pub fn Scorer.inbreeding(edit self, flock: Flock, animal: Id, generations: Generations) -> Score {
  if generations == 0 { return 0 }
  @joins_of_parents(flock, animal, generations).sum(joins => Int(joins.score))
}

pub fn Scorer.joins_of_parents(
  edit self,
  flock: Flock,
  animal: Id,
  generations: Generations,
) -> List<Joins> {
  require generations > 0

  [sire, dam] = flock.parents[animal]
  @joins(flock, Pedigree(flock, sire, generations - 1), Pedigree(flock, dam, generations - 1))
}

// A line of n steps has (1/2)^n of a fan's 64 bits, so counting bits adds up all the ewe's lines.
pub fn weigh(ram_line: Line, ewe_lines: Fan, inbreeding: Score) -> Score {
  product = (whole + inbreeding) * ewe_lines.count_ones()
  halvings = ram_line.length() + 1 + max_generations
  score = product >> halvings
  if score << halvings != product { panic("a Score has enough bits for six generations") }
  score
}
