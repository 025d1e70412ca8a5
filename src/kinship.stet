// Scores one pair by the inbreeding of their lamb, as wright.stet defines it.
import ./descent { Bits, Fan, Generations, Line, max_generations }
import ./flock { Flock, Id, nobody }
import ./pedigree { Pedigree }
import ./proofs/fans { crossed_by, masks_count_joins }
import ./score { Score, whole }
import ./wright { Pair }

// All the joins that one of the ram's lines makes, and what they add to the score.
pub data Joins { ancestor: Id, inbreeding: Score, ram_line: Line, ewe_lines: Fan, score: Score }

// Remembers the inbreeding of the shared ancestors that it has met.
pub type Scorer { known: Map<(Id, Generations), Score> }

pub fn Scorer.new() -> Scorer {
  claim every flock: Flock { result.is_right_about(flock) }

  Scorer { known: Map() }
}

pub spec fn Scorer.is_right_about(self, flock: Flock) -> Bool {
  every key, known in @known { known == wright.inbreeding(flock, key.0, key.1) }
}

spec fn pair_of(flock: Flock, ram: Pedigree, ewe: Pedigree) -> Pair {
  Pair { flock, ram: ram.animals[1], ewe: ewe.animals[1], generations: ram.generations }
}

spec fn are_traced(flock: Flock, ram: Pedigree, ewe: Pedigree) -> Bool {
  ram.traces(flock, ram.animals[1], ram.generations)
    and ewe.traces(flock, ewe.animals[1], ram.generations)
}

// The joins add up to the pair's score, and name each ancestor that has a join.
pub spec fn are_joins_of(found: [Joins], pair: Pair) -> Bool {
  found.sum(joins => Int(joins.score)) == pair.score()
    and every his in 1..wright.lines_bound(pair.generations) {
      if pair.sixty_fourths(his) != 0 {
        any joins in found { joins.ancestor == pair.flock.follow(pair.ram, his) }
      }
    }
}

// Only tests call this. It's kept here so that the score that they compare with is a proved one.
pub fn Scorer.pair_score(edit self, flock: Flock, ram: Pedigree, ewe: Pedigree) -> Score {
  proved require @is_right_about(flock) and are_traced(flock, ram, ewe)
  claim @is_right_about(flock) and result == pair_of(flock, ram, ewe).score()

  @joins(flock, ram, ewe).sum(joins => Int(joins.score))
}

// Each of the ram's lines is tested against all of the ewe's at once, so a pair takes at most 127
// steps, however inbred the flock is.
pub simd fn Scorer.joins(edit self, flock: Flock, ram: Pedigree, ewe: Pedigree) -> List<Joins> {
  spec pair = pair_of(flock, ram, ewe)
  proved require @is_right_about(flock) and are_traced(flock, ram, ewe)
  claim @is_right_about(flock) and are_joins_of(result, pair)

  // For each of the ram's lines, the ewe's lines that pass through any animal on it. The item at 0
  // stays empty, and stands for what comes before the ram himself.
  var crossed = [Fan(0); descent.bits_bound], found = List<Joins>()
  for bits in 1..2 << ram.generations {
    invariant @is_right_about(flock)
    invariant found.sum(joins => Int(joins.score))
      == range_list(1, bits).sum(his => pair.line_score(his))
    invariant every his in 1..bits {
      if pair.sixty_fourths(his) != 0 {
        any joins in found { joins.ancestor == flock.follow(pair.ram, his) }
      }
    }

    invariant every his in 0..bits {
      if his == 0 or ram.animals[his] != nobody { crossed[his] == crossed_by(pair, his) }
    }

    proof masks_count_joins(pair, bits)
    proof wright.no_joins_add_nothing(pair, bits)
    ancestor = ram.animals[bits]
    if ancestor == nobody { continue }

    overlapping = crossed[bits >> 1]
    hers = ewe.fan_of(ancestor)
    crossed[bits] = overlapping | hers
    ewe_lines = hers & ~overlapping
    prove overlapping == crossed_by(pair, bits / 2) and hers == fans.her_fan(pair, bits)
    prove ewe_lines.count_ones() == pair.sixty_fourths(bits)
    if ewe_lines == 0 { continue }

    // The side that's nearer to the ancestor sees more of its pedigree.
    generations = max(ram.generations_behind(ancestor), ewe.generations_behind(ancestor))
    inbreeding = @known.get((ancestor, generations)) else @inbreeding(flock, ancestor, generations)
    @known[(ancestor, generations)] = inbreeding

    ram_line = Line(Bits(bits))
    score = weigh(ram_line, ewe_lines, inbreeding)
    prove score == pair.line_score(bits) by { unfold pair.line_score(bits) }
    found.push(Joins { ancestor, inbreeding, ram_line, ewe_lines, score })
  }

  found
}

// Nothing that's more than six generations behind a mate counts, so an ancestor's own inbreeding
// depends on how many of them are left behind it.
pub fn Scorer.inbreeding(edit self, flock: Flock, animal: Id, generations: Generations) -> Score {
  proved require @is_right_about(flock)
  claim @is_right_about(flock) and result == wright.inbreeding(flock, animal, generations)

  if generations == 0 { return 0 }
  @joins_of_parents(flock, animal, generations).sum(joins => Int(joins.score))
}

pub fn Scorer.joins_of_parents(
  edit self,
  flock: Flock,
  animal: Id,
  generations: Generations,
) -> List<Joins> {
  require generations > 0
  proved require @is_right_about(flock)
  claim @is_right_about(flock)
  claim are_joins_of(result, wright.parents_of(flock, animal, generations - 1))

  [sire, dam] = flock.parents[animal]
  @joins(flock, Pedigree(flock, sire, generations - 1), Pedigree(flock, dam, generations - 1))
}

// A line of n steps has (1/2)^n of a fan's 64 bits, so counting bits adds up all the ewe's lines.
pub fn weigh(ram_line: Line, ewe_lines: Fan, inbreeding: Score) -> Score {
  claim result == wright.weighed(descent.steps(ram_line.bits), ewe_lines.count_ones(), inbreeding)

  product = (whole + inbreeding) * ewe_lines.count_ones()
  halvings = ram_line.length() + 1 + max_generations
  score = product >> halvings
  if score << halvings != product { panic("a Score has enough bits for six generations") }
  score
}
