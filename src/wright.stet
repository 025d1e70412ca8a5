// What a score is: Wright's coefficient of inbreeding, as a sum over pairs of lines. This is never
// run. It has no masks, caches or short cuts, and both ways of scoring are proved to equal it.
//
// A line from the ram and a line from the ewe make a *join* if they end at the same ancestor, and
// have no other animal in common. If they're m and n steps long, the join adds
// (1/2)^(m + n + 1) * (1 + F) to the score, where F is the ancestor's own inbreeding.
import ./descent { bits_bound, max_generations, steps }
import ./flock { Flock, Id, nobody }
import ./score { whole }

// Only the lines of up to `generations` steps count.
pub spec data Pair { flock: Flock, ram: Id, ewe: Id, generations: Int }

// The inbreeding of the pair's lamb, where `whole` stands for 1.
pub spec fn Pair.score(self) -> Int {
  opaque

  decreases (max(@generations, 0), 2)

  range_list(1, lines_bound(@generations)).sum(his => @line_score(his))
}

// What all of the joins of one of the ram's lines add.
pub spec fn Pair.line_score(self, his: Int) -> Int {
  opaque

  decreases (max(@generations, 0), 1)

  // The ancestor's inbreeding is over the generations that are left behind its nearest place.
  ancestor = @flock.follow(@ram, his)
  nearest = min(distance(@flock, @ram, ancestor), distance(@flock, @ewe, ancestor))
  weighed(steps(his), @sixty_fourths(his), inbreeding(@flock, ancestor, @generations - nearest))
}

// The code panics if this would drop a bit.
pub spec fn weighed(his_steps: Int, sixty_fourths: Int, own_inbreeding: Int) -> Int {
  opaque

  require his_steps >= 0

  ((whole + own_inbreeding) * sixty_fourths) >> (his_steps + 1 + 6)
}

// Adds up (1/2)^n for each of the ewe's lines that joins his.
pub spec fn Pair.sixty_fourths(self, his: Int) -> Int {
  opaque

  range_list(1, lines_bound(@generations)).sum(hers => @join_weight(his, hers))
}

pub spec fn Pair.join_weight(self, his: Int, hers: Int) -> Int {
  if is_join(@flock, @ram, his, @ewe, hers) { 64 >> steps(hers) } else { 0 }
}

pub spec fn is_join(flock: Flock, ram: Id, his: Int, ewe: Id, hers: Int) -> Bool {
  flock.follow(ram, his) != nobody
    and flock.follow(ram, his) == flock.follow(ewe, hers)
    and not share_an_animal(flock, ram, his / 2, ewe, hers / 2)
}

pub spec fn share_an_animal(flock: Flock, ram: Id, his: Int, ewe: Id, hers: Int) -> Bool {
  decreases his

  his >= 1
    and (is_on_line(flock, flock.follow(ram, his), ewe, hers)
      or share_an_animal(flock, ram, his / 2, ewe, hers))
}

pub spec fn is_on_line(flock: Flock, animal: Id, start: Id, line: Int) -> Bool {
  decreases line

  line >= 1 and (flock.follow(start, line) == animal or is_on_line(flock, animal, start, line / 2))
}

pub spec fn inbreeding(flock: Flock, animal: Id, generations: Int) -> Int {
  opaque

  decreases (max(generations, 0), 0)

  if generations <= 0 { 0 } else { parents_of(flock, animal, generations - 1).score() }
}

pub spec fn parents_of(flock: Flock, animal: Id, generations: Int) -> Pair {
  Pair { flock, ram: flock.follow(animal, 0b10), ewe: flock.follow(animal, 0b11), generations }
}

// The steps in an animal's shortest line to an ancestor. If it has none, no score depends on this.
pub spec fn distance(flock: Flock, animal: Id, ancestor: Id) -> Int {
  opaque

  claim 0 <= result <= max_generations

  steps(range_list(0, bits_bound).find_where(line => flock.follow(animal, line) == ancestor) else 0)
}

// The lines of up to this many steps are those from 1 to just below the result.
pub spec fn lines_bound(generations: Int) -> Int { 2 << min(max(generations, 0), max_generations) }

pub proof fn no_joins_add_nothing(pair: Pair, his: Int) {
  claim if pair.sixty_fourths(his) == 0 { pair.line_score(his) == 0 }
}

pub proof fn first_line_is_shortest(flock: Flock, animal: Id, first: Int) {
  spec ancestor = flock.follow(animal, first)

  require 0 <= first < bits_bound, every line in 0..first { flock.follow(animal, line) != ancestor }

  claim distance(flock, animal, ancestor) == steps(first)

  prove range_list(0, bits_bound)[first] == first
}
