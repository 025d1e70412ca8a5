// Why adding parents six times reaches just the animals that are on the mates' lines.
part of flock

spec fn Flock.are_near_mates(self, chosen: [Bool], generations: Generations) -> Bool {
  chosen.size == @marks.size and every id: Id {
    if id != nobody { (chosen.get(id) == true) == @is_near_a_mate(id, generations) }
  }
}

// `more` has the chosen animals, and the parents of those below `end`.
spec fn Flock.adds_parents(self, more: [Bool], chosen: [Bool], end: Int) -> Bool {
  more.size == chosen.size and end <= min(chosen.size, @parents.size) and every id: Id {
    is_added = any child in 0..end {
      chosen[child] and (@parents[child][0] == id or @parents[child][1] == id)
    }

    (more.get(id) == true) == (chosen.get(id) == true or is_added)
  }
}

proof fn one_generation_further(
  flock: Flock,
  chosen: [Bool],
  more: [Bool],
  generations: Generations,
) {
  require generations < max_generations, flock.are_near_mates(chosen, generations)
  require chosen.size <= Id.max_value(), flock.adds_parents(more, chosen, chosen.size)
  claim flock.are_near_mates(more, generations + 1)

  prove every child in 1..chosen.size {
    every side in 0..2 {
      if chosen[child] {
        flock.is_near_a_mate(flock.parents[child][side], generations + 1)
      }
    }
  } by {
    parents_are_near(flock, Id(child), generations)
  }
}

proof fn line_is_near(flock: Flock, mate: Id, line: Int, generations: Generations) {
  require flock.is_mate(mate), 1 <= line < 2 << generations
  claim flock.is_near_a_mate(flock.follow(mate, line), generations)
}

proof fn parents_are_near(flock: Flock, child: Id, generations: Generations) {
  require generations < max_generations, flock.is_near_a_mate(child, generations)

  spec are_near = flock.is_near_a_mate(child, generations + 1)
    and flock.is_near_a_mate(ancestry.parent_of(flock.parents, child, 0), generations + 1)
    and flock.is_near_a_mate(ancestry.parent_of(flock.parents, child, 1), generations + 1)
  claim are_near

  prove every mate: Id {
    every line in 1..2 << generations {
      if flock.is_mate(mate) and flock.follow(mate, line) == child { are_near }
    }
  } by {
    line_is_near(flock, mate, 2 * line, generations + 1)
    line_is_near(flock, mate, 2 * line + 1, generations + 1)
  }
}
