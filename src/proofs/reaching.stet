// Why adding parents six times reaches just the animals that are on the mates' lines.
part of flock

spec fn Flock.are_near_mates(self, members: [Bool], generations: Generations) -> Bool {
  members.size == @marks.size and every id: Id {
    if id != nobody {
      (members.get(id) == true) == @is_near_a_mate(id, generations)
    }
  }
}

// `more` has the members, and the parents of those below `end`.
spec fn Flock.adds_parents(self, more: [Bool], members: [Bool], end: Int) -> Bool {
  more.size == members.size and end <= min(members.size, @parents.size) and every id: Id {
    is_added = any child in 0..end {
      members[child] and (@parents[child][0] == id or @parents[child][1] == id)
    }

    (more.get(id) == true) == (members.get(id) == true or is_added)
  }
}

proof fn one_generation_further(
  flock: Flock,
  members: [Bool],
  more: [Bool],
  generations: Generations,
) {
  require generations < max_generations, flock.are_near_mates(members, generations)
  require members.size <= Id.max_value(), flock.adds_parents(more, members, members.size)
  claim flock.are_near_mates(more, generations + 1)

  prove every child in 1..members.size {
    every side in 0..2 {
      if members[child] {
        flock.is_near_a_mate(flock.parents[child][side], generations + 1)
      }
    }
  } by {
    parents_are_near(flock, Id(child), generations)
  }
}

proof fn line_is_near(flock: Flock, mate: Id, line: Int, generations: Generations) {
  require flock.is_mate(mate), 1 <= line < 2 << generations
  claim flock.is_near_a_mate(flock.follow(mate, line), generations)
}

proof fn parents_are_near(flock: Flock, child: Id, generations: Generations) {
  require generations < max_generations, flock.is_near_a_mate(child, generations)

  spec are_near = flock.is_near_a_mate(child, generations + 1)
    and flock.is_near_a_mate(ancestry.parent_of(flock.parents, child, 0), generations + 1)
    and flock.is_near_a_mate(ancestry.parent_of(flock.parents, child, 1), generations + 1)
  claim are_near

  prove every mate: Id {
    every line in 1..2 << generations {
      if flock.is_mate(mate) and flock.follow(mate, line) == child { are_near }
    }
  } by {
    line_is_near(flock, mate, 2 * line, generations + 1)
    line_is_near(flock, mate, 2 * line + 1, generations + 1)
  }
}
