// The two facts about Wright's sum that the index of the rams' lines relies on.
import ../descent { bits_bound, max_generations, steps }
import ../flock { Flock, Id, nobody }
import ../score { whole }
import ../wright {
  Pair, distance, inbreeding, is_join, is_on_line, lines_bound, parents_of, share_an_animal,
  weighed,
}
import ./fans { line_has_no_repeat, place_on_line, rest_of, start_is_on_line, starts_with }

// ## More generations never give less inbreeding

pub proof fn inbreeding_grows(flock: Flock, animal: Id, fewer: Int, more: Int) {
  require fewer <= more
  decreases (max(more, 0), 0)
  claim 0 <= inbreeding(flock, animal, fewer) <= inbreeding(flock, animal, more)

  if more <= 0 { return }
  (near, far) = (parents_of(flock, animal, fewer - 1), parents_of(flock, animal, more - 1))
  prove every his in 1..bits_bound { 0 <= near.line_score(his) <= far.line_score(his) } by {
    line_score_grows(near, more - 1, his)
  }

  longer_sum(
    lines_bound(fewer - 1),
    lines_bound(more - 1),
    his => near.line_score(his),
    his => far.line_score(his),
  )
}

proof fn line_score_grows(near: Pair, more: Int, his: Int) {
  spec far = Pair { ..near, generations: more }

  require near.generations <= more
  decreases (max(more, 0), 1)

  claim 0 <= near.line_score(his) <= far.line_score(his)

  (flock, ancestor) = (near.flock, near.flock.follow(near.ram, his))
  nearest = min(distance(flock, near.ram, ancestor), distance(flock, near.ewe, ancestor))
  inbreeding_grows(flock, ancestor, near.generations - nearest, more - nearest)
  longer_sum(
    lines_bound(near.generations),
    lines_bound(more),
    hers => near.join_weight(his, hers),
    hers => far.join_weight(his, hers),
  )
  weight_grows(
    steps(his),
    near.sixty_fourths(his),
    far.sixty_fourths(his),
    inbreeding(flock, ancestor, near.generations - nearest),
    inbreeding(flock, ancestor, more - nearest),
  )
}

proof fn weight_grows(length: Int, few: Int, many: Int, low: Int, high: Int) {
  require 0 <= length <= max_generations, 0 <= few <= many, 0 <= low <= high
  claim 0 <= weighed(length, few, low) <= weighed(length, many, high)
}

proof fn longer_sum(short: Int, long: Int, small: fn(Int) -> Int, large: fn(Int) -> Int) {
  require 1 <= short <= long, every at in 1..long { 0 <= small(at) <= large(at) }
  claim 0 <= range_list(1, short).sum(small) <= range_list(1, long).sum(large)

  sum_le(range_list(1, short), small, large)
}

// ## Lines that meet before their ancestor, and then part, pass through a fork

// An animal *forks* to each ancestor at which its parents' lines join.
pub spec fn forks_to(flock: Flock, animal: Id, ancestor: Id) -> Bool {
  parents = parents_of(flock, animal, max_generations - 1)
  any line in 1..bits_bound / 2 {
    parents.sixty_fourths(line) != 0 and flock.follow(parents.ram, line) == ancestor
  }
}

pub spec fn have_same_last_step(flock: Flock, ram: Id, his: Int, ewe: Id, hers: Int) -> Bool {
  his > 1
    and hers > 1
    and his % 2 == hers % 2
    and flock.follow(ram, his / 2) == flock.follow(ewe, hers / 2)
}

// The longest start of his line that ends on hers.
pub spec fn last_shared(flock: Flock, ram: Id, his: Int, ewe: Id, hers: Int) -> Int {
  require share_an_animal(flock, ram, his, ewe, hers)
  decreases his
  claim starts_with(his, result) and is_on_line(flock, flock.follow(ram, result), ewe, hers)
  claim every start in result + 1..=his {
    if starts_with(his, start) { not is_on_line(flock, flock.follow(ram, start), ewe, hers) }
  }

  if is_on_line(flock, flock.follow(ram, his), ewe, hers) { return his }
  last_shared(flock, ram, his / 2, ewe, hers)
}

pub proof fn last_shared_animal_forks(flock: Flock, ram: Id, his: Int, ewe: Id, hers: Int) {
  spec ancestor = flock.follow(ram, his)

  require 1 <= his < bits_bound,
    1 <= hers < bits_bound,
    ancestor != nobody,
    ancestor == flock.follow(ewe, hers)
  require share_an_animal(flock, ram, his / 2, ewe, hers / 2),
    not have_same_last_step(flock, ram, his, ewe, hers)

  claim forks_to(
    flock,
    flock.follow(ram, last_shared(flock, ram, his / 2, ewe, hers / 2)),
    ancestor,
  )

  // Each line goes on from the fork to one of its parents, and they share nobody after that.
  his_start = last_shared(flock, ram, his / 2, ewe, hers / 2)
  fork = flock.follow(ram, his_start)
  his_next = next_start(his, his_start)
  her_next = next_start(hers, place_on_line(flock, fork, ewe, hers / 2))
  (his_parent, her_parent) = (flock.follow(ram, his_next), flock.follow(ewe, her_next))
  (his_rest, her_rest) = (rest_of(flock, ram, his, his_next), rest_of(flock, ewe, hers, her_next))
  prove his_parent == flock.follow(fork, 2 + his_next % 2)
    and her_parent == flock.follow(fork, 2 + her_next % 2)
  prove every animal: Id {
    if is_on_line(flock, animal, his_parent, his_rest / 2) {
      not is_on_line(flock, animal, her_parent, her_rest / 2)
    }
  } by {
    prove place_in_rest(flock, ram, his, his_next, animal) > his_start
    if is_on_line(flock, animal, her_parent, her_rest / 2) {
      start_is_on_line(flock, ewe, hers / 2, place_in_rest(flock, ewe, hers, her_next, animal))
    }
  }

  // If both went to the same parent, it would be a later shared animal, or their last step.
  prove his_next % 2 != her_next % 2 by {
    if his_next != his { line_has_no_repeat(flock, ram, his, his_next) }
    if her_next != hers { line_has_no_repeat(flock, ewe, hers, her_next) }
    start_is_on_line(flock, ewe, hers / 2, her_next)
  }

  if his_next % 2 == 0 {
    separate_lines_fork(flock, fork, his_rest, her_rest)
  } else {
    separate_lines_fork(flock, fork, her_rest, his_rest)
  }
}

spec fn next_start(line: Int, start: Int) -> Int {
  require starts_with(line / 2, start)
  decreases line
  claim starts_with(line, result) and result / 2 == start

  if line / 2 == start { line } else { next_start(line / 2, start) }
}

spec fn place_in_rest(flock: Flock, lamb: Id, line: Int, start: Int, animal: Id) -> Int {
  require starts_with(line, start),
    is_on_line(flock, animal, flock.follow(lamb, start), rest_of(flock, lamb, line, start) / 2)
  decreases line
  claim start <= result and starts_with(line / 2, result) and flock.follow(lamb, result) == animal

  if flock.follow(lamb, line / 2) == animal { return line / 2 }
  place_in_rest(flock, lamb, line / 2, start, animal)
}

proof fn separate_lines_fork(flock: Flock, fork: Id, his: Int, hers: Int) {
  spec parents = parents_of(flock, fork, max_generations - 1)
  spec ancestor = flock.follow(parents.ram, his)

  require 1 <= his < bits_bound / 2,
    1 <= hers < bits_bound / 2,
    ancestor != nobody,
    ancestor == flock.follow(parents.ewe, hers)
  require every animal: Id {
    not is_on_line(flock, animal, parents.ram, his / 2)
      or not is_on_line(flock, animal, parents.ewe, hers / 2)
  }

  claim forks_to(flock, fork, ancestor)

  if share_an_animal(flock, parents.ram, his / 2, parents.ewe, hers / 2) {
    start_is_on_line(
      flock,
      parents.ram,
      his / 2,
      last_shared(flock, parents.ram, his / 2, parents.ewe, hers / 2),
    )
  }

  join_is_counted(parents, his, hers)
}

pub proof fn join_is_counted(pair: Pair, his: Int, hers: Int) {
  require 1 <= hers < lines_bound(pair.generations)
  claim pair.sixty_fourths(his) >= pair.join_weight(his, hers)

  sum_without(
    range_list(1, lines_bound(pair.generations)),
    hers - 1,
    line => pair.join_weight(his, line),
  )
}
