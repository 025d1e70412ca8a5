// Why the masks pick out just the joins. This needs a flock that has no loops.
import ../ancestry
import ../descent { Fan, bits_bound, steps, wedge }
import ../flock { Flock, Id, nobody }
import ../wright { Pair, is_join, is_on_line, lines_bound, share_an_animal }

// The wedges of an animal's lines that end at an ancestor, and whose bits are below `end`.
pub spec fn fan_to(flock: Flock, animal: Id, ancestor: Id, end: Int) -> Fan {
  decreases end

  if end <= 1 or ancestor == nobody { return 0 }
  earlier = fan_to(flock, animal, ancestor, end - 1)
  if flock.follow(animal, end - 1) == ancestor { earlier | wedge(end - 1) } else { earlier }
}

pub spec fn her_fan(pair: Pair, his: Int) -> Fan {
  fan_to(pair.flock, pair.ewe, pair.flock.follow(pair.ram, his), lines_bound(pair.generations))
}

// Her lines that pass through any animal on his.
pub spec fn crossed_by(pair: Pair, his: Int) -> Fan {
  decreases his

  if his < 1 { 0 } else { crossed_by(pair, his / 2) | her_fan(pair, his) }
}

pub spec fn joined_by(pair: Pair, his: Int) -> Fan {
  her_fan(pair, his) & ~crossed_by(pair, his / 2)
}

pub proof fn masks_count_joins(pair: Pair, his: Int) {
  require his >= 1
  claim joined_by(pair, his).count_ones() == pair.sixty_fourths(his)

  masks_count_joins_below(pair, his, lines_bound(pair.generations))
}

proof fn masks_count_joins_below(pair: Pair, his: Int, end: Int) {
  spec (flock, ancestor, mask) =
    (pair.flock, pair.flock.follow(pair.ram, his), crossed_by(pair, his / 2))

  require his >= 1, 1 <= end <= lines_bound(pair.generations)
  decreases end

  claim (fan_to(flock, pair.ewe, ancestor, end) & ~mask).count_ones()
    == range_list(1, end).sum(line => pair.join_weight(his, line))

  if end == 1 { return }
  hers = end - 1
  masks_count_joins_below(pair, his, hers)
  if ancestor == nobody or flock.follow(pair.ewe, hers) != ancestor { return }

  wedge_is_new(flock, pair.ewe, hers, hers)
  mask_is_all_or_nothing(pair, his, his / 2, hers)
  adds_a_wedge(fan_to(flock, pair.ewe, ancestor, hers), hers, mask)
}

proof fn adds_a_wedge(fan: Fan, line: Int, mask: Fan) {
  require 1 <= line < bits_bound, fan & wedge(line) == 0
  claim if wedge(line) & ~mask == 0 { (fan | wedge(line)) & ~mask == fan & ~mask }
  claim if wedge(line) & mask == 0 {
    ((fan | wedge(line)) & ~mask).count_ones() == (fan & ~mask).count_ones() + (64 >> steps(line))
  }

  wedge_size(line)
}

pub proof fn wedge_size(line: Int) {
  require 1 <= line < bits_bound
  claim wedge(line).count_ones() == 64 >> steps(line)
}

pub spec fn starts_with(line: Int, start: Int) -> Bool {
  decreases line
  claim if result { 1 <= start <= line }

  line >= 1 and (line == start or starts_with(line / 2, start))
}

pub proof fn wedges_nest(line: Int, other: Int) {
  require 1 <= line < bits_bound, 1 <= other < bits_bound
  claim if starts_with(line, other) { wedge(line) & ~wedge(other) == 0 }
  claim starts_with(line, other) or starts_with(other, line) or wedge(line) & wedge(other) == 0

  descent.fans_show_overlaps(descent.Line(u8(line)), descent.Line(u8(other)))
}

// What's left of a line after its start, as a line from the animal that's there.
pub spec fn rest_of(flock: Flock, animal: Id, line: Int, start: Int) -> Int {
  require starts_with(line, start)
  decreases line
  claim result >= 1 and (result == 1) == (line == start)
  claim result <= line and if line < bits_bound { steps(result) == steps(line) - steps(start) }
  claim flock.follow(flock.follow(animal, start), result) == flock.follow(animal, line)

  if line == start { 1 } else { 2 * rest_of(flock, animal, line / 2, start) + line % 2 }
}

// One line and then another.
spec fn chained(flock: Flock, animal: Id, first: Int, second: Int) -> Int {
  require first >= 1, second >= 1
  decreases second
  claim result >= first
    and flock.follow(animal, result) == flock.follow(flock.follow(animal, first), second)

  if second == 1 { first } else { 2 * chained(flock, animal, first, second / 2) + second % 2 }
}

pub proof fn line_has_no_repeat(flock: Flock, animal: Id, line: Int, start: Int) {
  require starts_with(line, start), line != start, flock.follow(animal, line) != nobody
  claim flock.follow(animal, line) != flock.follow(animal, start)

  ancestry.shows_a_loop(
    flock.parents,
    flock.follow(animal, start),
    rest_of(flock, animal, line, start),
  )
}

proof fn wedge_is_new(flock: Flock, animal: Id, line: Int, end: Int) {
  require 1 <= end <= line < bits_bound, flock.follow(animal, line) != nobody
  decreases end
  claim fan_to(flock, animal, flock.follow(animal, line), end) & wedge(line) == 0

  if end == 1 { return }
  wedge_is_new(flock, animal, line, end - 1)
  wedges_nest(line, end - 1)
  if starts_with(line, end - 1) { line_has_no_repeat(flock, animal, line, end - 1) }
}

// Her line ends at an ancestor of `lamb`, so it can't go on to `lamb`.
proof fn fan_is_all_or_nothing(flock: Flock, ewe: Id, hers: Int, lamb: Id, up: Int, end: Int) {
  spec fan = fan_to(flock, ewe, lamb, end)

  require 1 <= hers < end <= bits_bound,
    up > 1,
    flock.follow(lamb, up) == flock.follow(ewe, hers),
    flock.follow(ewe, hers) != nobody

  claim if is_on_line(flock, lamb, ewe, hers / 2) {
    wedge(hers) & ~fan == 0
  } else {
    wedge(hers) & fan == 0
  }

  nobody_has_no_ancestors(flock, up)
  if is_on_line(flock, lamb, ewe, hers / 2) {
    start = place_on_line(flock, lamb, ewe, hers / 2)
    wedges_nest(hers, start)
    fan_has_wedge(flock, ewe, start, end)
  } else {
    fan_misses_wedge(flock, ewe, hers, lamb, up, end)
  }
}

pub proof fn nobody_has_no_ancestors(flock: Flock, line: Int) {
  claim flock.follow(nobody, line) == nobody
}

pub spec fn place_on_line(flock: Flock, animal: Id, start: Id, line: Int) -> Int {
  require is_on_line(flock, animal, start, line)
  decreases line
  claim starts_with(line, result) and flock.follow(start, result) == animal

  if flock.follow(start, line) == animal {
    line
  } else {
    place_on_line(flock, animal, start, line / 2)
  }
}

pub proof fn start_is_on_line(flock: Flock, animal: Id, line: Int, start: Int) {
  claim if starts_with(line, start) { is_on_line(flock, flock.follow(animal, start), animal, line) }
}

pub proof fn fan_has_wedge(flock: Flock, animal: Id, line: Int, end: Int) {
  require 1 <= line < end, flock.follow(animal, line) != nobody
  decreases end
  claim wedge(line) & ~fan_to(flock, animal, flock.follow(animal, line), end) == 0

  if line < end - 1 { fan_has_wedge(flock, animal, line, end - 1) }
}

proof fn fan_misses_wedge(flock: Flock, ewe: Id, hers: Int, lamb: Id, up: Int, end: Int) {
  require 1 <= hers < bits_bound,
    1 <= end <= bits_bound,
    up > 1,
    flock.follow(lamb, up) == flock.follow(ewe, hers),
    lamb != nobody
  require not is_on_line(flock, lamb, ewe, hers / 2)
  decreases end
  claim wedge(hers) & fan_to(flock, ewe, lamb, end) == 0

  if end == 1 { return }
  other = end - 1
  fan_misses_wedge(flock, ewe, hers, lamb, up, other)
  if flock.follow(ewe, other) != lamb { return }

  wedges_nest(hers, other)
  start_is_on_line(flock, ewe, hers / 2, other)
  if starts_with(other, hers) {
    ancestry.shows_a_loop(
      flock.parents,
      lamb,
      chained(flock, lamb, up, rest_of(flock, ewe, other, hers)),
    )
  }

  prove wedge(hers) & wedge(other) == 0
}

proof fn mask_is_all_or_nothing(pair: Pair, his: Int, start: Int, hers: Int) {
  spec (flock, mask) = (pair.flock, crossed_by(pair, start))

  require 1 <= hers < lines_bound(pair.generations),
    start < his,
    start == 0 or starts_with(his, start)
  require flock.follow(pair.ram, his) == flock.follow(pair.ewe, hers),
    flock.follow(pair.ewe, hers) != nobody
  decreases start

  claim if share_an_animal(flock, pair.ram, start, pair.ewe, hers / 2) {
    wedge(hers) & ~mask == 0
  } else {
    wedge(hers) & mask == 0
  }

  if start == 0 { return }
  shorter_start(his, start)
  mask_is_all_or_nothing(pair, his, start / 2, hers)
  up = rest_of(flock, pair.ram, his, start)
  fan_is_all_or_nothing(
    flock,
    pair.ewe,
    hers,
    flock.follow(pair.ram, start),
    up,
    lines_bound(pair.generations),
  )
}

pub proof fn shorter_start(line: Int, start: Int) {
  claim if start > 1 and starts_with(line, start) { starts_with(line, start / 2) }
}
