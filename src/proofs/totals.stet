// Why each of the rams' lines gets the right score, and why those add up to each pair's.
part of pairings

// ## One line's score

// Her lines that pass through any animal on one of a ram's lines.
spec fn crossed(fans: [Fan], his: RamLines, ram: Int, line: Int) -> Fan {
  decreases line

  if line < 1 or line >= bits_bound { return 0 }
  animals = his.pedigrees.get(ram) else return 0
  crossed(fans, his, ram, line / 2) | (fans.get(animals[line]) else 0)
}

proof fn crosses_one_more(fans: [Fan], his: RamLines, ram: Int, line: Int, mask: Fan) {
  require 0 <= line < bits_bound,
    fans.get(0) == 0,
    every animals in his.pedigrees { animals[0] == 0 }
  claim if his.pedigrees.get(ram) is some(animals) and fans.get(animals[line]) is some(fan) {
    (mask | fan) | crossed(fans, his, ram, line / 2) == mask | crossed(fans, his, ram, line)
  }

  if his.pedigrees.get(ram) is some(animals) and fans.get(animals[line]) is some(fan) {
    prove crossed(fans, his, ram, line) == crossed(fans, his, ram, line / 2) | fan
  }
}

spec fn masked_score(
  his: RamLines,
  at: Int,
  meeting: Meeting,
  inbreeding: u32,
  fans: [Fan],
) -> Int {
  opaque

  (ram, line) = (his.rams.get(at) else 0, his.lines.get(at) else own_line)
  ewe_lines = (fans.get(meeting.ancestor) else 0) & ~crossed(fans, his, ram, line.bits / 2)
  weighed(steps(line.bits), ewe_lines.count_ones(), max(his.inbreeding.get(at) else 0, inbreeding))
}

spec fn unmasked_score(his: RamLines, at: Int, meeting: Meeting, inbreeding: u32) -> Int {
  opaque

  halvings = (his.lengths.get(at) else 0) + steps(meeting.her_nearest.bits) + 1
  (whole + Int(max(his.inbreeding.get(at) else 0, inbreeding))) >> halvings
}

// The ancestor's inbreeding, as she sees it.
spec fn Turn.inbreeding(self, meeting: Meeting) -> u32 {
  own = @index.inbreeding.get(meeting.ancestor) else return 0
  own.by_generations_left[max_generations - steps(meeting.her_nearest.bits)]
}

proof fn nearer_side_sees_more(turn: Turn, meeting: Meeting, at: Int) {
  spec (index, place) = (turn.index, turn.place(at))
  spec inbreeding = max(index.lines.inbreeding.get(at) else 0, turn.inbreeding(meeting))

  require turn.is_traced(), turn.is_meeting(meeting), meeting.lines.has(at)

  claim turn.added_by(at) == weighed(steps(place.line.bits), turn.sixty_fourths(at), inbreeding)

  (flock, ram) = (index.flock, turn.pair(place.ram).ram)
  (his, hers) = (place.nearest.bits, meeting.her_nearest.bits)
  ancestor = flock.follow(ram, place.line.bits)
  prove flock.follow(ram, his) == ancestor and flock.follow(turn.ewe, hers) == ancestor

  wright.first_line_is_shortest(flock, ram, his)
  wright.first_line_is_shortest(flock, turn.ewe, hers)

  (his_left, her_left) = (max_generations - steps(his), max_generations - steps(hers))
  prove index.inbreeding[place.ancestor].describes(flock, ancestor, index.numbers)
  prove (index.lines.inbreeding.get(at) else 0) == wright.inbreeding(flock, ancestor, his_left)
  prove turn.inbreeding(meeting) == wright.inbreeding(flock, ancestor, her_left)
  shortcuts.inbreeding_grows(flock, ancestor, min(his_left, her_left), max(his_left, her_left))
}

proof fn masked_score_is_right(turn: Turn, meeting: Meeting, at: Int, fans: [Fan]) {
  require turn.is_traced(), turn.is_meeting(meeting), meeting.lines.has(at), turn.are_fans(fans)
  claim masked_score(turn.index.lines, at, meeting, turn.inbreeding(meeting), fans)
    == turn.added_by(at)

  place = turn.place(at)
  nearer_side_sees_more(turn, meeting, at)
  line_is_masked(turn, at)
  numbers_keep_masks(turn, fans, place.ram, place.line.bits / 2)
  masking.masks_count_joins(turn.pair(place.ram), place.line.bits)
}

proof fn numbers_keep_masks(turn: Turn, fans: [Fan], ram: Int, line: Int) {
  require turn.is_traced(),
    turn.are_fans(fans),
    0 <= ram < turn.index.rams.size,
    0 <= line < bits_bound
  decreases line
  claim crossed(fans, turn.index.lines, ram, line) == masking.crossed_by(turn.pair(ram), line)

  if line == 0 { return }
  animal = turn.index.flock.follow(turn.index.rams[ram], line)
  numbers_keep_fans(turn, animal, bits_bound)
  numbers_keep_masks(turn, fans, ram, line / 2)
}

proof fn unmasked_score_is_right(turn: Turn, meeting: Meeting, at: Int) {
  require turn.is_traced(), turn.is_meeting(meeting), meeting.lines.has(at), not meeting.may_overlap
  claim unmasked_score(turn.index.lines, at, meeting, turn.inbreeding(meeting)) == turn.added_by(at)

  nearer_side_sees_more(turn, meeting, at)
  inbreeding = max(turn.index.lines.inbreeding.get(at) else 0, turn.inbreeding(meeting))
  one_join_is_a_shift(steps(turn.place(at).line.bits), steps(meeting.her_nearest.bits), inbreeding)
}

proof fn one_join_is_a_shift(his_steps: Int, her_steps: Int, inbreeding: u32) {
  require 0 <= his_steps <= max_generations, 0 <= her_steps <= max_generations
  claim weighed(his_steps, 64 >> her_steps, inbreeding)
    == (whole + Int(inbreeding)) >> (his_steps + her_steps + 1)
}

// ## Adding them up

spec fn JoinList.has_room(self) -> Bool { @count <= @rams.size and @count <= @scores.size }

// It has what the earlier list had, and then an item for each of these lines.
spec fn JoinList.continues(
  self,
  earlier: JoinList,
  his: RamLines,
  lines: Span,
  score: fn(Int) -> Int,
) -> Bool {
  earlier.has_room()
    and @has_room()
    and lines.start <= lines.end
    and @count == earlier.count + lines.end - lines.start
    and (every item in 0..earlier.count {
      @rams[item] == earlier.rams[item] and @scores[item] == earlier.scores[item]
    })
    and every item in earlier.count..@count {
      at = lines.start + item - earlier.count
      his.rams.get(at) == @rams[item] and @scores[item] == score(at)
    }
}

// A ram's total in the first `count` items.
spec fn JoinList.total(self, ram: Int, count: Int) -> Int {
  decreases count

  if count <= 0 or count > @rams.size or count > @scores.size { return 0 }
  @total(ram, count - 1) + if @rams[count - 1] == ram { @scores[count - 1] } else { 0 }
}

spec fn Turn.added_to(self, ram: Int, at: Int) -> Int {
  if @place(at).ram == ram { @added_by(at) } else { 0 }
}

spec fn Turn.span_total(self, ram: Int, lines: Span) -> Int {
  opaque

  range_list(lines.start, lines.end).sum(at => @added_to(ram, at))
}

proof fn totals_grow(turn: Turn, earlier: JoinList, later: JoinList, lines: Span, ram: Int) {
  require later.continues(earlier, turn.index.lines, lines, at => turn.added_by(at))
  require lines.end <= turn.index.lines.places.size
  claim later.total(ram, later.count)
    == earlier.total(ram, earlier.count) + turn.span_total(ram, lines)

  prove every more in 0..lines.end - lines.start + 1 {
    later.total(ram, earlier.count + more)
      == earlier.total(ram, earlier.count)
        + range_list(lines.start, lines.start + more).sum(at => turn.added_to(ram, at))
  }
}

proof fn meetings_add_up(turn: Turn, meetings: [Meeting], ram: Int) {
  require turn.are_meetings(meetings), 0 <= ram < turn.index.rams.size
  claim meetings.sum(each => turn.span_total(ram, each.lines)) == turn.pair(ram).score()

  (pair, places) = (turn.pair(ram), turn.index.lines.places)
  sum_by_places(turn, meetings, ram)
  sum_same(
    range_list(0, places.size),
    at => times_met(meetings, at) * turn.added_to(ram, at),
    at => turn.added_to(ram, at),
  )
  sum_by_lines(turn, ram, places.size)
  prove every his in 1..bits_bound {
    ram_index.times_filed(places, ram, his) * pair.line_score(his) == pair.line_score(his)
  } by {
    if turn.index.lines.pedigrees[ram][his] == 0 {
      masking.masks_count_joins(pair, his)
      wright.no_joins_add_nothing(pair, his)
    }
  }

  sum_same(
    range_list(1, bits_bound),
    his => ram_index.times_filed(places[..places.size], ram, his) * pair.line_score(his),
    his => pair.line_score(his),
  )
}

proof fn sum_by_places(turn: Turn, meetings: [Meeting], ram: Int) {
  spec size = turn.index.lines.places.size

  require every each in meetings { each.lines.start <= each.lines.end <= size }

  claim meetings.sum(each => turn.span_total(ram, each.lines))
    == range_list(0, size).sum(at => times_met(meetings, at) * turn.added_to(ram, at))

  prove every each in meetings {
    turn.span_total(ram, each.lines)
      == range_list(0, size).sum(at => turn.added_in(ram, each.lines, at))
  } by {
    span_total_is_its_part(turn, ram, each.lines, size)
  }

  prove every at in 0..size {
    times_met(meetings, at) * turn.added_to(ram, at)
      == meetings.sum(each => turn.added_in(ram, each.lines, at))
  } by {
    each_meeting_adds_it(turn, ram, meetings, at)
  }

  sum_by_rows_or_columns(
    meetings,
    range_list(0, size),
    (each, at) => turn.added_in(ram, each.lines, at),
    each => turn.span_total(ram, each.lines),
    at => times_met(meetings, at) * turn.added_to(ram, at),
  )
}

spec fn Turn.added_in(self, ram: Int, lines: Span, at: Int) -> Int {
  if lines.has(at) { @added_to(ram, at) } else { 0 }
}

proof fn span_total_is_its_part(turn: Turn, ram: Int, lines: Span, size: Int) {
  require size >= 0
  decreases size
  claim range_list(0, size).sum(at => turn.added_in(ram, lines, at))
    == range_list(lines.start, min(lines.end, size)).sum(at => turn.added_to(ram, at))

  if size > 0 { span_total_is_its_part(turn, ram, lines, size - 1) }
}

proof fn each_meeting_adds_it(turn: Turn, ram: Int, meetings: [Meeting], at: Int) {
  claim times_met(meetings, at) * turn.added_to(ram, at)
    == meetings.sum(each => turn.added_in(ram, each.lines, at))
}

proof fn sum_by_lines(turn: Turn, ram: Int, size: Int) {
  spec (pair, places) = (turn.pair(ram), turn.index.lines.places)

  require 0 <= size <= places.size
  decreases size

  claim range_list(0, size).sum(at => turn.added_to(ram, at)) == range_list(1, bits_bound)
    .sum(his => ram_index.times_filed(places[..size], ram, his) * pair.line_score(his))

  if size == 0 { return }
  last = places[size - 1]
  sum_by_lines(turn, ram, size - 1)

  sum_differs_at(
    range_list(1, bits_bound),
    last.line.bits - 1,
    his => ram_index.times_filed(places[..size], ram, his) * pair.line_score(his),
    his => ram_index.times_filed(places[..size - 1], ram, his) * pair.line_score(his),
  )
}
