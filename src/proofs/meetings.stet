// Why `find_meetings` may skip the lines that it does, and why some meetings need no masks.
part of pairings

// One ewe's turn to be scored. `numbers` is her pedigree.
spec data Turn { index: RamIndex, ewe: Id, numbers: [Number; bits_bound] }

spec fn Turn.is_traced(self) -> Bool {
  every bits in 0..bits_bound { @numbers[bits] == @number(@index.flock.follow(@ewe, bits)) }
}

spec fn Turn.number(self, id: Id) -> Number { number_of(@index.numbers, id) }

spec fn Turn.pair(self, ram: Int) -> wright.Pair { @index.pair(ram, @ewe) }

spec fn Turn.has_place(self, at: Int) -> Bool { 0 <= at < @index.lines.places.size }

spec fn Turn.place(self, at: Int) -> Place { @index.lines.places.get(at) else Place {} }

// What one of the rams' lines should add to his score.
spec fn Turn.added_by(self, at: Int) -> Int {
  @pair(@place(at).ram).line_score(@place(at).line.bits)
}

spec fn Turn.sixty_fourths(self, at: Int) -> Int {
  @pair(@place(at).ram).sixty_fourths(@place(at).line.bits)
}

// ## Her fans

spec fn numbered_fan(numbers: [Number; bits_bound], number: Int, end: Int) -> Fan {
  decreases end

  if end <= 1 or end > bits_bound or number == 0 { return 0 }
  earlier = numbered_fan(numbers, number, end - 1)
  if numbers[end - 1] == number { earlier | wedge(end - 1) } else { earlier }
}

spec fn Turn.fan(self, number: Int) -> Fan { numbered_fan(@numbers, number, bits_bound) }

spec fn Turn.are_fans(self, fans: [Fan]) -> Bool {
  fans.size == @index.ids.size and every number, fan in fans { fan == @fan(number) }
}

proof fn fan_needs_a_line(numbers: [Number; bits_bound], number: Int, end: Int) {
  require 1 <= end <= bits_bound
  decreases end
  claim (numbered_fan(numbers, number, end) != 0)
    == (number != 0 and any bits in 1..end { numbers[bits] == number })

  if end == 1 { return }
  fan_needs_a_line(numbers, number, end - 1)
}

proof fn numbers_keep_fans(turn: Turn, id: Id, end: Int) {
  require turn.is_traced(), 1 <= end <= bits_bound, id == nobody or turn.number(id) != 0
  decreases end
  claim numbered_fan(turn.numbers, turn.number(id), end)
    == masking.fan_to(turn.index.flock, turn.ewe, id, end)

  if end > 1 { numbers_keep_fans(turn, id, end - 1) }
}

// A line adds nothing if she lacks its ancestor, or only has it through the same child.
proof fn line_is_masked(turn: Turn, at: Int) {
  spec place = turn.place(at)
  spec (pair, his) = (turn.pair(place.ram), place.line.bits)

  require turn.is_traced(), turn.has_place(at)

  claim 0 < place.ancestor < turn.index.ids.size
  claim masking.her_fan(pair, his) == turn.fan(place.ancestor)
  claim if turn.fan(place.ancestor) & ~turn.fan(place.child) == 0 { turn.added_by(at) == 0 }

  place_is_followed(turn, at)
  numbers_keep_fans(turn, pair.flock.follow(pair.ram, his), bits_bound)
  numbers_keep_fans(turn, pair.flock.follow(pair.ram, his / 2), bits_bound)
  masks_nest(
    masking.her_fan(pair, his),
    masking.her_fan(pair, his / 2),
    masking.crossed_by(pair, his / 2),
  )
  masks_nest(masking.crossed_by(pair, his / 2 / 2), masking.her_fan(pair, his / 2), 0)
  prove if turn.fan(place.ancestor) & ~turn.fan(place.child) == 0 {
    masking.joined_by(pair, his) == 0
  }

  masking.masks_count_joins(pair, his)
  wright.no_joins_add_nothing(pair, his)
}

proof fn place_is_followed(turn: Turn, at: Int) {
  spec (place, flock) = (turn.place(at), turn.index.flock)
  spec ram = turn.pair(place.ram).ram

  require turn.has_place(at)

  claim place.ram < turn.index.rams.size
  claim place.ancestor == turn.number(flock.follow(ram, place.line.bits)) and place.ancestor != 0
  claim place.child == turn.number(flock.follow(ram, place.line.bits / 2))
  claim place.line.bits == 1 or place.child != 0
}

// ## Meetings

spec fn times_listed(numbers: [Number; bits_bound], lines: [Line], ancestor: Int) -> Int {
  lines.count(line => numbers[line.bits] == ancestor)
}

spec fn times_met(meetings: [Meeting], at: Int) -> Int {
  meetings.count(each => each.lines.has(at))
}

// If its lines can't overlap hers, each makes one join, which is with her nearest.
spec fn Turn.is_meeting(self, meeting: Meeting) -> Bool {
  hers = meeting.her_nearest
  meeting.lines.start <= meeting.lines.end <= @index.lines.places.size
    and @numbers[hers.bits] == meeting.ancestor
    and is_first(@numbers, hers)
    and every at in meeting.lines.start..meeting.lines.end {
      @place(at).ancestor == meeting.ancestor
        and (meeting.may_overlap or @sixty_fourths(at) == 64 >> steps(hers.bits))
    }
}

// Each line that adds anything is in just one meeting.
spec fn Turn.are_meetings(self, meetings: [Meeting]) -> Bool {
  (every meeting in meetings { @is_meeting(meeting) }) and every at in 0..@index.lines.places.size {
    @added_by(at) == 0 or times_met(meetings, at) == 1
  }
}

spec fn Turn.spans_of(self, number: Int) -> ram_index.Spans {
  @index.lines.spans.get(number) else ram_index.Spans {}
}

spec fn Turn.through_child(self, hers: Line) -> Span {
  @spans_of(@numbers[hers.bits / 2]).to_parents[hers.bits % 2]
}

spec fn Turn.skipped(self, hers: Line) -> Span {
  if @fan(@numbers[hers.bits]) & ~@fan(@numbers[hers.bits / 2]) == 0 {
    @through_child(hers)
  } else {
    Span {}
  }
}

spec fn Turn.forks_on(self, line: Int) -> u32 {
  decreases line

  if line < 1 or line >= bits_bound { return 0 }
  @forks_on(line / 2) | (@index.inbreeding.get(@numbers[line])?.forks else 0)
}

spec fn Turn.needs_no_masks(self, hers: Line) -> Bool {
  ancestor = @numbers[hers.bits]
  @fan(ancestor) == wedge(hers.bits) and not has_fork(@forks_on(hers.bits / 2), ancestor)
}

proof fn meetings_surround_the_skipped(turn: Turn, first: Meeting, after: Span) {
  spec (hers, ancestor) = (first.her_nearest, first.ancestor)
  spec (all, skipped) = (turn.spans_of(ancestor).ending_here, turn.skipped(hers))

  require turn.is_traced(),
    ancestor == turn.numbers[hers.bits],
    ancestor != 0,
    is_first(turn.numbers, hers)
  require first.may_overlap or turn.needs_no_masks(hers)
  require first.lines == Span { start: all.start, end: max(all.start, skipped.start) }
  require after == Span { start: max(all.start, skipped.end), end: all.end }

  claim turn.is_meeting(first) and turn.is_meeting(Meeting { ..first, lines: after })
  claim every at, place in turn.index.lines.places {
    turn.added_by(at) == 0
      or Int(first.lines.has(at)) + Int(after.has(at)) == Int(place.ancestor == ancestor)
  }

  span_has_its_ancestor(turn, ancestor)
  span_has_its_last_step(turn, hers)

  prove every at in skipped.start..skipped.end { turn.added_by(at) == 0 } by {
    line_is_masked(turn, at)
  }

  prove every at in all.start..all.end {
    first.may_overlap or skipped.has(at) or turn.sixty_fourths(at) == 64 >> steps(hers.bits)
  } by {
    masks_leave_her_line_whole(turn, hers, at)
  }
}

proof fn span_has_its_ancestor(turn: Turn, ancestor: Number) {
  spec (all, places) = (turn.spans_of(ancestor).ending_here, turn.index.lines.places)

  require ancestor < turn.index.ids.size

  claim all.start <= all.end <= places.size
  claim every at, place in places { all.has(at) == (place.ancestor == ancestor) }
}

proof fn span_has_its_last_step(turn: Turn, hers: Line) {
  spec (span, places) = (turn.through_child(hers), turn.index.lines.places)
  spec (ancestor, child) = (turn.numbers[hers.bits], turn.numbers[hers.bits / 2])

  require turn.is_traced()

  claim span == Span {} or span.start < span.end <= places.size
  claim every at, place in places {
    if span.has(at) { place.ancestor == ancestor and place.child == child }
  }

  claim every at, place in places {
    if place.steps_from(child, hers.bits % 2) { span.has(at) }
  }

  prove every at, place in places {
    if place.steps_from(child, hers.bits % 2) { place.ancestor == ancestor }
  } by {
    place_is_followed(turn, at)
  }
}

proof fn masks_leave_her_line_whole(turn: Turn, line: Line, at: Int) {
  spec (place, hers) = (turn.place(at), line.bits)

  require turn.is_traced(), turn.has_place(at), place.ancestor == turn.numbers[hers]
  require turn.needs_no_masks(line), not turn.skipped(line).has(at)

  claim turn.sixty_fourths(at) == 64 >> steps(hers)

  (pair, his) = (turn.pair(place.ram), place.line.bits)
  (flock, ram, ewe) = (pair.flock, pair.ram, pair.ewe)
  place_is_followed(turn, at)
  line_is_masked(turn, at)
  prove flock.follow(ram, his) == flock.follow(ewe, hers) and flock.follow(ram, his) != nobody

  // His line would have been skipped if it had her last step.
  prove not shortcuts.have_same_last_step(flock, ram, his, ewe, hers) by {
    if shortcuts.have_same_last_step(flock, ram, his, ewe, hers) {
      numbers_keep_fans(turn, flock.follow(ewe, hers / 2), bits_bound)
      masking.fan_has_wedge(flock, ewe, hers / 2, bits_bound)
      masking.wedges_nest(hers, hers / 2)
      prove masking.starts_with(hers, hers / 2)
      masks_nest(wedge(hers), wedge(hers / 2), turn.fan(turn.numbers[hers / 2]))
      span_has_its_last_step(turn, line)
    }
  }

  if wright.share_an_animal(flock, ram, his / 2, ewe, hers / 2) {
    start = shortcuts.last_shared(flock, ram, his / 2, ewe, hers / 2)
    shortcuts.last_shared_animal_forks(flock, ram, his, ewe, hers)
    masking.nobody_has_no_ancestors(flock, masking.rest_of(flock, ram, his, start))
    prove turn.index.lines.pedigrees[place.ram][start] != 0
    fork_is_on_line(turn, flock.follow(ram, start), flock.follow(ram, his), hers / 2)
  }

  shortcuts.join_is_counted(pair, his, hers)
  masking.masks_count_joins(pair, his)
  masking.wedge_size(hers)
  mask_adds_no_ones(wedge(hers), masking.crossed_by(pair, his / 2))
}

proof fn masks_nest(inner: Fan, middle: Fan, outer: Fan) {
  claim if inner & ~middle == 0 and middle & ~outer == 0 { inner & ~outer == 0 }
  claim middle & ~(inner | middle) == 0
}

proof fn mask_adds_no_ones(fan: Fan, mask: Fan) {
  claim (fan & ~mask).count_ones() <= fan.count_ones() by bits
}

proof fn fork_is_on_line(turn: Turn, fork: Id, ancestor: Id, line: Int) {
  spec (index, flock) = (turn.index, turn.index.flock)

  require turn.is_traced(), line < bits_bound, turn.number(fork) != 0
  require wright.is_on_line(flock, fork, turn.ewe, line), shortcuts.forks_to(flock, fork, ancestor)
  decreases line

  claim has_fork(turn.forks_on(line), turn.number(ancestor))

  own = index.inbreeding[turn.numbers[line]]
  ram_index.forks_combine(turn.forks_on(line / 2), own.forks)
  if flock.follow(turn.ewe, line) != fork { fork_is_on_line(turn, fork, ancestor, line / 2) }
}
