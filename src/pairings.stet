// Scores one ewe against all of the rams, by the same joins as kinship.stet makes for one pair.
//
// A short list is made here by storing every item and counting some, since a branch on each would
// be hard to predict.
part proofs/meetings, proofs/totals

import ./descent { Fan, Line, bits_bound, max_generations, own_line, steps, wedge }
import ./flock { Id, nobody }
import ./kinship
import ./pedigree { Pedigree }
import ./proofs/fans as masking
import ./proofs/shortcuts
import ./ram_index { Number, Place, RamIndex, RamLines, Span, has_fork, is_first, lanes, number_of }
import ./score { whole }
import ./wright { weighed }

// It's reused from one ewe to the next.
pub type Pairings {
  pub readonly scores: List<u32>,  // By ram.
  joins: JoinList = JoinList {},
  fans: List<Fan>,  // Her lines to each ancestor, by its number. They're empty between ewes.
  meetings: List<Meeting> = List.filled(2 * bits_bound, Meeting {}),
}
  claim every fan in @fans { fan == 0 }

// What each of the rams' lines adds to his score. Only the first `count` items are in use.
type JoinList {
  rams: List<u32> = [],
  ancestors: List<Number> = [],
  scores: List<u32> = [],
  count: Size = 0,
}

// Some of the rams' lines that end at one of her ancestors.
type Meeting {
  lines: Span = Span {},
  ancestor: Number = 0,
  her_nearest: Line = own_line,
  may_overlap: Bool = false,
}

pub fn Pairings.new(index: RamIndex) -> Pairings {
  Pairings {
    scores: List.filled(index.rams.size, u32(0)),
    fans: List.filled(index.ids.size, Fan(0)),
  }
}

// Passes each ram's position, a shared ancestor and some of its share. Each ancestor's come
// together.
pub inline fn Pairings.each_join(self, visit: fn(u32, Number, u32)) {
  (rams, ancestors) = (@joins.rams[..@joins.count], @joins.ancestors[..@joins.count])
  for at, added in @joins.scores[..@joins.count] {
    if added != 0 { visit(rams[at], ancestors[at], added) }
  }
}

pub simd fn Pairings.score(edit self, index: RamIndex, ewe: Pedigree) {
  require @scores.size == index.rams.size
  proved require ewe.traces(index.flock, ewe.animals[1], max_generations)

  // Each ram's score is Wright's for him and this ewe, as `Scorer.pair_score` is.
  claim index.are_scores(@scores, ewe.animals[1])

  numbers = ram_index.renumber(ewe, index.numbers)
  spec turn = Turn { index, ewe: ewe.animals[1], numbers }
  count = find_meetings(index, numbers, edit @fans, edit @meetings, proof_only(turn.ewe))
  meetings = @meetings[..count]
  @joins.reset(meetings.sum(meeting => Int(meeting.lines.end - meeting.lines.start)) + lanes)
  for done, meeting in meetings {
    invariant every ram in 0..index.rams.size {
      @joins.total(ram, @joins.count)
        == meetings[..done].sum(each => turn.span_total(ram, each.lines))
    }

    spec before = @joins
    generations_left = max_generations - meeting.her_nearest.length()
    inbreeding = index.inbreeding[meeting.ancestor].by_generations_left[generations_left]
    if meeting.may_overlap {
      @joins.add_masked(index.lines, meeting, inbreeding, @fans)
      prove every at in meeting.lines.start..meeting.lines.end {
        masked_score(index.lines, at, meeting, inbreeding, @fans) == turn.added_by(at)
      } by {
        masked_score_is_right(turn, meeting, at, @fans)
      }
    } else {
      @joins.add_all(index.lines, meeting, inbreeding)
      prove every at in meeting.lines.start..meeting.lines.end {
        unmasked_score(index.lines, at, meeting, inbreeding) == turn.added_by(at)
      } by {
        unmasked_score_is_right(turn, meeting, at)
      }
    }

    prove every ram in 0..index.rams.size {
      @joins.total(ram, @joins.count)
        == before.total(ram, before.count) + turn.span_total(ram, meeting.lines)
    } by {
      totals_grow(turn, before, @joins, meeting.lines, ram)
    }
  }

  @joins.add_up(edit @scores)
  prove every ram in 0..index.rams.size {
    @joins.total(ram, @joins.count) == turn.pair(ram).score()
  } by {
    meetings_add_up(turn, meetings, ram)
  }

  prove every number, fan in @fans {
    fan == 0 or any bits in 0..bits_bound { numbers[bits] == number }
  } by {
    fan_needs_a_line(numbers, number, bits_bound)
  }

  clear_fans(edit @fans, numbers)
}

inline fn clear_fans(edit fans: [Fan], numbers: [Number; bits_bound]) {
  proved require every number, fan in fans {
    fan == 0 or any bits in 0..bits_bound { numbers[bits] == number }
  }

  claim every fan in fans { fan == 0 }

  for number in numbers { fans[number] = 0 }
}

// Fills in her fans too, and returns the number of meetings.
simd fn find_meetings(
  index: RamIndex,
  numbers: [Number; bits_bound],
  edit fans: [Fan],
  edit meetings: [Meeting],
  ewe: ProofOnly<Id>,
) -> Size {
  spec turn = Turn { index, ewe, numbers }
  require fans.size == index.inbreeding.size, fans.size == index.lines.spans.size
  proved require turn.is_traced() and every fan in fans { fan == 0 }
  claim result <= meetings.size and turn.are_meetings(meetings[..result]) and turn.are_fans(fans)

  proof descent.table_has_each_fan()
  (inbreeding, spans) = (index.inbreeding[..], index.lines.spans[..])
  var nearest = [own_line; bits_bound], shared = 0
  var forks = [u32(0); bits_bound]  // Those of all the animals on each line.
  for bits in 1..bits_bound {
    invariant every line in 0..bits { forks[line] == turn.forks_on(line) }
    invariant every other in 1..fans.size { fans[other] == numbered_fan(numbers, other, bits) }
    invariant every line in nearest[..shared] {
      numbers[line.bits] != 0 and is_first(numbers, line)
    }

    invariant every other in 1..fans.size {
      times_listed(numbers, nearest[..shared], other) == Int(fans[other] != 0)
    }

    number = numbers[bits]
    proof fan_needs_a_line(numbers, number, bits + 1)
    nearest[shared] = Line(u8(bits))
    shared += Int((fans[number] == 0) & (number != 0))
    fans[number] |= descent.fans[bits]
    forks[bits] = forks[bits >> 1] | inbreeding[number].forks
  }

  fans[0] = 0
  prove turn.are_fans(fans)
  var count = 0
  for done, line in nearest[..shared] {
    invariant 0 <= count <= meetings.size
      and every meeting in meetings[..count] { turn.is_meeting(meeting) }
    invariant every at, place in index.lines.places {
      turn.added_by(at) == 0
        or times_met(meetings[..count], at)
          == times_listed(numbers, nearest[..done], place.ancestor)
    }

    (ancestor, child) = (numbers[line.bits], numbers[line.bits >> 1])

    // If all of her lines come through one child, every ram's line that does so overlaps them.
    through_child = spans[child].to_parents[line.bits & 1]
    skipped = if fans[ancestor] & ~fans[child] == 0 { through_child } else { Span {} }

    // Two lines with different last steps can only share an animal that forks to their ancestor.
    may_overlap = (fans[ancestor] != descent.fans[line.bits])
      | (forks[line.bits >> 1] & ram_index.fork_bit(ancestor) != 0)

    all = spans[ancestor].ending_here
    before = Span { start: all.start, end: max(all.start, skipped.start) }
    after = Span { start: max(all.start, skipped.end), end: all.end }
    prove skipped == turn.skipped(line) and all == turn.spans_of(ancestor).ending_here
    spec first = Meeting { lines: before, ancestor, her_nearest: line, may_overlap }
    spec earlier = meetings[..count]
    proof meetings_surround_the_skipped(turn, first, after)
    for side, lines in [before, after] {
      invariant every at in 0..index.lines.places.size {
        times_met(meetings[..count], at)
          == times_met(earlier, at)
            + Int(side > 0 and before.has(at))
            + Int(side > 1 and after.has(at))
      }

      spec met = meetings[..count]
      meetings[count] = Meeting { lines, ancestor, her_nearest: line, may_overlap }
      count += Int(lines.start < lines.end)
      prove meetings[..count]
        == if lines.start < lines.end { met + [Meeting { ..first, lines }] } else { met }
    }
  }

  prove every at in 0..index.lines.places.size {
    turn.added_by(at) == 0 or times_met(meetings[..count], at) == 1
  } by {
    line_is_masked(turn, at)
  }

  count
}

fn JoinList.reset(edit self, room: Size) {
  @rams.grow_to(room, 0)
  @ancestors.grow_to(room, 0)
  @scores.grow_to(room, 0)
  @count = 0
}

// `inbreeding` is the ancestor's as she sees it. The side that's nearer has the higher figure.
simd fn JoinList.add_masked(
  edit self,
  his: RamLines,
  meeting: Meeting,
  inbreeding: u32,
  fans: [Fan],
) {
  proved require @has_room() and meeting.lines.start <= meeting.lines.end
  proved require fans.get(0) == 0 and every animals in his.pedigrees { animals[0] == 0 }
  claim @continues(
    old self,
    his,
    meeting.lines,
    at => masked_score(his, at, meeting, inbreeding, fans),
  )

  for at in meeting.lines.start..meeting.lines.end {
    invariant @continues(
      old self,
      his,
      Span { ..meeting.lines, end: at },
      each => masked_score(his, each, meeting, inbreeding, fans),
    )

    (ram, line) = (his.rams[at], his.lines[at])
    var overlapping: Fan = 0
    for back in 1..max_generations + 1 {
      invariant overlapping | crossed(fans, his, ram, line.bits >> back)
        == crossed(fans, his, ram, line.bits / 2)

      proof crosses_one_more(fans, his, ram, line.bits >> back, overlapping)
      overlapping |= fans[his.pedigrees[ram][line.bits >> back]]
    }

    ewe_lines = fans[meeting.ancestor] & ~overlapping
    @rams[@count] = ram
    @ancestors[@count] = meeting.ancestor
    @scores[@count] = u32(kinship.weigh(line, ewe_lines, max(his.inbreeding[at], inbreeding)))
    @count += 1
  }
}

// This is `add_masked` for when she has one line, and the masks would leave it whole.
inline fn JoinList.add_all(edit self, his: RamLines, meeting: Meeting, inbreeding: u32) {
  proved require @has_room() and meeting.lines.start <= meeting.lines.end
  claim @continues(old self, his, meeting.lines, at => unmasked_score(his, at, meeting, inbreeding))

  her_halvings = u32(meeting.her_nearest.length() + 1)
  for at in Int(meeting.lines.start)..Int(meeting.lines.end) by lanes {
    invariant @continues(
      old self,
      his,
      Span { ..meeting.lines, end: u32(at) },
      each => unmasked_score(his, each, meeting, inbreeding),
    )

    (lengths, his_inbreeding) = (his.lengths[at..at + lanes], his.inbreeding[at..at + lanes])
    used = u32(min(lanes, meeting.lines.end - at))
    var scores = [u32(0); lanes], dropped = u32(0)
    for k in 0..lanes {
      weight = whole + max(his_inbreeding[k], inbreeding)
      halvings = u32(lengths[k]) + her_halvings
      scores[k] = weight >> halvings
      dropped |= if u32(k) < used { weight & ((u32(1) << halvings) - 1) } else { 0 }
    }

    if dropped != 0 { panic("a Score has enough bits for six generations") }
    @rams[@count..@count + lanes].copy_from(his.rams[at..at + lanes])
    @ancestors[@count..@count + lanes].copy_from([meeting.ancestor; lanes])
    @scores[@count..@count + lanes].copy_from(scores)
    @count += used
  }
}

inline fn JoinList.add_up(self, edit totals: [u32]) {
  claim every ram, total in totals { total == @total(ram, @count) }

  totals.fill(0)
  rams = @rams[..@count]
  for at, added in @scores[..@count] { totals[rams[at]] += added }

  if totals.count(total => total > whole) > 0 { panic("no score is above 1") }
}
