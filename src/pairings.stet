// Scores one ewe against all of the rams, by the same joins as kinship.stet makes for one pair.
//
// A short list is made here by storing every item and counting some, since a branch on each would
// be hard to predict.
import ./descent { Fan, Line, bits_bound, max_generations, own_line }
import ./kinship
import ./pedigree { Pedigree }
import ./ram_index { Number, RamIndex, RamLines, Span, lanes }
import ./score { whole }

// It's reused from one ewe to the next.
pub type Pairings {
  pub readonly scores: List<u32>,  // By ram.
  joins: JoinList = JoinList {},
  fans: List<Fan>,  // Her lines to each ancestor, by its number. They're empty between ewes.
  meetings: List<Meeting> = List.filled(2 * bits_bound, Meeting {}),
}

// What each of the rams' lines adds to his score. Only the first `count` items are in use.
type JoinList {
  rams: List<u32> = [],
  ancestors: List<Number> = [],
  scores: List<u32> = [],
  count: Size = 0,
}

// Some of the rams' lines that end at one of her ancestors.
type Meeting {
  lines: Span = Span {},
  ancestor: Number = 0,
  her_nearest: Line = own_line,
  may_overlap: Bool = false,
}

pub fn Pairings.new(index: RamIndex) -> Pairings {
  Pairings {
    scores: List.filled(index.rams.size, u32(0)),
    fans: List.filled(index.ids.size, Fan(0)),
  }
}

// Passes each ram's position, a shared ancestor and some of its share. Each ancestor's come
// together.
pub inline fn Pairings.each_join(self, visit: fn(u32, Number, u32)) {
  (rams, ancestors) = (@joins.rams[..@joins.count], @joins.ancestors[..@joins.count])
  for at, added in @joins.scores[..@joins.count] {
    if added != 0 { visit(rams[at], ancestors[at], added) }
  }
}

pub simd fn Pairings.score(edit self, index: RamIndex, ewe: Pedigree) {
  numbers = ram_index.renumber(ewe, index.numbers)
  count = find_meetings(index, numbers, edit @fans, edit @meetings)
  meetings = @meetings[..count]
  @joins.reset(meetings.sum(meeting => Int(meeting.lines.end - meeting.lines.start)) + lanes)
  for meeting in meetings {
    generations_left = max_generations - meeting.her_nearest.length()
    inbreeding = index.inbreeding[meeting.ancestor].by_generations_left[generations_left]
    if meeting.may_overlap {
      @joins.add_masked(index.lines, meeting, inbreeding, @fans)
    } else {
      @joins.add_all(index.lines, meeting, inbreeding)
    }
  }

  edit scores = @scores[..]
  scores.fill(0)
  rams = @joins.rams[..@joins.count]
  for at, added in @joins.scores[..@joins.count] { scores[rams[at]] += added }
  if scores.count(total => total > whole) > 0 { panic("no score is above 1") }

  edit fans = @fans[..]
  for number in numbers { fans[number] = 0 }
}

// Fills in her fans too, and returns the number of meetings.
simd fn find_meetings(
  index: RamIndex,
  numbers: [Number; bits_bound],
  edit fans: [Fan],
  edit meetings: [Meeting],
) -> Size {
  require fans.size == index.inbreeding.size, fans.size == index.lines.spans.size

  (inbreeding, spans) = (index.inbreeding[..], index.lines.spans[..])
  var nearest = [own_line; bits_bound], shared = 0
  var forks = [u32(0); bits_bound]  // Those of all the animals on each line.
  for bits in 1..bits_bound {
    number = numbers[bits]
    nearest[shared] = Line(u8(bits))
    shared += Int((fans[number] == 0) & (number != 0))
    fans[number] |= descent.fans[bits]
    forks[bits] = forks[bits >> 1] | inbreeding[number].forks
  }

  fans[0] = 0
  var count = 0
  for line in nearest[..shared] {
    (ancestor, child) = (numbers[line.bits], numbers[line.bits >> 1])

    // If all of her lines come through one child, every ram's line that does so overlaps them.
    through_child = spans[child].to_parents[line.bits & 1]
    skipped = if fans[ancestor] & ~fans[child] == 0 { through_child } else { Span {} }

    // Two lines with different last steps can only share an animal that forks to their ancestor.
    may_overlap = (fans[ancestor] != descent.fans[line.bits])
      | (forks[line.bits >> 1] & ram_index.fork_bit(ancestor) != 0)

    all = spans[ancestor].ending_here
    before = Span { start: all.start, end: max(all.start, skipped.start) }
    after = Span { start: max(all.start, skipped.end), end: all.end }
    for lines in [before, after] {
      meetings[count] = Meeting { lines, ancestor, her_nearest: line, may_overlap }
      count += Int(lines.start < lines.end)
    }
  }

  count
}

fn JoinList.reset(edit self, room: Size) {
  @rams.grow_to(room, 0)
  @ancestors.grow_to(room, 0)
  @scores.grow_to(room, 0)
  @count = 0
}

// `inbreeding` is the ancestor's as she sees it. The side that's nearer has the higher figure.
simd fn JoinList.add_masked(
  edit self,
  his: RamLines,
  meeting: Meeting,
  inbreeding: u32,
  fans: [Fan],
) {
  for at in meeting.lines.start..meeting.lines.end {
    (ram, line) = (his.rams[at], his.lines[at])
    var overlapping: Fan = 0
    for back in 1..=max_generations { overlapping |= fans[his.pedigrees[ram][line.bits >> back]] }

    ewe_lines = fans[meeting.ancestor] & ~overlapping
    @rams[@count] = ram
    @ancestors[@count] = meeting.ancestor
    @scores[@count] = u32(kinship.weigh(line, ewe_lines, max(his.inbreeding[at], inbreeding)))
    @count += 1
  }
}

// This is `add_masked` for when she has one line, and the masks would leave it whole.
inline fn JoinList.add_all(edit self, his: RamLines, meeting: Meeting, inbreeding: u32) {
  her_halvings = u32(meeting.her_nearest.length() + 1)
  for at in Int(meeting.lines.start)..Int(meeting.lines.end) by lanes {
    (lengths, his_inbreeding) = (his.lengths[at..at + lanes], his.inbreeding[at..at + lanes])
    used = u32(min(lanes, meeting.lines.end - at))
    var scores = [u32(0); lanes], dropped = u32(0)
    for k in 0..lanes {
      weight = whole + max(his_inbreeding[k], inbreeding)
      halvings = u32(lengths[k]) + her_halvings
      scores[k] = weight >> halvings
      dropped |= if u32(k) < used { weight & ((u32(1) << halvings) - 1) } else { 0 }
    }

    if dropped != 0 { panic("a Score has enough bits for six generations") }
    @rams[@count..@count + lanes].copy_from(his.rams[at..at + lanes])
    @ancestors[@count..@count + lanes].copy_from([meeting.ancestor; lanes])
    @scores[@count..@count + lanes].copy_from(scores)
    @count += used
  }
}
