// Scores one ewe against all of the rams. It makes the same joins as kinship.stet, but the rams'
// lines are filed by the ancestor that they end at, so she only meets those that end at hers.
import arrays
import parallel
import ./descent { Bits, Fan, Generations, Line, bits_bound, max_generations, own_line }
import ./flock { Flock, Id, nobody }
import ./kinship { Scorer }
import ./pedigree { Pedigree }

// The rams and their ancestors are numbered from 1, in tag order. Every other animal is 0.
pub type Number = u32

pub type RamIndex {
  pub readonly rams: List<Id>,
  pub readonly ids: List<Id>,  // By number.
  numbers: List<Number>,       // By id.
  ancestors: List<Ancestor>,   // By number.
  lines: List<RamLine>,        // In order of their ancestor, and then of its child on the line.
}

// Some of an index's lines.
type Span { start: u32 = 0, end: u32 = 0 }

type Ancestor {
  lines: Span = Span {},
  to_parents: [Span; 2] = [Span {}; 2],  // The lines whose last step is from here to each parent.
  inbreeding: [u32; max_generations + 1] = [0; max_generations + 1],  // By the generations left.
}

type RamLine {
  ram: u32,                            // A position in `rams`.
  through: [Number; max_generations],  // The animals before the ancestor, from its child back.
  line: Line,
  generations_behind: u8,  // What's left behind the ancestor's nearest place.
}

pub fn RamIndex.new(flock: Flock, rams: [Id]) -> RamIndex {
  pedigrees = rams.map(ram => Pedigree(flock, ram))
  var numbers = List.filled(flock.parents.size, Number(0)), ids: List<Id> = [nobody]
  for pedigree in pedigrees {
    for id in pedigree.animals {
      if id != nobody and replace(edit numbers[id], 1) == 0 { ids.push(id) }
    }
  }

  flock.sort_by_tag(edit ids[1..])
  for number, id in ids { numbers[id] = Number(number) }

  var index = RamIndex { rams, ancestors: with_inbreeding(flock, ids), ids, numbers, lines: [] }
  index.file_lines(pedigrees)
  index
}

fn with_inbreeding(flock: Flock, ids: [Id]) -> List<Ancestor> {
  var ancestors = List.filled(ids.size, Ancestor {})
  ancestors.parallel_chunks(256, (first, edit chunk) => {
    var scorer = Scorer.new()
    for at, edit ancestor in chunk {
      // Fewer generations never give a higher figure, so most animals take one pass.
      for generations in reverse 1..=max_generations {
        ancestor.inbreeding[generations] =
          u32(scorer.inbreeding(flock, ids[first + at], generations))
        if ancestor.inbreeding[generations] == 0 { break }
      }
    }
  })

  ancestors
}

type Place { ancestor: Number, child: Number, ram: u32, line: Line }

fn RamIndex.file_lines(edit self, pedigrees: [Pedigree]) {
  var places = List<Place>()
  for ram, pedigree in pedigrees {
    for bits, id in pedigree.animals {
      if id == nobody { continue }
      child = @numbers[pedigree.animals[bits >> 1]]
      places.push(Place { ancestor: @numbers[id], child, ram: u32(ram), line: Line(Bits(bits)) })
    }
  }

  places.sort_by_int(place => Int(place.ancestor) * @ids.size + place.child)
  @lines = parallel.map(places, place => @ram_line(pedigrees[place.ram], place))
  for at, place in places {
    @ancestors[place.ancestor].lines.include(u32(at))
    if place.line != own_line {
      @ancestors[place.child].to_parents[place.line.last_step().bit].include(u32(at))
    }
  }
}

fn RamIndex.ram_line(self, pedigree: Pedigree, place: Place) -> RamLine {
  RamLine {
    ram: place.ram,
    through: arrays.filled_by(back => @numbers[pedigree.animals[place.line.bits >> (back + 1)]]),
    line: place.line,
    generations_behind: u8(pedigree.generations_behind(@ids[place.ancestor])),
  }
}

fn Span.include(edit self, next: u32) {
  if @end == 0 { @start = next }
  @end = next + 1
}

// What one of a ram's lines adds to his score with a ewe.
pub data Join { ram: u32 = 0, ancestor: Number = 0, score: u32 = 0 }

// One ewe's pairings with all of the rams. It's reused from one ewe to the next.
pub type Pairings {
  pub readonly scores: List<u32>,
  all_joins: List<Join> = [],
  join_count: Size = 0,
  fans: List<Fan>,  // Her lines to each ancestor, by its number. They're empty between ewes.
}

pub fn Pairings.new(index: RamIndex) -> Pairings {
  Pairings {
    scores: List.filled(index.rams.size, u32(0)),
    fans: List.filled(index.ids.size, Fan(0)),
  }
}

// Each ancestor's joins come together.
pub fn Pairings.joins(self) -> [Join] { @all_joins[..@join_count] }

// The lines that may join the ewe's at one ancestor, and her nearest line to it.
type Meeting { lines: Span = Span {}, bits: u8 = 0 }

pub simd fn Pairings.score(edit self, index: RamIndex, ewe: Pedigree) {
  numbers = arrays.map(ewe.animals, id => index.numbers[id])
  edit fans = @fans[..]

  // Lists grow here by storing every item and counting some, since a branch would be unpredictable.
  var nearest = [u8(0); bits_bound], shared = 0
  for bits in 1..bits_bound {
    edit fan = fans[numbers[bits]]
    nearest[shared] = u8(bits)
    shared += Int((fan == 0) & (numbers[bits] != 0))
    fan |= descent.fans[bits]
  }

  fans[0] = 0
  var meetings = [Meeting {}; 2 * bits_bound], count = 0, most_joins = 0
  for bits in nearest[..shared] {
    (ancestor, child) = (numbers[bits], numbers[bits >> 1])
    all = index.ancestors[ancestor].lines

    // If all of her lines come through one child, so that those of theirs overlap them, skip those.
    through_child = index.ancestors[child].to_parents[bits & 1]
    skipped = if fans[ancestor] & ~fans[child] == 0 { through_child } else { Span {} }
    before = Span { start: all.start, end: max(all.start, skipped.start) }
    after = Span { start: max(all.start, skipped.end), end: all.end }
    for lines in [before, after] {
      meetings[count] = Meeting { lines, bits }
      count += Int(lines.start < lines.end)
      most_joins += lines.end - lines.start
    }
  }

  @scores.fill(0)
  @all_joins.grow_to(most_joins, Join {})
  var join_count = 0
  edit scores = @scores[..]
  edit joins = @all_joins[..]
  for meeting in meetings[..count] {
    ancestor = numbers[meeting.bits]
    inbreeding = index.ancestors[ancestor].inbreeding[..]
    her_generations = u8(max_generations - Line(meeting.bits).length())
    hers = fans[ancestor]
    for his in index.lines[meeting.lines.start..meeting.lines.end] {
      var overlapping: Fan = 0
      for animal in his.through { overlapping |= fans[animal] }

      own = inbreeding[max(his.generations_behind, her_generations)]
      score = u32(kinship.weigh(his.line, hers & ~overlapping, own))
      scores[his.ram] += score
      joins[join_count] = Join { ram: his.ram, ancestor, score }
      join_count += Int(score != 0)
    }
  }

  @join_count = join_count
  for bits in nearest[..shared] { fans[numbers[bits]] = 0 }
}
