// Files the rams' lines by the ancestor that they end at, so that a ewe only meets those that end
// at her own ancestors.
import parallel
import ./descent { Bits, Line, bits_bound, max_generations, own_line }
import ./flock { Flock, Id, nobody }
import ./kinship { Scorer }
import ./pedigree { Pedigree }

// The rams and their ancestors are numbered from 1, in tag order. Every other animal is 0.
pub type Number = u32

pub data RamIndex {
  rams: List<Id>,
  ids: List<Id>,                 // By number.
  numbers: List<Number>,         // By id.
  inbreeding: List<Inbreeding>,  // By number.
  lines: RamLines,
}

pub data Inbreeding {
  by_generations_left: [u32; max_generations + 1] = [0; max_generations + 1],

  // An animal *forks* to each ancestor at which its parents' lines join. This has their
  // `fork_bit`s.
  forks: u32 = 0,
}

pub fn fork_bit(ancestor: Number) -> u32 { u32(1) << (ancestor % 32) }

// This many lines are weighed at once, so each list of them ends with as many spare items.
pub const lanes = 16

pub data RamLines {
  pedigrees: List<[Number; bits_bound]>,  // By ram.
  spans: List<Spans>,                     // By number.

  // The rest have an item for each line, in order of its ancestor, and then of that one's child.
  rams: List<u32>,
  lines: List<Line>,
  lengths: List<Length>,
  inbreeding: List<u32>,  // The ancestor's, as seen from its nearest place behind the ram.
}

pub type Length = u8 where it <= max_generations

// The lines that end at an animal, and those whose last step is from it to each of its parents.
pub data Spans { ending_here: Span = Span {}, to_parents: [Span; 2] = [Span {}; 2] }

pub data Span { start: u32 = 0, end: u32 = 0 }

pub fn RamIndex.new(flock: Flock, rams: [Id]) -> RamIndex {
  pedigrees = rams.map(ram => Pedigree(flock, ram))
  var numbers = List.filled(flock.parents.size, Number(0)), ids: List<Id> = [nobody]
  for pedigree in pedigrees {
    for id in pedigree.animals {
      if id != nobody and replace(edit numbers[id], 1) == 0 { ids.push(id) }
    }
  }

  flock.sort_by_tag(edit ids[1..])
  for number, id in ids { numbers[id] = Number(number) }

  numbered = pedigrees.map(pedigree => renumber(pedigree, numbers))
  (places, inbreeding) = parallel.both_complete(
    () => sorted_places(numbered, ids.size),
    () => find_inbreeding(flock, ids, numbers),
  )

  RamIndex { rams, ids, numbers, lines: RamLines(numbered, places, inbreeding), inbreeding }
}

pub inline fn renumber(pedigree: Pedigree, numbers: [Number]) -> [Number; bits_bound] {
  var animals = [Number(0); bits_bound]
  for bits, id in pedigree.animals { animals[bits] = numbers[id] }
  animals
}

fn find_inbreeding(flock: Flock, ids: [Id], numbers: [Number]) -> List<Inbreeding> {
  var all = List.filled(ids.size, Inbreeding {})
  all.parallel_chunks(256, (first, edit chunk) => {
    var scorer = Scorer.new()
    for at, edit own in chunk {
      // Fewer generations never have more joins, so most animals take one pass.
      for generations in reverse 1..=max_generations {
        found = scorer.joins_of_parents(flock, ids[first + at], generations)
        if found.is_empty() { break }
        for joins in found {
          own.by_generations_left[generations] += u32(joins.score)
          own.forks |= fork_bit(numbers[joins.ancestor])
        }
      }
    }
  })

  all
}

type Place {
  ancestor: Number = 0,
  child: Number = 0,
  ram: u32 = 0,
  line: Line = own_line,
  nearest: Line = own_line,  // This ram's first line to the same ancestor.
}

fn sorted_places(pedigrees: [[Number; bits_bound]], count: Size) -> List<Place> {
  var places = List<Place>(), latest = List.filled(count, (-1, own_line))
  places.reserve_exact(pedigrees.size * bits_bound + lanes)
  for ram, animals in pedigrees {
    for bits, ancestor in animals {
      if ancestor == 0 { continue }

      line = Line(Bits(bits))
      if latest[ancestor].0 != ram { latest[ancestor] = (ram, line) }
      child = animals[bits >> 1]
      places.push(Place { ancestor, child, ram: u32(ram), line, nearest: latest[ancestor].1 })
    }
  }

  places.sort_by_int(place => Int(place.ancestor) * count + place.child)
  places
}

fn RamLines.new(
  take pedigrees: List<[Number; bits_bound]>,
  take places: List<Place>,
  inbreeding: [Inbreeding],
) -> RamLines {
  var spans = List.filled(inbreeding.size, Spans {})
  for at, place in places {
    spans[place.ancestor].ending_here.include(u32(at))
    if place.line != own_line {
      spans[place.child].to_parents[place.line.last_step().bit].include(u32(at))
    }
  }

  places.grow_by(lanes, Place {})
  RamLines {
    pedigrees,
    spans,
    rams: places.map(place => place.ram),
    lines: places.map(place => place.line),
    lengths: places.map(place => Length(place.line.length())),
    inbreeding: places.map(place => {
      inbreeding[place.ancestor].by_generations_left[max_generations - place.nearest.length()]
    }),
  }
}

fn Span.include(edit self, next: u32) {
  if @end == 0 { @start = next }
  @end = next + 1
}
