// Files the rams' lines by the ancestor that they end at, so that a ewe only meets those that end
// at her own ancestors.
part proofs/filing

import parallel
import ./descent { Bits, Line, bits_bound, max_generations, own_line, steps }
import ./flock { Flock, Id, nobody }
import ./kinship { Scorer }
import ./pedigree { Pedigree }
import ./proofs/shortcuts { forks_to, inbreeding_grows }
import ./wright { Pair }

// The rams and their ancestors are numbered from 1, in tag order. Every other animal is 0.
pub type Number = u32

pub type RamIndex {
  pub readonly flock: ProofOnly<Flock>,
  pub readonly rams: List<Id>,
  pub readonly ids: List<Id>,                 // By number.
  pub readonly numbers: List<Number>,         // By id.
  pub readonly inbreeding: List<Inbreeding>,  // By number.
  pub readonly lines: RamLines,
}
  claim is_numbering(@numbers, @ids)
  claim are_pedigrees(@lines.pedigrees, @flock, @rams, @numbers)
  claim is_inbreeding(@inbreeding, @flock, @ids, @numbers)
  claim are_places(@lines.places, @lines.pedigrees)
    and has_each_line_once(@lines.places, @lines.pedigrees)
  claim is_in_order(@lines.places)
  claim @lines.spans.size == @ids.size
    and are_spans(@lines.spans, @lines.places, @lines.places.size)
  claim @lines.has_columns(@inbreeding)

// `ram` is a position in `rams`.
pub spec fn RamIndex.pair(self, ram: Int, ewe: Id) -> Pair {
  Pair { flock: @flock, ram: @rams.get(ram) else nobody, ewe, generations: max_generations }
}

pub spec fn RamIndex.are_scores(self, scores: [u32], ewe: Id) -> Bool {
  scores.size == @rams.size and every ram, each in scores { each == @pair(ram, ewe).score() }
}

pub data Inbreeding {
  by_generations_left: [u32; max_generations + 1] = [0; max_generations + 1],

  // An animal *forks* to each ancestor at which its parents' lines join. This has their
  // `fork_bit`s.
  forks: u32 = 0,
}

pub fn fork_bit(ancestor: Number) -> u32 { u32(1) << (ancestor % 32) }

// This many lines are weighed at once, so each list of them ends with as many spare items.
pub const lanes = 16

pub data RamLines {
  pedigrees: List<[Number; bits_bound]>,  // By ram.
  spans: List<Spans>,                     // By number.

  // The rest have an item for each line, in order of its ancestor, and then of that one's child.
  places: ProofOnly<List<Place>>,
  rams: List<u32>,
  lines: List<Line>,
  lengths: List<Length>,
  inbreeding: List<u32>,  // The ancestor's, as seen from its nearest place behind the ram.
}

pub type Length = u8 where it <= max_generations

// The lines that end at an animal, and those whose last step is from it to each of its parents.
pub data Spans { ending_here: Span = Span {}, to_parents: [Span; 2] = [Span {}; 2] }

pub data Span { start: u32 = 0, end: u32 = 0 }

pub fn RamIndex.new(flock: Flock, rams: [Id]) -> RamIndex {
  claim identical(result.flock, flock) and result.rams == rams

  pedigrees = rams.map(ram => Pedigree(flock, ram))
  (numbers, ids) = number_animals(flock, pedigrees)
  numbered = pedigrees.map(pedigree => renumber(pedigree, numbers))

  (places, inbreeding) = parallel.both_complete(
    () => sorted_places(numbered, ids.size),
    () => find_inbreeding(flock, ids, numbers),
  )

  lines = RamLines(numbered, places, inbreeding)
  RamIndex { flock: proof_only(flock), rams, ids, numbers, inbreeding, lines }
}

// Returns each id's number, and each number's id.
fn number_animals(flock: Flock, pedigrees: [Pedigree]) -> (List<Number>, List<Id>) {
  claim is_numbering(result.0, result.1)
  claim every pedigree in pedigrees {
    every id in pedigree.animals { id == nobody or number_of(result.0, id) != 0 }
  }

  var numbers = List.filled(flock.parents.size, Number(0)), ids: List<Id> = [nobody]
  for done, pedigree in pedigrees {
    invariant every at in 0..done {
      every id in pedigrees[at].animals { id == nobody or number_of(numbers, id) != 0 }
    }

    for id in pedigree.animals {
      invariant are_marked(numbers, ids)

      if id != nobody and replace(edit numbers[id], 1) == 0 { ids.push(id) }
    }
  }

  spec (marks, unsorted) = (numbers, ids)
  flock.sort_by_tag(edit ids[1..])
  prove is_permutation(ids, unsorted)
  prove every id in ids[1..] { id != nobody }
  for number, id in ids {
    invariant every other, given in numbers {
      given == marks[other] or (0 < given < ids.size and ids[given] == other)
    }

    invariant every at in 0..number {
      ids[at] < numbers.size and ids.get(numbers[ids[at]]) == ids[at]
    }

    numbers[id] = Number(number)
  }

  (numbers, ids)
}

pub inline fn renumber(pedigree: Pedigree, numbers: [Number]) -> [Number; bits_bound] {
  claim every bits in 0..bits_bound { result[bits] == number_of(numbers, pedigree.animals[bits]) }

  var animals = [Number(0); bits_bound]
  for bits, id in pedigree.animals { animals[bits] = numbers[id] }
  animals
}

fn find_inbreeding(flock: Flock, ids: [Id], numbers: [Number]) -> List<Inbreeding> {
  claim is_inbreeding(result, flock, ids, numbers)

  var all = List.filled(ids.size, Inbreeding {})
  all.parallel_chunks(256, (first, edit chunk) => {
    invariant every number in 0..min(first, ids.size) {
      all[number].describes(flock, ids[number], numbers)
    }

    var scorer = Scorer.new()
    for at, edit own in chunk {
      invariant every done in 0..at {
        first + done < ids.size and chunk[done].describes(flock, ids[first + done], numbers)
      }

      own = Inbreeding.new(edit scorer, flock, ids[first + at], numbers)
    }
  })

  all
}

inline fn Inbreeding.new(
  edit scorer: Scorer,
  flock: Flock,
  animal: Id,
  numbers: [Number],
) -> Inbreeding {
  proved require scorer.is_right_about(flock)
  claim scorer.is_right_about(flock) and result.describes(flock, animal, numbers)

  // Fewer generations never have more joins, so most animals take one pass.
  var own = Inbreeding {}
  for generations in reverse 1..max_generations + 1 {
    invariant every left, known in own.by_generations_left {
      known == if left < generations { 0 } else { wright.inbreeding(flock, animal, left) }
    }

    invariant generations > max_generations or has_forks(own.forks, flock, animal, numbers)

    found = scorer.joins_of_parents(flock, animal, generations)
    prove found.sum(joins => Int(joins.score)) == wright.inbreeding(flock, animal, generations)
    if found.is_empty() {
      prove every fewer in 0..=generations { wright.inbreeding(flock, animal, fewer) == 0 } by {
        inbreeding_grows(flock, animal, fewer, generations)
      }

      break
    }

    spec before = own
    for at, joins in found {
      invariant every left, known in own.by_generations_left {
        known
          == if left == generations {
            found[..at].sum(each => Int(each.score))
          } else {
            before.by_generations_left[left]
          }
      }

      invariant every number: Number {
        if has_fork(before.forks, number) { has_fork(own.forks, number) }
      }

      invariant every done in 0..at {
        has_fork(own.forks, number_of(numbers, found[done].ancestor))
      }

      own.by_generations_left[generations] += u32(joins.score)
      proof forks_combine(own.forks, fork_bit(number_of(numbers, joins.ancestor)))
      own.forks |= fork_bit(numbers[joins.ancestor])
    }
  }

  own
}

// One of the rams' lines.
pub data Place {
  ancestor: Number = 0,
  child: Number = 0,
  ram: u32 = 0,
  line: Line = own_line,
  nearest: Line = own_line,  // This ram's first line to the same ancestor.
}

fn sorted_places(pedigrees: [[Number; bits_bound]], count: Size) -> List<Place> {
  require count <= 1 << 31  // So that a sort key fits in an Int.
  proved require every animals in pedigrees {
    every number in animals { number < count }
  }

  claim are_places(result, pedigrees)
    and has_each_line_once(result, pedigrees)
    and is_in_order(result)

  var places = List<Place>(), latest = List.filled(count, (-1, own_line))
  places.reserve_exact(pedigrees.size * bits_bound + lanes)
  for ram, animals in pedigrees {
    for bits, ancestor in animals {
      invariant are_places(places, pedigrees) and has_lines_before(places, pedigrees, ram, bits)
      invariant latest.size == count
        and every at in 0..bits { animals[at] == 0 or latest[animals[at]].0 == ram }
      invariant every number, seen in latest {
        seen.0 < ram
          or (seen.0 == ram and is_first(animals, seen.1) and animals[seen.1.bits] == number)
      }

      if ancestor == 0 { continue }

      line = Line(Bits(bits))
      if latest[ancestor].0 != ram { latest[ancestor] = (ram, line) }
      child = animals[bits >> 1]
      places.push(Place { ancestor, child, ram: u32(ram), line, nearest: latest[ancestor].1 })
    }
  }

  places.sort_by_int(place => Int(place.ancestor) * count + place.child)
  prove are_places(places, pedigrees)
  places
}

fn RamLines.new(
  take pedigrees: List<[Number; bits_bound]>,
  take places: List<Place>,
  inbreeding: [Inbreeding],
) -> RamLines {
  claim result.pedigrees == pedigrees and result.places == places and result.has_columns(inbreeding)
  claim result.spans.size == inbreeding.size and are_spans(result.spans, places, places.size)

  var spans = List.filled(inbreeding.size, Spans {})
  for at, place in places {
    invariant spans.size == inbreeding.size and are_spans(spans, places, at)

    spans[place.ancestor].ending_here.include(u32(at))
    if place.line != own_line {
      spans[place.child].to_parents[place.line.last_step().bit].include(u32(at))
    }
  }

  spec unpadded = places
  places.grow_by(lanes, Place {})
  RamLines {
    pedigrees,
    spans,
    places: proof_only(unpadded),
    rams: places.map(place => place.ram),
    lines: places.map(place => place.line),
    lengths: places.map(place => Length(place.line.length())),
    inbreeding: places.map(place => {
      inbreeding[place.ancestor].by_generations_left[max_generations - place.nearest.length()]
    }),
  }
}

fn Span.include(edit self, next: u32) {
  if @end == 0 { @start = next }
  @end = next + 1
}
