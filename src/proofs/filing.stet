// What each part of a RamIndex holds.
part of ram_index

// ## Numbers

pub spec fn number_of(numbers: [Number], id: Id) -> Number { numbers.get(id) else 0 }

pub spec fn is_numbering(numbers: [Number], ids: [Id]) -> Bool {
  ids.get(0) == nobody
    and number_of(numbers, nobody) == 0
    and every id, number in numbers { number == 0 or (number < ids.size and ids[number] == id) }
}

// Before they're numbered, the animals that have been found are marked and listed.
spec fn are_marked(marks: [Number], ids: [Id]) -> Bool {
  marks.get(nobody) == 0
    and ids.get(0) == nobody
    and (every at in 1..ids.size { ids[at] != nobody })
    and every id, mark in marks {
      mark == 0 or any listed in ids { listed == id }
    }
}

pub spec fn are_pedigrees(
  pedigrees: [[Number; bits_bound]],
  flock: Flock,
  rams: [Id],
  numbers: [Number],
) -> Bool {
  pedigrees.size == rams.size and every ram in 0..rams.size {
    every bits in 0..bits_bound {
      id = flock.follow(rams[ram], bits)
      pedigrees[ram][bits] == number_of(numbers, id) and (id == nobody or pedigrees[ram][bits] != 0)
    }
  }
}

// ## Inbreeding

pub spec fn is_inbreeding(all: [Inbreeding], flock: Flock, ids: [Id], numbers: [Number]) -> Bool {
  all.size == ids.size and every number, own in all { own.describes(flock, ids[number], numbers) }
}

pub spec fn Inbreeding.describes(self, flock: Flock, animal: Id, numbers: [Number]) -> Bool {
  opaque

  has_forks(@forks, flock, animal, numbers) and every left, known in @by_generations_left {
    known == wright.inbreeding(flock, animal, left)
  }
}

pub spec fn has_forks(forks: u32, flock: Flock, animal: Id, numbers: [Number]) -> Bool {
  every ancestor: Id {
    if forks_to(flock, animal, ancestor) { has_fork(forks, number_of(numbers, ancestor)) }
  }
}

pub spec fn has_fork(forks: u32, ancestor: Number) -> Bool {
  opaque

  forks & fork_bit(ancestor) != 0
}

pub proof fn forks_combine(forks: u32, more: u32) {
  claim every number: Number {
    has_fork(forks | more, number) == (has_fork(forks, number) or has_fork(more, number))
  }
}

// ## Places

// No earlier line ends at the same animal.
pub spec fn is_first(animals: [Number; bits_bound], line: Line) -> Bool {
  every earlier in 0..line.bits { animals[earlier] != animals[line.bits] }
}

pub spec fn Place.is_in(self, pedigrees: [[Number; bits_bound]]) -> Bool {
  animals = pedigrees.get(@ram) else return false
  @ancestor != 0
    and @ancestor == animals[@line.bits]
    and @child == animals[@line.bits / 2]
    and @ancestor == animals[@nearest.bits]
    and is_first(animals, @nearest)
}

pub spec fn are_places(places: [Place], pedigrees: [[Number; bits_bound]]) -> Bool {
  every place in places { place.is_in(pedigrees) }
}

pub spec fn times_filed(places: [Place], ram: Int, bits: Int) -> Int {
  places.count(place => place.ram == ram and place.line.bits == bits)
}

pub spec fn has_each_line_once(places: [Place], pedigrees: [[Number; bits_bound]]) -> Bool {
  every ram in 0..pedigrees.size {
    every bits in 0..bits_bound {
      times_filed(places, ram, bits) == Int(pedigrees[ram][bits] != 0)
    }
  }
}

spec fn has_lines_before(
  places: [Place],
  pedigrees: [[Number; bits_bound]],
  next_ram: Int,
  next_bits: Int,
) -> Bool {
  every ram in 0..pedigrees.size {
    every bits in 0..bits_bound {
      is_done = ram < next_ram or (ram == next_ram and bits < next_bits)
      times_filed(places, ram, bits) == Int(is_done and pedigrees[ram][bits] != 0)
    }
  }
}

pub spec fn Place.may_precede(self, other: Place) -> Bool {
  @ancestor < other.ancestor or (@ancestor == other.ancestor and @child <= other.child)
}

pub spec fn is_in_order(places: [Place]) -> Bool {
  every later in 0..places.size {
    every earlier in 0..later { places[earlier].may_precede(places[later]) }
  }
}

// ## Spans

// It runs from the first of the first `count` places that passes the test, to the last.
pub spec fn Span.surrounds(self, places: [Place], count: Int, passes: fn(Place) -> Bool) -> Bool {
  is_tight = if @end == 0 {
    @start == 0
  } else {
    @start < @end <= min(count, places.size) and passes(places[@start]) and passes(places[@end - 1])
  }

  is_tight and every at, place in places {
    if at < count and passes(place) { @has(at) }
  }
}

pub spec fn Span.has(self, at: Int) -> Bool { @start <= at < @end }

pub spec fn Place.steps_from(self, child: Int, side: Int) -> Bool {
  @line.bits > 1 and @child == child and @line.bits % 2 == side
}

pub spec fn are_spans(spans: [Spans], places: [Place], count: Int) -> Bool {
  every number, own in spans {
    own.ending_here.surrounds(places, count, place => place.ancestor == number)
      and own.to_parents[0].surrounds(places, count, place => place.steps_from(number, 0))
      and own.to_parents[1].surrounds(places, count, place => place.steps_from(number, 1))
  }
}

// ## Columns

pub spec fn RamLines.has_columns(self, inbreeding: [Inbreeding]) -> Bool {
  every at, place in @places {
    @rams.get(at) == place.ram
      and @lines.get(at) == place.line
      and @lengths.get(at) is some(length)
      and length == steps(place.line.bits)
      and inbreeding.get(place.ancestor) is some(own)
      and @inbreeding.get(at)
        == own.by_generations_left[max_generations - steps(place.nearest.bits)]
  }
}
