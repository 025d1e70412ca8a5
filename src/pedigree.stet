// Traces one animal's lines of descent, and finds where its records run out.
import masks
import ./descent { Bits, Fan, Generations, Line, Parent, bits_bound, max_generations, steps }
import ./flock { Flock, Id, nobody }

// Who is at the end of each line, by the line's bits. So nearer generations come first, and each
// line comes after the one that it continues. One ancestor can be in many places.
pub type Pedigree { pub readonly animals: [Id; bits_bound], pub readonly generations: Generations }

// Every place in its generations has the animal that the recorded parents lead to.
pub spec fn Pedigree.traces(self, flock: Flock, animal: Id, generations: Generations) -> Bool {
  @generations == generations and every bits in 0..bits_bound {
    @animals[bits] == if bits < 2 << generations { flock.follow(animal, bits) } else { nobody }
  }
}

pub inline fn Pedigree.new(
  flock: Flock,
  animal: Id,
  generations: Generations = max_generations,
) -> Pedigree {
  claim result.traces(flock, animal, generations)

  var animals = [nobody; bits_bound]
  animals[1] = animal
  for bits in 1..1 << generations {
    invariant every line in 0..bits_bound {
      animals[line] == if line < 2 * bits { flock.follow(animal, line) } else { nobody }
    }

    animals[2 * bits..2 * bits + 2].copy_from(flock.parents[animals[bits]])
  }

  Pedigree { animals, generations }
}

// Each step of a trace waits for memory, so a few traces are quicker side by side.
pub fn trace_together(flock: Flock, ids: [Id]) -> List<Pedigree> {
  claim result.size == ids.size
  claim every at, each in result { each.traces(flock, ids[at], max_generations) }

  var all =
    List.filled(ids.size, Pedigree { animals: [nobody; bits_bound], generations: max_generations })
  for at, edit each in all { each.animals[1] = ids[at] }

  parents = flock.parents[..]
  for generation in 0..max_generations {
    invariant all.size == ids.size
    invariant every at, each in all { each.is_traced_to(flock, ids[at], 2 << generation) }

    for done, edit each in all {
      invariant all.size == ids.size
      invariant every at in 0..done { all[at].is_traced_to(flock, ids[at], 4 << generation) }
      invariant every at in done..all.size { all[at].is_traced_to(flock, ids[at], 2 << generation) }

      for bits in 1 << generation..2 << generation {
        invariant each.is_traced_to(flock, ids[done], 2 * bits)

        each.animals[2 * bits..2 * bits + 2].copy_from(parents[each.animals[bits]])
      }
    }
  }

  all
}

spec fn Pedigree.is_traced_to(self, flock: Flock, animal: Id, end: Int) -> Bool {
  @generations == max_generations and every bits in 0..bits_bound {
    if bits < end { @animals[bits] == flock.follow(animal, bits) }
  }
}

// Returns the nearest first.
pub fn Pedigree.lines_to(self, ancestor: Id) -> List<Line> {
  var lines = List<Line>()
  for bits in 1..2 << @generations {
    if @animals[bits] == ancestor { lines.push(Line(Bits(bits))) }
  }

  lines
}

// Covers all of the lines that end at this ancestor. They can't overlap, or it would be its own
// ancestor.
pub inline fn Pedigree.fan_of(self, ancestor: Id) -> Fan {
  var fan: Fan = 0
  for bits in 0..2 << @generations {
    fan |= if @animals[bits] == ancestor { descent.fans[bits] } else { 0 }
  }

  fan
}

// Returns how many generations are left behind an ancestor's nearest place.
pub fn Pedigree.generations_behind(self, ancestor: Id) -> Generations {
  bits = @animals.find(ancestor) else panic("the ancestor is in this pedigree")
  @generations - Line(Bits(bits)).length()
}

// A parent that's missing from the records, and the nearest generation that it would be in.
pub data Gap { child: Id, parent: Parent, generation: Generations }

// Returns each parent that's missing within six generations, once, and the nearest first.
pub simd fn Pedigree.gaps(self) -> List<Gap> {
  require @generations == max_generations

  var children = masks.bitmask_x64(bits => {
    (@animals[bits] != nobody) & (min(@animals[2 * bits], @animals[2 * bits + 1]) == nobody)
  })

  var found = List<Gap>()
  found.reserve(2 * children.count_ones())
  while children != 0 {
    line = Line(Bits(masks.first_set_bit(children)))
    children = masks.clear_first_set_bit(children)
    child = @animals[line.bits]
    if found.any(gap => gap.child == child) { continue }
    for parent in Parent.all {
      if @animals[line.then(parent).bits] == nobody {
        found.push(Gap { child, parent, generation: line.length() + 1 })
      }
    }
  }

  found
}

// A child with no row of its own is pointed out, since its tag may have been mistyped.
pub fn Gap.describe(self, edit out: Text, flock: Flock) {
  out.add("{@parent.name} of ")
  flock.add_tag(edit out, @child)
  if not flock.has_row(@child) { out.add(" (no row)") }
  out.add(" in generation {@generation}")
}
