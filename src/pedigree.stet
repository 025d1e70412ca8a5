// Traces one animal's lines of descent, and finds where its records run out.
import masks
import ./descent { Bits, Fan, Generations, Line, Parent, bits_bound, max_generations, steps }
import ./flock { Flock, Id, nobody }
import ./proofs/fans { fan_to }
import ./wright { distance }

// Who is at the end of each line, by the line's bits. So nearer generations come first, and each
// line comes after the one that it continues. One ancestor can be in many places.
pub type Pedigree { pub readonly animals: [Id; bits_bound], pub readonly generations: Generations }

// Every place in its generations has the animal that the recorded parents lead to.
pub spec fn Pedigree.traces(self, flock: Flock, animal: Id, generations: Generations) -> Bool {
  @generations == generations and every bits in 0..bits_bound {
    @animals[bits] == if bits < 2 << generations { flock.follow(animal, bits) } else { nobody }
  }
}

pub inline fn Pedigree.new(
  flock: Flock,
  animal: Id,
  generations: Generations = max_generations,
) -> Pedigree {
  claim result.traces(flock, animal, generations)

  var animals = [nobody; bits_bound]
  animals[1] = animal
  for bits in 1..1 << generations {
    animals[2 * bits..2 * bits + 2].copy_from(flock.parents[animals[bits]])
  }

  Pedigree { animals, generations }
}

// Each step of a trace waits for memory, so a few traces are quicker side by side.
pub fn trace_together(flock: Flock, ids: [Id]) -> List<Pedigree> {
  claim result.size == ids.size
  claim every at, each in result { each.traces(flock, ids[at], max_generations) }

  var all =
    List.filled(ids.size, Pedigree { animals: [nobody; bits_bound], generations: max_generations })
  for at, edit each in all { each.animals[1] = ids[at] }

  parents = flock.parents[..]
  for generation in 0..max_generations {
    for done, edit each in all {
      invariant every at in 0..done { all[at].is_traced_to(flock, ids[at], 4 << generation) }

      for bits in 1 << generation..2 << generation {
        invariant each.is_traced_to(flock, ids[done], 2 * bits)

        each.animals[2 * bits..2 * bits + 2].copy_from(parents[each.animals[bits]])
      }
    }
  }

  all
}

spec fn Pedigree.is_traced_to(self, flock: Flock, animal: Id, end: Int) -> Bool {
  @generations == max_generations and every bits in 0..bits_bound {
    if bits < end { @animals[bits] == flock.follow(animal, bits) }
  }
}

// Returns the nearest first.
pub fn Pedigree.lines_to(self, ancestor: Id) -> List<Line> {
  var lines = List<Line>()
  for bits in 1..2 << @generations {
    if @animals[bits] == ancestor { lines.push(Line(Bits(bits))) }
  }

  lines
}

// Covers all of the lines that end at this ancestor. They can't overlap, or it would be its own
// ancestor.
pub inline fn Pedigree.fan_of(self, ancestor: Id) -> Fan {
  claim every flock: Flock {
    if ancestor != nobody and @traces(flock, @animals[1], @generations) {
      result == fan_to(flock, @animals[1], ancestor, 2 << @generations)
    }
  }

  proof descent.table_has_each_fan()
  var fan: Fan = 0
  for bits in 0..2 << @generations {
    fan |= if @animals[bits] == ancestor { descent.fans[bits] } else { 0 }
  }

  fan
}

// Returns how many generations are left behind an ancestor's nearest place.
pub fn Pedigree.generations_behind(self, ancestor: Id) -> Generations {
  claim every flock: Flock {
    if @traces(flock, @animals[1], @generations) {
      result == @generations - distance(flock, @animals[1], ancestor)
    }
  }

  bits = @animals.find(ancestor) else panic("the ancestor is in this pedigree")
  prove every flock: Flock {
    if bits > 0 and @traces(flock, @animals[1], @generations) {
      distance(flock, @animals[1], ancestor) == steps(bits)
    }
  } by {
    wright.first_line_is_shortest(flock, @animals[1], bits)
  }

  @generations - Line(Bits(bits)).length()
}

// A parent that's missing from the records, and the nearest generation that it would be in.
pub data Gap { child: Id, parent: Parent, generation: Generations }

// The gap's child is on this line, and its parent would be the last step.
spec fn Gap.ends(self, pedigree: Pedigree, line: Int) -> Bool {
  2 <= line < bits_bound and @child == pedigree.animals[line / 2] and @parent.bit == line % 2
}

// The records run out at this line's last step.
spec fn Pedigree.lacks(self, line: Int) -> Bool {
  2 <= line < bits_bound and @animals[line / 2] != nobody and @animals[line] == nobody
}

pub spec fn Pedigree.has_gaps(self, gaps: [Gap]) -> Bool {
  // Every missing parent is listed, in its nearest generation.
  is_complete = every line in 2..bits_bound {
    if @lacks(line) {
      any gap in gaps { gap.ends(self, line) and gap.generation <= steps(line) }
    }
  }

  is_complete and @has_only_gaps(gaps)
}

spec fn Pedigree.has_only_gaps(self, gaps: [Gap]) -> Bool {
  // Each parent that's listed really is missing, from the generation that's given.
  are_real = every gap in gaps {
    any line in 2..bits_bound {
      @lacks(line) and gap.ends(self, line) and gap.generation == steps(line)
    }
  }

  // The nearest comes first, and none is there twice.
  are_real and every later in 0..gaps.size {
    every earlier in 0..later {
      gaps[earlier].generation <= gaps[later].generation
        and (gaps[earlier].child != gaps[later].child or gaps[earlier].parent != gaps[later].parent)
    }
  }
}

// An animal has the same parents in all of its places.
spec fn Pedigree.is_consistent(self) -> Bool {
  every line in 2..bits_bound {
    every other in 1..bits_bound / 2 {
      if @animals[line / 2] == @animals[other] { @animals[line] == @animals[2 * other + line % 2] }
    }
  }
}

proof fn traced_is_consistent(pedigree: Pedigree, flock: Flock, animal: Id) {
  require pedigree.traces(flock, animal, max_generations)
  claim pedigree.is_consistent()
}

// Returns each parent that's missing within six generations, once, and the nearest first.
pub simd fn Pedigree.gaps(self) -> List<Gap> {
  require @generations == max_generations
  claim every flock: Flock {
    if @traces(flock, @animals[1], max_generations) { @has_gaps(result) }
  } by {
    if @traces(flock, @animals[1], max_generations) {
      traced_is_consistent(self, flock, @animals[1])
    }
  }

  var children = masks.bitmask_x64(bits => {
    (@animals[bits] != nobody) & (min(@animals[2 * bits], @animals[2 * bits + 1]) == nobody)
  })

  var found = List<Gap>()
  found.reserve(2 * children.count_ones())
  while children != 0 {
    invariant @has_only_gaps(found)
    invariant every bits in 0..64 {
      if has_bit(children, bits) {
        @animals[bits] != nobody and every gap in found { gap.generation <= steps(bits) + 1 }
      }
    }

    invariant every bits in 2..bits_bound {
      if @is_consistent()
          and @lacks(bits)
          and (not has_bit(children, bits / 2)
            or found.any(gap => gap.child == @animals[bits / 2])) {
        any gap in found { gap.ends(self, bits) and gap.generation <= steps(bits) }
      }
    }

    line = Line(Bits(masks.first_set_bit(children)))
    children = masks.clear_first_set_bit(children)
    child = @animals[line.bits]
    if found.any(gap => gap.child == child) { continue }

    spec before = found
    for parent in Parent.all {
      if @animals[line.then(parent).bits] == nobody {
        found.push(Gap { child, parent, generation: line.length() + 1 })
      }
    }

    prove before.is_prefix_of(found)
    prove every at in before.size..found.size { found[at].child == child }
    prove every side in 0..2 {
      if @lacks(2 * line.bits + side) {
        any gap in found {
          gap.child == child and gap.parent.bit == side and gap.generation == line.length() + 1
        }
      }
    }
  }

  found
}

// A child with no row of its own is pointed out, since its tag may have been mistyped.
pub fn Gap.describe(self, edit out: Text, flock: Flock) {
  out.add("{@parent.name} of ")
  flock.add_tag(edit out, @child)
  if not flock.has_row(@child) { out.add(" (no row)") }
  out.add(" in generation {@generation}")
}
