// Traces one animal's lines of descent, and finds where its records run out.
import masks
import ./descent { Bits, Fan, Generations, Line, Parent, bits_bound, max_generations }
import ./flock { Flock, Id, nobody }

// Who is at the end of each line, by the line's bits. So nearer generations come first, and each
// line comes after the one that it continues. One ancestor can be in many places.
pub type Pedigree { pub readonly animals: [Id; bits_bound], pub readonly generations: Generations }

pub inline fn Pedigree.new(
  flock: Flock,
  animal: Id,
  generations: Generations = max_generations,
) -> Pedigree {
  var animals = [nobody; bits_bound]
  animals[1] = animal
  for bits in 1..1 << generations {
    animals[2 * bits..2 * bits + 2].copy_from(flock.parents[animals[bits]])
  }

  Pedigree { animals, generations }
}

// Each step of a trace waits for memory, so a few traces are quicker side by side.
pub fn trace_together(flock: Flock, ids: [Id]) -> List<Pedigree> {
  var all =
    List.filled(ids.size, Pedigree { animals: [nobody; bits_bound], generations: max_generations })
  for at, edit each in all { each.animals[1] = ids[at] }

  parents = flock.parents[..]
  for generation in 0..max_generations {
    for edit each in all {
      for bits in 1 << generation..2 << generation {
        each.animals[2 * bits..2 * bits + 2].copy_from(parents[each.animals[bits]])
      }
    }
  }

  all
}

// Returns the nearest first.
pub fn Pedigree.lines_to(self, ancestor: Id) -> List<Line> {
  var lines = List<Line>()
  for bits in 1..2 << @generations {
    if @animals[bits] == ancestor { lines.push(Line(Bits(bits))) }
  }

  lines
}

// Covers all of the lines that end at this ancestor. They can't overlap, or it would be its own
// ancestor.
pub inline fn Pedigree.fan_of(self, ancestor: Id) -> Fan {
  var fan: Fan = 0
  for bits in 0..2 << @generations {
    fan |= if @animals[bits] == ancestor { descent.fans[bits] } else { 0 }
  }

  fan
}

// Returns how many generations are left behind an ancestor's nearest place.
pub fn Pedigree.generations_behind(self, ancestor: Id) -> Generations {
  bits = @animals.find(ancestor) else panic("the ancestor is in this pedigree")
  @generations - Line(Bits(bits)).length()
}

// A parent that's missing from the records, and the nearest generation that it would be in.
pub data Gap { child: Id, parent: Parent, generation: Generations }

// Returns each parent that's missing within six generations, once, and the nearest first.
pub simd fn Pedigree.gaps(self) -> List<Gap> {
  require @generations == max_generations

  var children = masks.bitmask_x64(bits => {
    (@animals[bits] != nobody) & (min(@animals[2 * bits], @animals[2 * bits + 1]) == nobody)
  })

  var found = List<Gap>()
  found.reserve(2 * children.count_ones())
  while children != 0 {
    line = Line(Bits(masks.first_set_bit(children)))
    children = masks.clear_first_set_bit(children)
    child = @animals[line.bits]
    if found.any(gap => gap.child == child) { continue }
    for parent in Parent.all {
      if @animals[line.then(parent).bits] == nobody {
        found.push(Gap { child, parent, generation: line.length() + 1 })
      }
    }
  }

  found
}

// A child with no row of its own is pointed out, since its tag may have been mistyped.
pub fn Gap.describe(self, edit out: Text, flock: Flock) {
  out.add("{@parent.name} of ")
  flock.add_tag(edit out, @child)
  if not flock.has_row(@child) { out.add(" (no row)") }
  out.add(" in generation {@generation}")
}
