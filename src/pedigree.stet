// Traces one animal's lines of descent, and finds where its records run out.
import ./descent { Generations, Line, Parent, max_generations, own_line }
import ./flock { Flock, Id }

// A place in a pedigree, and who is in it. One ancestor can be in many places.
pub data Place { line: Line, animal: Id }

// Returns the animal and its recorded ancestors in the order of their lines' bits. So nearer
// generations come first, and each line comes after the one that it continues.
pub fn places(flock: Flock, animal: Id, generations: Generations) -> List<Place> {
  var found = List<Place>(), next = 0
  found.push(Place { line: own_line, animal })
  while next < found.size and found[next].line.length() < generations {
    child = found[next]
    next += 1
    for parent in Parent.all {
      if flock.parent(child.animal, parent) is some(id) {
        found.push(Place { line: child.line.then(parent), animal: id })
      }
    }
  }

  found
}

// A parent that's missing from the records, and the nearest generation that it would be in.
pub data Gap { child: Id, parent: Parent, generation: Generations }

// Returns each parent that's missing within six generations, once, and the nearest first.
pub fn gaps(flock: Flock, animal: Id) -> List<Gap> {
  var found = List<Gap>()
  for place in places(flock, animal, max_generations - 1) {
    for parent in Parent.all {
      if flock.parent(place.animal, parent) is not none { continue }
      if found.any(gap => gap.child == place.animal and gap.parent == parent) { continue }
      found.push(Gap { child: place.animal, parent, generation: place.line.length() + 1 })
    }
  }

  found
}

// A child with no row of its own is pointed out, since its tag may have been mistyped.
pub fn Gap.describe(self, flock: Flock) -> Text {
  note = if flock.has_row(@child) { "" } else { " (no row)" }
  "{@parent} of {flock.tag(@child)}{note} in generation {@generation}"
}
