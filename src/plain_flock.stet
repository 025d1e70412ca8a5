// Links the records the slow and plain way, in tag order. flock.stet only sees that records can't
// be true, so this runs then, to name their first fault. The tests also compare the two.
import graph
import ./descent { Parent }
import ./records { Record, Sex }

pub type Id = index of PlainFlock.animals

pub data Animal {
  tag: Text,
  sex: Sex,
  sire: Id? = none,
  dam: Id? = none,

  // Only tests read these, to compare them with a Flock's.
  has_record: Bool = false,  // It has none if it's only named as another's parent.
  is_proposed: Bool = false,
}

// The animals are in tag order.
pub type PlainFlock { pub readonly animals: List<Animal> }

pub type Problem =
  | repeated_tag(tag: Text, first_line: Int, second_line: Int)
  | wrong_sex(child: Text, parent: Parent, tag: Text, sex: Sex)
  | own_ancestor(tags: List<Text>)  // Each is a child of the next, and the last of the first.

pub Problem is Shown {
  fn text(self) -> Text {
    match self {
      :repeated_tag(tag, first_line, second_line) =>
        "{tag} is recorded twice, on lines {first_line} and {second_line}"
      :wrong_sex(child, parent, tag, sex) =>
        "{tag} is the {parent} of {child}, but {sex.described} elsewhere"
      :own_ancestor(tags) =>
        "{tags[0]} is recorded as its own ancestor: {(tags + tags[..1]).join(", child of ")}"
    }
  }
}

table sex_of(parent: Parent) -> Sex {
  :sire => :ram
  :dam  => :ewe
}

pub fn PlainFlock.new(rows: [Record]) -> PlainFlock {
  sorted = rows.sorted_by(row => tag_order(row.tag))
  var flock = PlainFlock { animals: unlinked_animals(sorted) }
  for row in sorted {
    if row.sire is some(sire) { flock.link(row.tag, :sire, sire) }
    if row.dam is some(dam) { flock.link(row.tag, :dam, dam) }
  }

  flock.reject_loops()
  flock
}

fn PlainFlock.find(self, tag: Str) -> Id? {
  at = @animals.partition_point(animal => tag_order(animal.tag) < tag_order(tag))
  if at < @animals.size and @animals[at].tag == tag { Id.at(@animals, at) } else { none }
}

pub fn Animal.parent(self, parent: Parent) -> Id? {
  match parent {
    :sire => @sire
    :dam => @dam
  }
}

// Shorter tags come first, so that 9 is before 10.
fn tag_order(tag: Str) -> (Int, Str) { (tag.size, tag) }

// Returns an animal for each tag that's mentioned. A parent needs one even if it has no row, or its
// lambs wouldn't be related.
fn unlinked_animals(sorted: [Record]) -> List<Animal> {
  var animals = List<Animal>(), seen = Set<Text>()
  for at, row in sorted {
    if not seen.add(row.tag) {
      fail Problem.repeated_tag(row.tag, sorted[at - 1].line_number, row.line_number)
    }

    animals.push(Animal {
      tag: row.tag,
      sex: row.sex,
      has_record: true,
      is_proposed: row.is_proposed,
    })
  }

  for row in sorted {
    if row.sire is some(tag) and seen.add(tag) { animals.push(Animal { tag, sex: :ram }) }
    if row.dam is some(tag) and seen.add(tag) { animals.push(Animal { tag, sex: :ewe }) }
  }

  animals.sort_by(animal => tag_order(animal.tag))
  animals
}

fn PlainFlock.link(edit self, child_tag: Str, parent: Parent, parent_tag: Str) {
  child_id = @find(child_tag) else panic("every tag has an animal")
  parent_id = @find(parent_tag) else panic("every tag has an animal")
  sex = @animals[parent_id].sex
  if sex != sex_of(parent) { fail Problem.wrong_sex(child_tag, parent, parent_tag, sex) }
  match parent {
    :sire => @animals[child_id].sire = parent_id
    :dam => @animals[child_id].dam = parent_id
  }
}

// This looks through all of the records, and not just six generations.
fn PlainFlock.reject_loops(self) {
  parents = graph.Graph.of(@animals, (edit edges, animal) => {
    for parent in Parent.all {
      if animal.parent(parent) is some(id) { edges.add(Int(id)) }
    }
  })

  _ = parents.reverse_toposort() catch cycle {
    fail Problem.own_ancestor(cycle.nodes.map(node => @animals[node].tag))
  }
}
