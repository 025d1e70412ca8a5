// Flocks, books and limits for the other tests.
import random
import ./book
import ./descent { Parent }
import ./flock { Flock, Id, nobody }
import ./plain_flock { PlainFlock }
import ./records { Sex }
import ./score { Limit }

pub fn limit_of(text: Str) -> Limit { Limit.read(text) else panic("that's a limit") }

// Turns "R1 R2 E2; E1 - E2" into CSV. Each entry is a tag, its sire and its dam, and the tags that
// start with R are rams.
pub fn csv_of(entries: Str) -> Text {
  var text = "tag,sex,sire,dam\n"
  for entry in entries.split(';') {
    [tag, sire, dam] = entry.words().list() else panic("an entry has three words")
    text.add("{tag},{if tag.starts_with("R") { "ram" } else { "ewe" }},{sire},{dam}\n")
  }

  text
}

pub fn flock_of(entries: Str) -> Flock { book.parse(csv_of(entries), []) }

pub fn id_of(flock: Flock, tag: Str) -> Id { flock.find(tag) else panic("the test made this tag") }

// Mates brother to sister again and again. R0 and E0 have no parents, and the last two are Rn and
// En.
pub fn sibling_line(n: Int) -> Text {
  var entries = "R0 - -; E0 - -"
  for at in 0..n {
    entries.add("; R{at + 1} R{at} E{at}; E{at + 1} R{at} E{at}")
  }

  entries
}

// R6 and E6.6 have the finest score that six generations can make. R2's parents are half siblings.
// After that, each ram Rn sires the next on a ewe that's n steps below him.
pub fn finest_pair() -> Text {
  var entries = "R2 R1 E1; R1 R0 -; E1 R0 -"
  for n in 2..=6 {
    entries.add("; E{n}.1 R{n} -; R{n + 1} R{n} E{n}.{n}")
    for step in 1..n { entries.add("; E{n}.{step + 1} - E{n}.{step}") }
  }

  entries
}

// An animal in a generated flock. Parents are positions in the same list, and always earlier ones.
pub data Sheep { tag: Text, is_ram: Bool, sire: Int?, dam: Int? }

// The seed also chooses how closely bred the flock is, and how many parents are missing.
pub fn random_sheep(seed: u64, count: Size) -> List<Sheep> {
  var rng = random.new(seed), all = List<Sheep>()
  reach = 1 + rng.below(5)
  missing_percent = 10 * rng.below(3)
  for at in 0..count {
    // Rams and ewes alternate, and each parent comes from one of the last few couples.
    var parents = List<Int?>()
    for offset in 0..2 {
      couple = at / 2 - 1 - rng.below(reach)
      is_known = couple >= 0 and rng.below(100) >= missing_percent
      parents.push(if is_known { 2 * couple + offset } else { none })
    }

    // The random digit keeps tag order from being the order of birth.
    is_ram = at % 2 == 0
    tag = "{if is_ram { "R" } else { "E" }}{rng.below(10)}{at.zero_pad(3)}"
    all.push(Sheep { tag, is_ram, sire: parents[0], dam: parents[1] })
  }

  all
}

pub fn entries_of(all: [Sheep]) -> Text {
  all.map(sheep => "{sheep.tag} {tag_of(all, sheep.sire)} {tag_of(all, sheep.dam)}").join(";")
}

// Returns their rows of CSV. `more_cells` takes a sheep's position, and returns the cells that
// follow its dam's, or none to leave its row out.
pub fn rows_of(all: [Sheep], more_cells: fn(Int) -> Text?) -> List<Text> {
  var rows = List<Text>()
  for at, row in csv_of(entries_of(all)).lines()[1..] {
    if more_cells(at) is some(cells) { rows.push("{row},{cells}\n") }
  }

  rows
}

// Puts a header above `rows_of`.
pub fn book_with(all: [Sheep], more_headings: Str, more_cells: fn(Int) -> Text?) -> Text {
  "tag,sex,sire,dam,{more_headings}\n{rows_of(all, more_cells).join("")}"
}

fn tag_of(all: [Sheep], parent: Int?) -> Str {
  if parent is some(at) { all[at].tag } else { "-" }
}

// Returns all that a flock knows, with a line for each animal, in tag order.
pub fn listing(flock: Flock) -> Text {
  var ids = List.filled_by(flock.parents.size - 1, at => Id(at + 1))
  flock.sort_by_tag(edit ids)
  mates = Set.of(flock.proposed(:ram) + flock.proposed(:ewe))
  ids
    .map(id => {
      parents = flock.parents[id].map(at => if at == nobody { "-" } else { flock.tag(at) })
      listed(flock.tag(id), flock.sex(id), parents, flock.has_row(id), mates.has(id))
    })
    .join("")
}

// Returns the listing that a book should have, or else its fault, by the plain code alone.
pub fn plain_listing(text: Str) -> Text {
  plain = PlainFlock.new(records.parse(text)) catch e { return "{e}" }
  breeders =
    Set.of(plain.animals.flat_map(animal => Parent.all.filter_map(side => animal.parent(side))))
  var out = ""
  for child: plain_flock.Id, animal in plain.animals {
    if not animal.is_proposed and not breeders.has(child) { continue }
    parents =
      Parent.all.map(parent => animal.parent(parent).map(id => plain.animals[id].tag) else "-")
    out.add(listed(animal.tag, animal.sex, parents, animal.has_record, animal.is_proposed))
  }

  out
}

fn listed(tag: Str, sex: Sex, parents: [Text], has_row: Bool, is_proposed: Bool) -> Text {
  notes = "{if has_row { " row" } else { "" }}{if is_proposed { " mate" } else { "" }}"
  "{tag} {sex} {parents.join(" ")}{notes}\n"
}
