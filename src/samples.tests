// Flocks for the other tests.
import ./flock { Flock, Id }
import ./records

// Turns "R1 R2 E2; E1 - E2" into CSV. Each entry is a tag, its sire and its dam, and the tags that
// start with R are rams.
pub fn csv_of(entries: Str) -> Text {
  var text = "tag,sex,sire,dam\n"
  for entry in entries.split(';') {
    [tag, sire, dam] = entry.words().list() else panic("an entry has three words")
    text.add("{tag},{if tag.starts_with("R") { "ram" } else { "ewe" }},{sire},{dam}\n")
  }

  text
}

pub fn flock_of(entries: Str) -> Flock { Flock.new(records.parse(csv_of(entries))) }

pub fn id_of(flock: Flock, tag: Str) -> Id { flock.find(tag) else panic("the test made this tag") }

// Mates brother to sister again and again. R0 and E0 have no parents, and the last two are Rn and
// En.
pub fn sibling_line(n: Int) -> Text {
  var entries = "R0 - -; E0 - -"
  for at in 0..n {
    entries.add("; R{at + 1} R{at} E{at}; E{at + 1} R{at} E{at}")
  }

  entries
}
