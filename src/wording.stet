// The words that `suggest` and `plan` both print.
import ./flock { Flock, Id }
import ./pedigree { Gap }
import ./ram_index { RamIndex }
import ./reasons { Reason, named_ancestors }
import ./score { Limit, Score }

// ## The top of a report

pub fn first_line(ewe_count: Size, ram_count: Size, limit: Limit) -> Text {
  mates = "{ewe_count.with_noun("ewe")} and {ram_count.with_noun("ram")}"
  "{mates}, with a limit of {limit} over six generations\n"
}

pub fn rowless_list(flock: Flock, parents: [Id]) -> Text {
  if parents.is_empty() { return "" }

  var out = "\nParents with no row (check these tags):\n"
  for parent in parents {
    out.add(if flock.sex(parent) is :ram { "  sire " } else { "  dam " })
    flock.add_tag(edit out, parent)
    out.push('\n')
  }

  out
}

// ## The parts of a pair's line

pub fn add_total(edit out: Text, total: Score) {
  score.add_with_percent(edit out, total)
  out.add(if total == 0 { ", no shared ancestor found" } else { ", through" })
}

pub fn add_ancestor(edit out: Text, flock: Flock, ancestor: Id) {
  out.push(' ')
  flock.add_tag(edit out, ancestor)
  out.add(" (")
}

pub fn add_share(edit out: Text, share: Score) {
  score.add_fraction(edit out, share)
  out.push(')')
}

// This goes between one ancestor's share and the next ancestor.
pub const separator: u8 = ','

pub fn add_unnamed(edit out: Text, ancestors: Int) {
  if ancestors > named_ancestors { out.add(" and {ancestors - named_ancestors} more") }
}

// Appends a pair's score, and the ancestors that add most to it.
pub fn add_reason(edit out: Text, flock: Flock, index: RamIndex, total: Score, reason: Reason) {
  add_total(edit out, total)
  if total == 0 { return }

  for rank, share in reason.largest().first_items(reason.count) {
    if rank > 0 { out.push(separator) }
    add_ancestor(edit out, flock, index.ids[share.ancestor()])
    add_share(edit out, share.score())
  }

  add_unnamed(edit out, reason.count)
}

// Ends a line, with a flag that names the nearest missing parent and counts the rest, if any.
pub fn add_ending(edit out: Text, flock: Flock, gaps: [Gap]) {
  if gaps.first() is some(nearest) {
    out.add("  [missing: ")
    nearest.describe(edit out, flock)
    if gaps.size > 1 { out.add(", and {gaps.size - 1} more") }
    out.push(']')
  }

  out.push('\n')
}
