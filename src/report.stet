// Writes the list of suitable rams for each ewe.
import cli
import parallel
import ./flock { Flock, Id }
import ./matching
import ./pedigree { Gap, Pedigree }
import ./ram_index { Pairings, RamIndex }
import ./reasons { Reason, named_ancestors }
import ./score { Limit }

// Ewes are matched in batches of about this many pairs, so that a long report isn't held in memory.
const batch_pairs = 1 << 16

// However many rams there are, a batch needs enough ewes to keep the cores busy.
const min_batch_ewes = 16

pub type Count = Int where it >= 1

pub data Options {
  limit: Limit,  // the highest inbreeding to accept in a lamb, such as 1/16 or 6.25%
  top: Count?,   // list only the best N rams for each ewe
}

pub Options is cli.Cli { limit as "--limit LIMIT", top as "--top N" }

pub fn write<E>(flock: Flock, options: Options, add: fn([u8]) fails E) {
  rams = matching.ranked_rams(flock)
  ewes = flock.proposed(:ewe)
  index = RamIndex.new(flock, rams)
  ram_flags = rams.map(ram => flag(flock, Pedigree(flock, ram).gaps()))

  add("{ewes.size.with_noun("ewe")} and {rams.size.with_noun("ram")}, ")
  add("with a limit of {options.limit} over six generations\n")
  for batch in ewes.chunks(max(batch_pairs / (rams.size + 1), min_batch_ewes)) {
    sections = parallel.map(batch, ewe => ewe_section(flock, index, ram_flags, ewe, options))
    for section in sections { add(section) }
  }
}

fn ewe_section(
  flock: Flock,
  index: RamIndex,
  ram_flags: [Text],
  ewe: Id,
  options: Options,
) -> Text {
  hers = Pedigree(flock, ewe)
  var pairings = Pairings.new(index), all_reasons = List.filled(index.rams.size, Reason.new())
  pairings.score(index, hers)
  for join in pairings.joins() { all_reasons[join.ram].add(join) }

  suitable = matching.count_suitable(pairings.scores, options.limit)
  listed = matching.best_rams(pairings.scores, options.limit, options.top else suitable)
  var out = "\nEwe {flock.tag(ewe)}: {suitable.with_commas()} of {index.rams.size.with_noun("ram")} suitable"
  if listed.size < suitable { out.add(", best {listed.size.with_commas()} listed") }
  out.add("{flag(flock, hers.gaps())}\n")

  for ram in listed {
    out.add("  Ram {flock.tag(index.rams[ram])}: ")
    score.add_with_percent(edit out, pairings.scores[ram])
    all_reasons[ram].finish()
    add_reason(edit out, flock, index, all_reasons[ram])
    out.add("{ram_flags[ram]}\n")
  }

  out
}

fn add_reason(edit out: Text, flock: Flock, index: RamIndex, reason: Reason) {
  if reason.count == 0 { out.add(", no shared ancestor found") }
  for at, share in reason.largest.first_items(reason.count) {
    out.add("{if at == 0 { ", through" } else { "," }} {flock.tag(index.ids[share.ancestor()])} (")
    score.add_fraction(edit out, share.score())
    out.push(')')
  }

  if reason.count > named_ancestors { out.add(" and {reason.count - named_ancestors} more") }
}

// Names the nearest missing parent, and counts the rest. It's empty if none is missing.
fn flag(flock: Flock, gaps: [Gap]) -> Text {
  nearest = gaps.first() else return ""
  others = if gaps.size > 1 { ", and {gaps.size - 1} more" } else { "" }
  "  [missing: {nearest.describe(flock)}{others}]"
}
