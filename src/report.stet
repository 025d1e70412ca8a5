// Writes the list of suitable rams for each ewe.
import cli
import parallel
import ./flock { Flock }
import ./kinship { Inbreeding, Share }
import ./matching { Mate }
import ./pedigree { Gap }
import ./score { Limit }

// Ewes are matched in batches of about this many pairs, so that a long report isn't held in memory.
const batch_pairs = 1 << 16

// However many rams there are, a batch needs enough ewes to keep the cores busy.
const min_batch_ewes = 16

// A ram's line names this many shared ancestors, and counts the rest.
const named_ancestors = 3

pub type Count = Int where it >= 1

pub data Options {
  limit: Limit,  // the highest inbreeding to accept in a lamb, such as 1/16 or 6.25%
  top: Count?,   // list only the best N rams for each ewe
}

pub Options is cli.Cli { limit as "--limit LIMIT", top as "--top N" }

pub fn write<E>(flock: Flock, options: Options, add: fn([u8]) fails E) {
  ram_ids = flock.proposed(:ram)
  ewe_ids = flock.proposed(:ewe)
  inbreeding = Inbreeding.new(flock, ram_ids + ewe_ids)
  rams = parallel.map(ram_ids, id => Mate.new(flock, inbreeding, id))
  ram_flags = rams.map(ram => flag(flock, ram.gaps))

  add("{ewe_ids.size.with_noun("ewe")} and {rams.size.with_noun("ram")}, ")
  add("with a limit of {options.limit} over six generations\n")
  for batch in ewe_ids.chunks(max(batch_pairs / (rams.size + 1), min_batch_ewes)) {
    sections = parallel.map(batch, id => {
      ewe = Mate.new(flock, inbreeding, id)
      ewe_section(flock, rams, ram_flags, ewe, options)
    })

    for section in sections { add(section) }
  }
}

fn ewe_section(flock: Flock, rams: [Mate], ram_flags: [Text], ewe: Mate, options: Options) -> Text {
  suitable = matching.suitable_rams(rams, ewe, options.limit)
  listed = suitable.first_items(options.top else suitable.size)

  var out =
    "\nEwe {ewe.tag}: {suitable.size.with_commas()} of {rams.size.with_noun("ram")} suitable"
  if listed.size < suitable.size { out.add(", best {listed.size.with_commas()} listed") }
  out.add("{flag(flock, ewe.gaps)}\n")

  for suggestion in listed {
    ram = rams[suggestion.ram]
    out.add("  Ram {ram.tag}: ")
    score.add_with_percent(edit out, suggestion.score)
    add_reason(edit out, flock, kinship.shares(flock, ram.chart, ewe.chart))
    out.add("{ram_flags[suggestion.ram]}\n")
  }

  out
}

fn add_reason(edit out: Text, flock: Flock, shares: [Share]) {
  if shares.is_empty() { out.add(", no shared ancestor found") }
  for at, share in shares.first_items(named_ancestors) {
    out.add("{if at == 0 { ", through" } else { "," }} {flock.tag(share.ancestor)} (")
    score.add_fraction(edit out, share.score)
    out.push(')')
  }

  if shares.size > named_ancestors { out.add(" and {shares.size - named_ancestors} more") }
}

// Names the nearest missing parent, and counts the rest. It's empty if none is missing.
fn flag(flock: Flock, gaps: [Gap]) -> Text {
  nearest = gaps.first() else return ""
  others = if gaps.size > 1 { ", and {gaps.size - 1} more" } else { "" }
  "  [missing: {nearest.describe(flock)}{others}]"
}
