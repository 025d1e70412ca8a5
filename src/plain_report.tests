// The report as it would be written with no thought for speed, one pair at a time.
import ./flock { Flock, Id, nobody }
import ./kinship { Joins, Scorer }
import ./pedigree { Pedigree }
import ./score { Limit, Score }

pub fn report(flock: Flock, limit: Limit, top: Int?) -> Text {
  (rams, ewes) = (flock.proposed(:ram), flock.proposed(:ewe))
  var scorer = Scorer.new()
  var out = "{ewes.size.with_noun("ewe")} and {rams.size.with_noun("ram")}, "
  out.add("with a limit of {limit} over six generations\n")
  out.add(rowless_list(flock, rams + ewes))
  for ewe in ewes {
    var suitable = List<(Int, Int, Text)>()
    for ram in rams {
      found = shares(flock, scorer.joins(flock, Pedigree(flock, ram), Pedigree(flock, ewe)))
      total = found.sum(share => Int(share.score))
      if total * limit.denominator > limit.numerator * score.whole { continue }
      first_gap = Pedigree(flock, ram).gaps().first().map(gap => Int(gap.generation)) else 7
      suitable.push((total, -first_gap, ram_line(flock, ram, total, found)))
    }

    suitable.sort_by(each => (each.0, each.1))
    listed = suitable.first_items(top else suitable.size)
    out.add("\nEwe {flock.tag(ewe)}: {suitable.size.with_commas()} of ")
    out.add("{rams.size.with_noun("ram")} suitable")
    if listed.size < suitable.size { out.add(", best {listed.size.with_commas()} listed") }
    out.add("{flag(flock, ewe)}\n")
    for (_, _, line) in listed { out.add(line) }
  }

  out
}

fn rowless_list(flock: Flock, mates: [Id]) -> Text {
  var found = Set<(Int, Text, Text)>()
  for mate in mates {
    for line, id in Pedigree(flock, mate).animals {
      if id == nobody or flock.has_row(id) { continue }
      found.add((flock.tag(id).size, flock.tag(id), if line % 2 == 0 { "sire" } else { "dam" }))
    }
  }

  if found.is_empty() { return "" }
  lines = found.keys().sorted().map(((_, tag, parent)) => "  {parent} {tag}\n")
  "\nParents with no row (check these tags):\n{lines.join("")}"
}

pub data Share { tag: Text, score: Score }

// Returns the largest share first, and equal ones in tag order.
pub fn shares(flock: Flock, all: [Joins]) -> List<Share> {
  var by_tag = Map<Text, Int>()
  for joins in all {
    by_tag.get_or_insert(flock.tag(joins.ancestor), 0) += joins.score
  }

  by_tag
    .map((tag, total) => Share { tag, score: total })
    .sorted_by(share => (-share.score, share.tag.size, share.tag[..]))
}

fn ram_line(flock: Flock, ram: Id, total: Score, found: [Share]) -> Text {
  var out = "  Ram {flock.tag(ram)}: "
  score.add_with_percent(edit out, total)
  if found.is_empty() { out.add(", no shared ancestor found") }
  for at, share in found.first_items(3) {
    out.add("{if at == 0 { ", through" } else { "," }} {share.tag} (")
    score.add_fraction(edit out, share.score)
    out.push(')')
  }

  if found.size > 3 { out.add(" and {found.size - 3} more") }
  out + flag(flock, ram) + "\n"
}

pub fn flag(flock: Flock, animal: Id) -> Text {
  gaps = Pedigree(flock, animal).gaps()
  nearest = gaps.first() else return ""
  var out = "  [missing: "
  nearest.describe(edit out, flock)
  if gaps.size > 1 { out.add(", and {gaps.size - 1} more") }
  out + "]"
}
