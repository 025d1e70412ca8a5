// Shows all of the working for one pair, so that a breeder can check a score by hand.
import unicode
import ./descent { max_generations }
import ./flock { Flock, Id }
import ./kinship { Joins, Scorer }
import ./pedigree { Pedigree }
import ./records { Sex }
import ./score { Score }
import ./tag_text
import ./wright { Pair }

pub type NotFound { sex: Sex, tag: Text }

pub NotFound is Shown {
  fn text(self) -> Text { "the records have no {@sex} with the tag {@tag}" }
}

// An animal that's named on the command line. If it isn't found, the message repeats `as_typed`,
// which keeps its case and spaces.
pub type Wanted { pub readonly tag: Text, as_typed: Text }

pub fn Wanted.new(argument: Str) -> Wanted {
  Wanted { tag: tag_text.normalize(argument), as_typed: tag_text.with_plain_dashes(argument) }
}

pub fn pair(flock: Flock, ram: Wanted, ewe: Wanted) -> Text {
  working(flock, find(flock, :ram, ram), find(flock, :ewe, ewe))
}

fn working(flock: Flock, ram: Id, ewe: Id) -> Text {
  // The score that's shown is the one that `suggest` goes by.
  claim before score.add_with_percent(_, shown) {
    shown == Pair { flock, ram, ewe, generations: max_generations }.score()
  }

  hers = Pedigree(flock, ewe)
  var scorer = Scorer.new()
  all_joins = scorer.joins(flock, Pedigree(flock, ram), hers)

  var out = "Ram {flock.tag(ram)} with ewe {flock.tag(ewe)}: "
  total = all_joins.sum(joins => Int(joins.score))
  score.add_with_percent(edit out, total)
  if total == 0 {
    out.add(", no shared ancestor found\n")
  } else {
    out.add("\n\nAfter a line's leading 1, each 0 steps to a sire and each 1 to a dam.\n")
    out.add(join_table(flock, all_joins, hers))
  }

  out + missing_parents(flock, ram) + missing_parents(flock, ewe)
}

fn find(flock: Flock, sex: Sex, wanted: Wanted) -> Id {
  if flock.find(wanted.tag) is some(id) and flock.sex(id) == sex { return id }
  fail NotFound { sex, tag: wanted.as_typed }
}

fn join_table(flock: Flock, all_joins: [Joins], ewe: Pedigree) -> Text {
  var rows: List<List<Text>> = [["Ancestor", "Ram's line", "Ewe's line", "Own inbreeding", "Adds"]]
  for joins in all_joins {
    for ewe_line in ewe.lines_to(joins.ancestor) {
      if ewe_line.fan() & joins.ewe_lines == 0 { continue }
      rows.push([
        flock.tag(joins.ancestor),
        "{joins.ram_line}",
        "{ewe_line}",
        fraction(joins.inbreeding),
        fraction(kinship.weigh(joins.ram_line, ewe_line.fan(), joins.inbreeding)),
      ])
    }
  }

  unicode.format_table(rows, [])
}

fn fraction(value: Score) -> Text {
  var out = ""
  score.add_fraction(edit out, value)
  out
}

fn missing_parents(flock: Flock, id: Id) -> Text {
  gaps = Pedigree(flock, id).gaps()
  if gaps.is_empty() { return "" }

  var out = "\nMissing behind {flock.sex(id)} {flock.tag(id)}:\n"
  for gap in gaps {
    out.add("  ")
    gap.describe(edit out, flock)
    out.push('\n')
  }

  out
}
