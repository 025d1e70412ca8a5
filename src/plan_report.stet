// Writes a plan, as each ram's mob or as CSV.
import cli
import csv
import unix { Stderr }
import ./flock { Flock, Id }
import ./kinship { Scorer }
import ./output { Notices }
import ./pedigree { Pedigree }
import ./plan { Plan }
import ./plan_book { PlanBook, max_capacity }
import ./ram_index { RamIndex }
import ./reasons { Reason }
import ./score { Limit, Score }
import ./wording

pub type UsualCapacity = Int where 1 <= it <= max_capacity

pub data Options {
  limit: Limit,             // the highest inbreeding to accept in a lamb, such as 1/16 or 6.25%
  capacity: UsualCapacity,  // the most ewes for a ram that has no capacity in FILE
  is_csv: Bool,             // print a row for each ewe, and send the summary to standard error
}

pub Options is cli.Cli {
  limit as "--limit LIMIT", capacity as "--capacity N", is_csv as "--csv"
}

pub fn write(book: PlanBook, options: Options, edit notices: Notices) {
  // There's one plan, and it's made by the breeder's options.
  claim Plan.new.calls.size == 1
  claim before Plan.new(planned, limit, usual, own, kept) {
    identical(planned, book.flock)
      and limit == options.limit
      and usual == options.capacity
      and identical(own, book.capacities)
      and identical(kept, book.chosen)
  }

  // Both forms have the parents with no row.
  claim if succeeds { wording.rowless_list.calls.size == 1 }
  claim before wording.rowless_list(_, parents) { book.flock.are_rowless_parents(parents) }

  // A summary that's lost is noted, and no earlier loss is forgotten.
  claim if not notices.is_any_lost {
    not old notices.is_any_lost and Stderr.write never returned :failed(_)
  }

  flock = book.flock
  plan = Plan(flock, options.limit, options.capacity, book.capacities, book.chosen)
  top = wording.first_line(plan.ewes.size, plan.index.rams.size, options.limit)
    + summary(plan)
    + wording.rowless_list(flock, flock.rowless_parents())

  if options.is_csv {
    notices.print(top)
    output.print(rows(flock, plan))
  } else {
    output.print(top + mobs(flock, plan))
  }
}

fn summary(plan: Plan) -> Text {
  scores = List.filled_by(plan.ewes.size, ewe => plan.score_of(ewe)).filter_map(each => each)
  var out = "Placed {scores.size.with_commas()} of {plan.ewes.size.with_noun("ewe")}"
  if scores.max() is some(highest) {
    out.add(": average score ")
    score.add_average(edit out, scores)
    out.add(", highest ")
    score.add_with_percent(edit out, highest)
  }

  out + "\n"
}

fn mobs(flock: Flock, plan: Plan) -> Text {
  var out = "", scorer = Scorer.new()
  groups = plan.groups()
  for ram, mob in groups.mobs {
    out.add("\nRam {flock.tag(plan.index.rams[ram])}: {mob.size.with_noun("ewe")}, ")
    out.add("capacity {plan.puzzle.capacities[ram].with_commas()}")
    add_flag(edit out, flock, plan.index.rams[ram])
    for ewe in mob {
      mark = if plan.puzzle.chosen[ewe] is none { "" } else { " (chosen)" }
      out.add("  Ewe {flock.tag(plan.ewes[ewe])}{mark}: ")
      total = plan.puzzle.scores_of(ewe)[ram]
      reason =
        reason_for(edit scorer, flock, plan.index, plan.index.rams[ram], plan.ewes[ewe], total)
      wording.add_reason(edit out, flock, plan.index, total, reason)
      add_flag(edit out, flock, plan.ewes[ewe])
    }
  }

  if not groups.unplaced.is_empty() { out.add("\nNot placed:\n") }
  for ewe in groups.unplaced {
    out.add("  Ewe {flock.tag(plan.ewes[ewe])}: ")
    out.add(
      if plan.has_suitable_ram(ewe) { "every suitable ram is full" } else { "no suitable ram" }
    )
    add_flag(edit out, flock, plan.ewes[ewe])
  }

  out
}

// A plan keeps only the scores, so a pair is joined again, unless it has no ancestor to name.
fn reason_for(
  edit scorer: Scorer,
  flock: Flock,
  index: RamIndex,
  ram: Id,
  ewe: Id,
  total: Score,
) -> Reason {
  proved require scorer.is_right_about(flock)
  claim scorer.is_right_about(flock)

  if total == 0 { return Reason() }

  var reason = Reason(), found = scorer.joins(flock, Pedigree(flock, ram), Pedigree(flock, ewe))
  found.sort_by_int(joins => joins.ancestor)
  for joins in found { reason.add(index.numbers[joins.ancestor], u32(joins.score)) }
  reason
}

// Ends an animal's line.
fn add_flag(edit out: Text, flock: Flock, animal: Id) {
  wording.add_ending(edit out, flock, Pedigree(flock, animal).gaps())
}

fn rows(flock: Flock, plan: Plan) -> Text {
  var out = csv.Writer.for_programs(',', :lf)
  out.write_row(["ewe", "ram", "score", "ewe_missing", "ram_missing"])
  for at, ewe in plan.ewes {
    ram = plan.places[at].map(position => plan.index.rams[position])
    out.write_row([
      flock.tag(ewe),
      ram.map(id => flock.tag(id)) else "",
      plan.score_of(at).map(each => score.decimal(each)) else "",
      missing_cell(flock, ewe),
      ram.map(id => missing_cell(flock, id)) else "",
    ])
  }

  out.take_text()
}

// Returns the generation of an animal's nearest missing parent, or a blank if it has none.
fn missing_cell(flock: Flock, animal: Id) -> Text {
  if Pedigree(flock, animal).gaps().first() is some(nearest) { "{nearest.generation}" } else { "" }
}
