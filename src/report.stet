// Writes the list of suitable rams for each ewe.
import cli
import parallel
import ./descent
import ./flock { Flock, Id }
import ./matching
import ./pairings { Pairings }
import ./pedigree { Pedigree }
import ./ram_index { RamIndex }
import ./reasons { Reason }
import ./score { Limit }
import ./wording { Page, Wording }

// A long report isn't held in memory. It's made in rounds, in which each desk fills one page.
const desk_count = 8
const lines_per_page = 1 << 11

pub type Count = Int where it >= 1

pub data Options {
  limit: Limit,  // the highest inbreeding to accept in a lamb, such as 1/16 or 6.25%
  top: Count?,   // list only the best N rams for each ewe
}

pub Options is cli.Cli { limit as "--limit LIMIT", top as "--top N" }

pub inline fn write<E>(flock: Flock, options: Options, add: nonblocking fn([u8]) fails E) {
  index = RamIndex.new(flock, matching.ranked_rams(flock))
  (ewes, wording) = parallel.both_complete(() => flock.proposed(:ewe), () => Wording(flock, index))
  add("{ewes.size.with_noun("ewe")} and {index.rams.size.with_noun("ram")}, ")
  add("with a limit of {options.limit} over six generations\n")

  top = min(options.top else Int.max_value(), index.rams.size)
  plan = Plan { flock, index, wording, limit: options.limit, top }
  ewes_per_page = lines_per_page.ceil_div(top + 2)
  var desks = List.filled_by(min(desk_count, ewes.size.ceil_div(ewes_per_page)), _ => Desk(index))
  var finished = desks.map(_ => Page.new())

  // One round's pages are written out while the next round's are filled.
  for round in ewes.chunks(desk_count * ewes_per_page) {
    _ = parallel.both_complete(
      () => for page in finished { add(page.bytes()) },
      () => desks.parallel_each((number, edit desk) => {
        desk.page.clear()
        desk.add_sections(
          plan,
          round[min(number * ewes_per_page, round.size)..].first_items(ewes_per_page),
        )
      }),
    )

    for number, edit desk in desks { swap(edit desk.page, edit finished[number]) }
  }

  for page in finished { add(page.bytes()) }
}

// What every ewe's section is made from.
type Plan { flock: read Flock, index: read RamIndex, wording: Wording, limit: Limit, top: Size }

// The scratch space for one core's work.
type Desk { pairings: Pairings, reasons: List<Reason>, page: Page }

fn Desk.new(index: RamIndex) -> Desk {
  Desk { pairings: Pairings(index), reasons: List.filled(index.rams.size, Reason()), page: Page() }
}

fn Desk.add_sections(edit self, plan: Plan, ewes: [Id]) {
  for group in ewes.chunks(8) {
    for hers in pedigree.trace_together(plan.flock, group) { @add_section(plan, hers) }
  }
}

simd fn Desk.add_section(edit self, plan: Plan, hers: Pedigree) {
  gaps = hers.gaps()
  ewe = hers.animals[descent.own_line.bits]
  plan.flock.prefetch_tag(ewe)
  if gaps.first() is some(nearest) { plan.flock.prefetch_tag(nearest.child) }

  @pairings.score(plan.index, hers)
  scores = @pairings.scores[..]
  listed = matching.best_rams(scores, plan.limit, plan.top)

  // A short list often has only unrelated rams, who need no reasons.
  if listed.last() is some(closest) and scores[closest] != 0 {
    edit reasons = @reasons[..]
    reasons.fill(Reason())
    @pairings.each_join((ram, ancestor, added) => reasons[ram].add(ancestor, added))
  }

  suitable = matching.count_suitable(scores, plan.limit)
  @page.add_ewe(plan.wording, plan.flock, ewe, gaps, suitable, listed.size)
  @page.add_rams(plan.wording, listed, scores, @reasons)
}
