// Writes the list of suitable rams for each ewe.
import cli
import cores
import parallel
import ./descent
import ./flock { Flock, Id }
import ./matching
import ./output
import ./pages { Page, Phrasebook }
import ./pairings { Pairings }
import ./pedigree { Pedigree }
import ./ram_index { RamIndex }
import ./reasons { Reason }
import ./score { Limit }
import ./wording

// A long report isn't held in memory. Each core makes a page of about this many lines at a time.
const lines_per_page = 1 << 11

const ewes_per_trace = 8

pub type Count = Int where it >= 1

pub data Options {
  limit: Limit,  // the highest inbreeding to accept in a lamb, such as 1/16 or 6.25%
  top: Count?,   // list only the best N rams for each ewe
}

pub Options is cli.Cli { limit as "--limit LIMIT", top as "--top N" }

pub fn write(flock: Flock, options: Options) {
  // Each ewe's list is chosen from just the rams that are up for mating, by the breeder's options.
  claim never uses Page.add_rams except [Desk.add_section]
  claim before Desk.add_section(_, _, _, rams, _, limit, most) {
    identical(rams.flock, flock)
      and flock.proposes_just(:ram, rams.rams)
      and limit == options.limit
      and most == min(options.top else rams.rams.size, rams.rams.size)
  }

  // Every report has the parents with no row, whatever the options.
  claim if succeeds { wording.rowless_list.calls.size == 1 }
  claim before wording.rowless_list(_, parents) { flock.are_rowless_parents(parents) }

  (index, rowless) = parallel.both_complete(
    () => RamIndex.new(flock, matching.ranked_rams(flock)),
    () => flock.rowless_parents(),
  )

  (ewes, phrases) =
    parallel.both_complete(() => flock.proposed(:ewe), () => Phrasebook(flock, index))
  output.print(wording.first_line(ewes.size, index.rams.size, options.limit))
  output.print(wording.rowless_list(flock, rowless))

  top = min(options.top else Int.max_value(), index.rams.size)
  lines_per_ewe = top + 2
  _ = cores.fold(
    ewes.chunks(lines_per_page.ceil_div(lines_per_ewe)).list(),
    :in_order,
    0,
    some_ewes => {
      var desk = Desk(index), page = Page(flock, index, phrases, some_ewes.size * lines_per_ewe)
      for group in some_ewes.chunks(ewes_per_trace) {
        for hers in pedigree.trace_together(flock, group) {
          desk.add_section(edit page, flock, index, hers, options.limit, top)
        }
      }

      page.into_bytes()
    },
    (edit _, take bytes) => output.print(bytes),
  )
}

// The scratch space for one page's work.
type Desk { pairings: Pairings, reasons: List<Reason> }

fn Desk.new(index: RamIndex) -> Desk {
  Desk { pairings: Pairings(index), reasons: List.filled(index.rams.size, Reason()) }
}

simd fn Desk.add_section(
  edit self,
  edit page: Page,
  flock: Flock,
  index: RamIndex,
  hers: Pedigree,
  limit: Limit,
  top: Size,
) {
  spec her = hers.animals[1]
  proved require identical(index.flock, flock) and hers.traces(flock, her, descent.max_generations)

  // She's listed once, with her missing parents and the number of rams that are within the limit.
  claim Page.add_ewe.calls.size == 1 and Page.add_rams.calls.size == 1
  claim before Page.add_ewe(_, shown, her_gaps, suitable, _) {
    shown == her
      and hers.has_gaps(her_gaps)
      and suitable
        == range_list(0, index.rams.size).count(ram => limit.admits(index.pair(ram, her).score()))
  }

  // Each ram has his own score with her, and the ones that are listed are the best by those scores.
  claim before Page.add_rams(_, rams, their_scores, _) {
    index.are_scores(their_scores, her) and matching.is_best_list(rams, their_scores, limit, top)
  }

  (ewe, gaps) = (hers.animals[descent.own_line.bits], hers.gaps())
  flock.prefetch_tag(ewe)
  if gaps.first() is some(nearest) { flock.prefetch_tag(nearest.child) }

  @pairings.score(index, hers)
  scores = @pairings.scores[..]
  listed = matching.best_rams(scores, limit, top)

  // A short list often has only unrelated rams, who need no reasons.
  if listed.last() is some(closest) and scores[closest] != 0 {
    edit reasons = @reasons[..]
    reasons.fill(Reason())
    @pairings.each_join((ram, ancestor, added) => reasons[ram].add(ancestor, added))
  }

  page.add_ewe(ewe, gaps, matching.count_suitable(scores, limit), listed.size)
  page.add_rams(listed, scores, @reasons)
}
