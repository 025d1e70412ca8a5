// Writes the lines of a report. There can be millions, so they're put together from phrases.
import hint
import ./descent { bits_bound, max_generations }
import ./flock { Flock, Id }
import ./pedigree { Gap, Pedigree }
import ./phrases { Phrases }
import ./ram_index { RamIndex }
import ./reasons { Reason, named_ancestors }
import ./score { Score }

// Part of a report. Its buffer never shrinks, so a page that's reused needn't be zeroed.
pub type Page { buffer: List<u8> = [], size: Size = 0, scratch: Text = "" }

pub fn Page.new() -> Page { Page {} }

pub fn Page.bytes(self) -> [u8] { @buffer[..@size] }

pub fn Page.clear(edit self) { @size = 0 }

inline fn Page.make_room(edit self, more: Size) {
  if @size + more > @buffer.size { @buffer.grow_to(@size + more + 4096, 0) }
}

// Unless a shared ancestor is inbred, a score is a multiple of this, which is 1/8192.
const usual_step = score.whole >> (2 * max_generations + 1)

const usual_totals = usual_phrases(add_total)
const usual_shares = usual_phrases(add_share)

fn usual_phrases(add: fn(edit Text, Score)) -> Phrases {
  Phrases(score.whole / usual_step + 1, (edit out, steps) => add(edit out, steps * usual_step))
}

fn add_total(edit out: Text, total: Score) {
  score.add_with_percent(edit out, total)
  out.add(", through")
}

fn add_share(edit out: Text, share: Score) {
  score.add_fraction(edit out, share)
  out.add("),")
}

const more_ancestors = Phrases(bits_bound, (edit out, count) => out.add(" and {count} more"))

// This is more than any of the phrases above, for any score.
const max_number_size = 64

pub type Wording {
  openings: Phrases,         // By ram.
  endings: Phrases,          // By ram.
  unrelated_lines: Phrases,  // By ram.
  ancestors: Phrases,        // By number.
  out_of_rams: Text,
  line_room: Size,
}

pub fn Wording.new(flock: Flock, index: RamIndex) -> Wording {
  openings = index.rams.map(ram => "  Ram {flock.tag(ram)}: ")
  endings = index.rams.map(ram => {
    var ending = ""
    add_flag(edit ending, flock, Pedigree(flock, ram).gaps())
    ending
  })

  count = index.rams.size
  unrelated_lines = Phrases(count, (edit out, ram) => {
    out.add("{openings[ram]}0, no shared ancestor found{endings[ram]}")
  })

  ancestors = Phrases(index.ids.size, (edit out, number) => {
    out.push(' ')
    flock.add_tag(edit out, index.ids[number])
    out.add(" (")
  })

  reason_room = named_ancestors * ancestors.max_size + (named_ancestors + 2) * max_number_size
  Wording {
    line_room: unrelated_lines.max_size + reason_room + phrases.slack,
    openings: Phrases(count, (edit out, ram) => out.add(openings[ram])),
    endings: Phrases(count, (edit out, ram) => out.add(endings[ram])),
    unrelated_lines,
    ancestors,
    out_of_rams: " of {count.with_noun("ram")} suitable",
  }
}

// Ends a line, with a flag that names the nearest missing parent and counts the rest, if any.
fn add_flag(edit out: Text, flock: Flock, gaps: [Gap]) {
  if gaps.first() is some(nearest) {
    out.add("  [missing: ")
    nearest.describe(edit out, flock)
    if gaps.size > 1 { out.add(", and {gaps.size - 1} more") }
    out.push(']')
  }

  out.push('\n')
}

pub fn Page.add_ewe(
  edit self,
  wording: Wording,
  flock: Flock,
  ewe: Id,
  gaps: [Gap],
  suitable: Size,
  listed: Size,
) {
  edit line = @scratch
  line.clear()
  line.add("\nEwe ")
  flock.add_tag(edit line, ewe)
  line.add(": ")
  add_count(edit line, suitable)
  line.add(wording.out_of_rams)
  if listed < suitable {
    line.add(", best ")
    add_count(edit line, listed)
    line.add(" listed")
  }

  add_flag(edit line, flock, gaps)
  @make_room(@scratch.size)
  @size = put(@scratch, edit @buffer, @size)
}

fn add_count(edit out: Text, count: Size) {
  if count < 1000 { out.add_int(count) } else { out.add(count.with_commas()) }
}

// `scores` and `reasons` have an item for every ram, and `listed` has positions in them.
pub simd fn Page.add_rams(
  edit self,
  wording: Wording,
  listed: [u32],
  scores: [u32],
  reasons: [Reason],
) {
  for ram in listed {
    @make_room(wording.line_room)
    edit out = @buffer[..]
    if scores[ram] == 0 {
      @size = wording.unrelated_lines.put<128>(ram, edit out, @size)
      continue
    }

    var at = wording.openings.put<32>(ram, edit out, @size)
    at = put_score(scores[ram], usual_totals, add_total, edit @scratch, edit out, at)
    count = reasons[ram].count
    largest = reasons[ram].largest()
    for share in largest.first_items(count) {
      at = wording.ancestors.put<16>(share.ancestor(), edit out, at)
      at = put_score(share.score(), usual_shares, add_share, edit @scratch, edit out, at)
    }

    at -= 1  // The last share has no comma.
    if count > named_ancestors {
      at = more_ancestors.put<16>(count - named_ancestors, edit out, at)
    }

    @size = wording.endings.put<64>(ram, edit out, at)
  }
}

inline fn put_score(
  value: Score,
  usual: Phrases,
  add: fn(edit Text, Score),
  edit scratch: Text,
  edit out: [u8],
  at: Size,
) -> Size {
  if value % usual_step == 0 { return usual.put<32>(value / usual_step, edit out, at) }

  hint.cold_path()
  scratch.clear()
  add(edit scratch, value)
  put(scratch, edit out, at)
}

fn put(text: [u8], edit out: [u8], at: Size) -> Size {
  out[at..at + text.size].copy_from(text)
  at + text.size
}
