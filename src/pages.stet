// Writes the lines of `suggest`'s report. There can be millions, so most are put together from
// phrases that are made once.
import ./descent { bits_bound, max_generations }
import ./flock { Flock, Id }
import ./pedigree { Gap, Pedigree }
import ./ram_index { RamIndex }
import ./reasons { Reason, named_ancestors }
import ./score { Score }
import ./wording

// ## Phrases

// A text that's copied by one move. Its last byte is its size, or `too_long`.
type Phrase<n> { bytes: [u8; n] }

const too_long: u8 = 128

// `write` appends the text that has the given number.
fn phrases<n>(count: Size, write: fn(edit Text, Int)) -> List<Phrase<n>> {
  var text = ""
  List.filled_by(count, number => {
    text.clear()
    write(edit text, number)
    var bytes = [too_long; n]
    if text.size < n {
      bytes[..text.size].copy_from(text.bytes)
      bytes[n - 1] = u8(text.size)
    }

    Phrase { bytes }
  })
}

// Where the next phrase goes in a line. `sizes` has the bits of each size so far.
type Cursor { at: Int = 0, sizes: u8 = 0 }

inline fn Cursor.put<n>(edit self, edit line: [u8], phrase: Phrase<n>) {
  line[@at..@at + n].copy_from(phrase.bytes)
  @at += phrase.bytes[n - 1]
  @sizes |= phrase.bytes[n - 1]
}

inline fn Cursor.put_byte(edit self, edit line: [u8], byte: u8) {
  line[@at] = byte
  @at += 1
}

// This holds a line whatever its phrases' last bytes are, so their moves need no tests.
const line_room = (4 + 2 * named_ancestors) * 256

// Unless a shared ancestor is inbred, a score is a multiple of this, which is 1/8192.
const usual_step = score.whole >> (2 * max_generations + 1)
const usual_count = score.whole / usual_step + 1

const usual_totals =
  phrases<32>(usual_count, (edit out, n) => wording.add_total(edit out, n * usual_step))

const usual_shares =
  phrases<16>(usual_count, (edit out, n) => wording.add_share(edit out, n * usual_step))

const unnamed = phrases<16>(bits_bound, wording.add_unnamed)

fn add_opening(edit out: Text, flock: Flock, ram: Id) {
  out.add("  Ram ")
  flock.add_tag(edit out, ram)
  out.add(": ")
}

// The phrases that depend on the flock.
pub type Phrasebook {
  openings: List<Phrase<32>>,   // By ram.
  endings: List<Phrase<80>>,    // By ram.
  gaps: List<List<Gap>>,        // By ram.
  ancestors: List<Phrase<32>>,  // By number.
  out_of_rams: Text,
}

pub fn Phrasebook.new(flock: Flock, index: RamIndex) -> Phrasebook {
  // Each ram's flag is made from his own missing parents.
  claim result.gaps.size == index.rams.size
  claim every at, ram in index.rams { Pedigree(flock, ram).has_gaps(result.gaps[at]) }

  count = index.rams.size
  gaps = index.rams.map(ram => Pedigree(flock, ram).gaps())
  Phrasebook {
    openings: phrases<32>(count, (edit out, ram) => add_opening(edit out, flock, index.rams[ram])),
    endings: phrases<80>(count, (edit out, ram) => wording.add_ending(edit out, flock, gaps[ram])),
    gaps,
    ancestors: phrases<32>(index.ids.size, (edit out, number) => {
      wording.add_ancestor(edit out, flock, index.ids[number])
    }),
    out_of_rams: " of {count.with_noun("ram")} suitable",
  }
}

// Returns the line's size, or none if a part of it has no phrase.
inline fn Phrasebook.put_ram(self, edit line: [u8], ram: u32, total: u32, reason: Reason) -> Size? {
  var cursor = Cursor {}, all_scores = total
  cursor.put(edit line, @openings[ram])
  cursor.put(edit line, usual_totals[total / usual_step])
  if total != 0 {
    largest = reason.largest()
    for rank in 0..named_ancestors {
      if rank < reason.count {
        if rank > 0 { cursor.put_byte(edit line, wording.separator) }
        cursor.put(edit line, @ancestors[largest[rank].ancestor()])
        cursor.put(edit line, usual_shares[largest[rank].score() / usual_step])
        all_scores |= largest[rank].score()
      }
    }

    if reason.count > named_ancestors { cursor.put(edit line, unnamed[reason.count]) }
  }

  cursor.put(edit line, @endings[ram])
  if cursor.sizes < too_long and all_scores % usual_step == 0 { cursor.at } else { none }
}

// ## Pages

// Part of a report.
pub type Page {
  flock: read Flock,
  index: read RamIndex,
  phrasebook: read Phrasebook,
  bytes: List<u8> = [],
  text: Text = "",                                      // Scratch space for a line.
  lines: List<u8> = List.filled(2 * line_room, u8(0)),  // Scratch space for a few.
}

const usual_line_size = 128

pub fn Page.new(flock: Flock, index: RamIndex, phrasebook: Phrasebook, line_count: Size) -> Page {
  var page = Page { flock, index, phrasebook }
  page.bytes.reserve(line_count * usual_line_size)
  page
}

pub fn Page.into_bytes(take self) -> List<u8> { @bytes }

pub fn Page.add_ewe(edit self, ewe: Id, gaps: [Gap], suitable: Size, listed: Size) {
  edit out = @text
  out.clear()
  out.add("\nEwe ")
  @flock.add_tag(edit out, ewe)
  out.add(": ")
  add_count(edit out, suitable)
  out.add(@phrasebook.out_of_rams)
  if listed < suitable {
    out.add(", best ")
    add_count(edit out, listed)
    out.add(" listed")
  }

  wording.add_ending(edit out, @flock, gaps)
  @bytes.extend(@text)
}

fn add_count(edit out: Text, count: Size) {
  if count < 1000 { out.add_int(count) } else { out.add(count.with_commas()) }
}

// `scores` and `reasons` have an item for every ram, and `listed` has positions in them.
pub fn Page.add_rams(edit self, listed: [u32], scores: [u32], reasons: [Reason]) {
  var done = 0
  while done < listed.size {
    (count, size) = @phrasebook.put_rams(edit @lines, listed[done..], scores, reasons)
    @bytes.extend(@lines[..size])
    done += count
    if count == 0 {
      ram = listed[done]
      @add_ram(ram, scores[ram], reasons[ram])
      done += 1
    }
  }
}

// Stops when `out` is full or a line lacks a phrase, and returns the numbers of lines and of bytes.
simd fn Phrasebook.put_rams(
  self,
  edit out: [u8],
  listed: [u32],
  scores: [u32],
  reasons: [Reason],
) -> (Size, Size) {
  require scores.size == reasons.size, scores.size == @openings.size, scores.size == @endings.size

  var size: Size = 0
  for count, ram in listed {
    if size + line_room > out.size { return (count, size) }
    line_size = @put_ram(edit out[size..size + line_room], ram, scores[ram], reasons[ram])
      else return (count, size)
    size += line_size
  }

  (listed.size, size)
}

fn Page.add_ram(edit self, ram: u32, total: Score, reason: Reason) {
  edit out = @text
  out.clear()
  add_opening(edit out, @flock, @index.rams[ram])
  wording.add_reason(edit out, @flock, @index, total, reason)
  wording.add_ending(edit out, @flock, @phrasebook.gaps[ram])
  @bytes.extend(@text)
}
