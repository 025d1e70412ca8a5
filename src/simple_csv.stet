// Reads a block of rows quickly, if they're as simple as most books' are: printable ASCII with no
// quotes, no empty rows and no mistakes. records.stet has the rules, and reads all other blocks.
import arrays
import hint
import masks
import ./batches { Rows }
import ./records { Columns, Sex }
import ./tags { LongTags, Tag, max_short_size, no_tag }

// Whole vectors are loaded, so a block needs this many bytes after it, which may hold anything.
pub const padding = 128

// `starts` has the offset of each cell in a block, and then the block's size.
pub type Scanner { columns: Columns, starts: List<u16> }

pub fn Scanner.new(columns: Columns) -> Scanner { Scanner { columns, starts: [] } }

// Adds the whole lines in `text[..size]`, or else returns false and adds no row. Either way, it
// puts their ASCII letters in capitals.
pub fn Scanner.add_block(edit self, edit text: [u8], size: u16, edit rows: Rows) -> Bool {
  require Int(size) + padding <= text.size

  if not text[..size].ends_with("\n") { return false }
  survey = capitalize(edit text[..size])
  if survey.has_odd_byte or (survey.has_space and has_bare_cr(text[..size])) { return false }

  @starts.grow_to(Int(size) + padding, 0)
  if find_cells(text, size, edit @starts) != survey.line_count * @columns.count { return false }

  first_row = rows.tags.size
  rows.resize(first_row + survey.line_count)
  cells = Cells { text, starts: @starts, columns: @columns, has_space: survey.has_space }
  is_read = cells.read_into(edit rows, first_row)
  if not is_read { rows.resize(first_row) }
  is_read
}

// A CR counts as a space, since trimming a cell drops it.
type Survey { line_count: Size, has_space: Bool, has_odd_byte: Bool }

simd fn capitalize(edit text: [u8]) -> Survey {
  var spaces = u8(0), odd_bytes = u8(0)
  for edit byte in text {
    is_control = (byte < ' ') & (byte != '\n') & (byte != '\r')
    odd_bytes |= u8(is_control | (byte > '~') | (byte == '"'))
    spaces |= u8((byte == ' ') | (byte == '\r'))
    byte = byte.upper_ascii()
  }

  line_count = text.count(byte => byte == '\n')
  Survey { line_count, has_space: spaces != 0, has_odd_byte: odd_bytes != 0 }
}

simd fn has_bare_cr(text: [u8]) -> Bool {
  var found = u8(0)
  for at in 1..text.size { found |= u8((text[at - 1] == '\r') & (text[at] != '\n')) }
  found != 0
}

// Stores the offset after each comma and LF, from `starts[1]` on, and returns how many there are.
simd fn find_cells(text: [u8], size: u16, edit starts: [u16]) -> Size {
  var count: Size = 0
  for at in 0..Int(size) by 64 {
    bytes = text[at..at + 64]
    var ends = masks.bitmask_x64(k => (bytes[k] == ',') | (bytes[k] == '\n'))
    if size - at < 64 { ends &= (u64(1) << (size - at)) - 1 }

    // Storing a fixed number at a time saves a branch. The spare ones are never read.
    var next = count + 1
    count += ends.count_ones()
    while ends != 0 {
      for edit start in starts[next..next + 12] {
        start = u16.wrap(at + 1 + masks.first_set_bit(ends))
        ends = masks.clear_first_set_bit(ends)
      }

      next += 12
    }
  }

  count
}

type Cells { text: [u8], starts: [u16], columns: Columns, has_space: Bool }

// Returns false if a row has a mistake.
simd fn Cells.read_into(self, edit rows: Rows, first_row: Size) -> Bool {
  var is_valid = true
  for row in 1..=rows.tags.size - first_row {
    is_valid &= @text[@starts[row * @columns.count] - 1] == '\n'
  }

  @read_column(@columns.tag, edit rows.tags[first_row..], (start, end) => {
    @tag_at(start, end, edit rows.long_tags)
  })

  @read_column(@columns.sire, edit rows.sires[first_row..], (start, end) => {
    @tag_at(start, end, edit rows.long_tags)
  })

  @read_column(@columns.dam, edit rows.dams[first_row..], (start, end) => {
    @tag_at(start, end, edit rows.long_tags)
  })

  @read_column(@columns.sex, edit rows.sexes[first_row..], (start, end) => {
    meaning = @meaning_at(start, end)
    is_valid &= meaning is :ram | :ewe
    if meaning is :ram { Sex.ram } else { Sex.ewe }
  })

  if @columns.mate is some(column) {
    @read_column(column, edit rows.are_proposed[first_row..], (start, end) => {
      meaning = @meaning_at(start, end)
      is_valid &= meaning is :yes | :no
      meaning is :yes
    })
  } else {
    rows.are_proposed[first_row..].fill(true)
  }

  is_valid and not rows.tags[first_row..].has(no_tag)
}

// Passes `read_cell` the bounds of each cell, without its surrounding spaces.
inline fn Cells.read_column<T: Plain>(
  self,
  column: Size,
  edit values: [T],
  read_cell: fn(Int, Int) -> T,
) {
  var at = column
  for edit value in values {
    bounds = @starts[at..at + 2]
    var start = Int(bounds[0]), end = Int(bounds[1]) - 1
    if @has_space {
      while start < end and @text[end - 1] <= ' ' { end -= 1 }
      while start < end and @text[start] <= ' ' { start += 1 }
    }

    value = read_cell(start, end)
    at += @columns.count
  }
}

inline fn Cells.tag_at(self, start: Int, end: Int, edit long_tags: LongTags) -> Tag {
  if end - start > max_short_size { return long_tag(@text[start..end], edit long_tags) }
  tag = @short_at(start, end)
  if unknown_words[word_slot(tag)] == tag { no_tag } else { tag }
}

fn long_tag(cell: [u8], edit long_tags: LongTags) -> Tag {
  hint.no_inline()
  long_tags.add(cell.utf8() else panic("the block is ASCII"))
}

// This is `tags.short`, by one load. An empty cell needs a shift of 64, so that's done in halves.
inline fn Cells.short_at(self, start: Int, end: Int) -> Tag {
  half_shift = 4 * (max_short_size - (end - start))
  (@text.load_be64(start) >> half_shift) >> half_shift
}

inline fn Cells.meaning_at(self, start: Int, end: Int) -> Meaning {
  if end - start > max_short_size { return :other }
  word = @short_at(start, end)
  (known, meaning) = meanings[word_slot(word)]
  if known == word { meaning } else { :other }
}

type Meaning = ram | ewe | yes | no | other

const word_bits = 8

fn word_slot(word: Tag) -> Int { Int((word *% 0x9e37_79b9_7f4a_7c15) >> (64 - word_bits)) }

const meanings = word_table([
  (records.ram_words, :ram),
  (records.ewe_words, :ewe),
  (records.yes_words, :yes),
  (records.no_words, :no),
])

const unknown_words = arrays.map(word_table([(records.unknown_marks, :other)]), entry => entry.0)

fn word_table(groups: [(List<Text>, Meaning)]) -> [(Tag, Meaning); 1 << word_bits] {
  var entries = [(no_tag, Meaning.other); 1 << word_bits]
  for (words, meaning) in groups {
    for word in words {
      edit entry = entries[word_slot(tags.short(word))]
      if entry.0 != no_tag { panic("each word needs a slot of its own") }
      entry = (tags.short(word), meaning)
    }
  }

  entries
}
