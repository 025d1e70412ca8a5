// Reads a block of rows quickly, if they're as simple as most books' are: printable ASCII with no
// quotes, no empty rows and no mistakes. records.stet has the rules, and reads all other blocks.
import masks
import cpu/simd512
import ./batches { Rows }
import ./records { Columns, Sex }
import ./tag_text
import ./tags { LongTags, Tag, max_short_size, no_tag }

// A vector can be loaded from any offset that a u16 holds, with no test. It may go past the block.
pub const buffer_size = (1 << 16) + 64

pub type Scanner {
  columns: Columns,
  starts: List<u16> = [],  // The offset of each cell in a block, and then the block's size.
  words: List<Word> = [],  // Each cell, trimmed.
}

// A cell as `tags.short` packs it, or else `too_long`.
type Word = u64

const too_long: Word = u64.max_value()

pub fn Scanner.new(columns: Columns) -> Scanner { Scanner { columns } }

// Adds the whole lines in `text[..size]`, or else returns false and adds no row. Either way, it may
// put their ASCII letters in capitals.
pub fn Scanner.add_block(edit self, edit text: [u8], size: u16, edit rows: Rows) -> Bool {
  require text.size == buffer_size

  if not text[..size].ends_with("\n") { return false }
  is_tidy = capitalize(edit text[..size])
  if not is_tidy and not is_simple(text[..size]) { return false }

  @starts.grow_to(Int(size) + 2 * starts_per_step, 0)
  (cell_count, line_count) = find_cells(text, size, edit @starts)
  if cell_count != line_count * @columns.count { return false }
  for cell in @columns.count..=cell_count by @columns.count {
    if text[@starts[cell] - 1] != '\n' { return false }
  }

  @words.grow_to(cell_count, 0)
  if is_tidy {
    pack_cells(text, @starts[..cell_count + 1], edit @words[..cell_count])
  } else {
    pack_trimmed_cells(text, @starts[..cell_count + 1], edit @words[..cell_count])
  }

  first_row = rows.tags.size
  rows.resize(first_row + line_count)
  is_read = @read_rows(text, edit rows, first_row)
  if not is_read { rows.resize(first_row) }
  is_read
}

// Returns true if a quick test shows that the text is simple, and has nothing to trim.
simd fn capitalize(edit text: [u8]) -> Bool {
  simd512.enable()

  // Apart from LF, every byte has to be from '#' to '~', which leaves out spaces, quotes and CRs. A
  // lower byte wraps around to a large distance from '#', so one maximum tests both ends of the
  // range.
  var furthest = u8(0)
  for edit byte in text {
    furthest = max(furthest, if byte == '\n' { 0 } else { byte -% '#' })
    byte = byte.upper_ascii()
  }

  furthest <= '~' - '#'
}

// The last byte has to be an LF.
simd fn is_simple(text: [u8]) -> Bool {
  var others = u8(0)
  for at in 1..text.size {
    byte = text[at - 1]
    is_ending = (byte == '\n') | ((byte == '\r') & (text[at] == '\n'))
    others |= u8(((byte < ' ') & (not is_ending)) | (byte > '~') | (byte == '"'))
  }

  others == 0
}

const starts_per_step = 12

// Stores the offset after each comma and LF, from `starts[1]` on. Returns the numbers of cells and
// of lines.
simd fn find_cells(text: [u8], size: u16, edit starts: [u16]) -> (Size, Size) {
  require text.size == buffer_size

  var cell_count: Size = 0, line_count: Size = 0
  for at in 0..Int(size) by 64 {
    inside = u64.max_value() >> max(at + 64 - size, 0)
    line_ends = masks.bitmask_x64(k => text[at + k] == '\n') & inside
    var ends = line_ends | (masks.bitmask_x64(k => text[at + k] == ',') & inside)
    var next = cell_count + 1
    cell_count += ends.count_ones()
    line_count += line_ends.count_ones()

    // Storing a fixed number at a time saves a branch. The spare ones are never read.
    while ends != 0 {
      edit step = starts[next..next + starts_per_step]
      for k in 0..starts_per_step {
        step[k] = u16.wrap(at + 1 + masks.first_set_bit(ends))
        ends = masks.clear_first_set_bit(ends)
      }

      next += starts_per_step
    }
  }

  (cell_count, line_count)
}

// The loads have a loop of their own, so that the rest is vectorized.
simd fn pack_cells(text: [u8], starts: [u16], edit words: [Word]) {
  require text.size == buffer_size, starts.size == words.size + 1

  simd512.enable()
  for cell in 0..words.size { words[cell] = text.load_le64(starts[cell]) }
  for cell in 0..words.size {
    words[cell] = first_bytes(words[cell].swap_bytes(), u64(starts[cell + 1] -% starts[cell] -% 1))
  }
}

// In a simple block, the only bytes up to a space are spaces and line endings.
simd fn pack_trimmed_cells(text: [u8], starts: [u16], edit words: [Word]) {
  require text.size == buffer_size, starts.size == words.size + 1

  for cell in 0..words.size {
    var start = Int(starts[cell]), end = Int(starts[cell + 1]) - 1
    while start < end and text[end - 1] <= ' ' { end -= 1 }
    while start < end and text[start] <= ' ' { start += 1 }
    words[cell] = first_bytes(text.load_be64(start), u64(end - start))
  }
}

inline fn first_bytes(eight: u64, size: u64) -> Word {
  if size > max_short_size { too_long } else if size > 0 { eight >> (64 - 8 * size) } else { 0 }
}

const unknown_words = packed<9>(tag_text.unknown_marks)
const ram_words = packed<3>(records.ram_words)
const ewe_words = packed<3>(records.ewe_words)
const neither_words = packed<2>(records.neither_words)
const yes_words = packed<2>(records.yes_words)
const no_words = packed<3>(records.no_words)

fn packed<n>(texts: [Text]) -> [Word; n] {
  require texts.size == n

  var words = [Word(0); n]
  for at, text in texts { words[at] = tags.short(text) }
  words
}

// Returns false if a row has a mistake.
simd fn Scanner.read_rows(self, text: [u8], edit rows: Rows, first_row: Size) -> Bool {
  simd512.enable()

  // The tags are read last, and until then their list holds the other columns' words.
  edit words = rows.tags[first_row..]
  edit sexes = rows.sexes[first_row..]
  @copy_column(@columns.sex, edit words)
  if not read_sexes(words, edit sexes) { return false }

  edit are_proposed = rows.are_proposed[first_row..]
  if @columns.mate is some(column) {
    @copy_column(column, edit words)
    if not read_are_proposed(words, sexes, edit are_proposed) { return false }
  } else {
    for row, sex in sexes { are_proposed[row] = sex is not :neither }
  }

  sires = @read_tags(text, @columns.sire, edit rows.sires[first_row..], edit rows.long_tags)
  dams = @read_tags(text, @columns.dam, edit rows.dams[first_row..], edit rows.long_tags)
  animals = @read_tags(text, @columns.tag, edit words, edit rows.long_tags)
  animals is :all_tags and sires is not :ditto and dams is not :ditto
}

inline fn Scanner.copy_column(self, column: Size, edit out: [Word]) {
  var cell = column
  for edit word in out {
    word = @words[cell]
    cell += @columns.count
  }
}

// Returns false if a word isn't a sex.
inline fn read_sexes(words: [Word], edit out: [Sex]) -> Bool {
  require out.size == words.size

  var highest = u64(0)
  for row, word in words {
    var choice = choose(word, ram_words, 0, 3)
    choice = choose(word, ewe_words, 1, choice)
    choice = choose(word, neither_words, 2, choice)
    out[row] = if choice == 0 { :ram } else if choice == 1 { :ewe } else { :neither }
    highest = max(highest, choice)
  }

  highest < 3
}

// Returns false if a word isn't a yes or a no, or is a yes for an animal that can't mate.
inline fn read_are_proposed(words: [Word], sexes: [Sex], edit out: [Bool]) -> Bool {
  require sexes.size == words.size, out.size == words.size

  var highest = u64(0)
  for row, word in words {
    var choice = choose(word, yes_words, if sexes[row] is :neither { 2 } else { 1 }, 2)
    choice = choose(word, no_words, 0, choice)
    out[row] = choice == 1
    highest = max(highest, choice)
  }

  highest < 2
}

// Bools would be narrowed after each comparison, which is slower.
inline fn choose<n>(word: Word, list: [Word; n], if_listed: u64, otherwise: u64) -> u64 {
  var choice = otherwise
  for at in 0..n {
    choice = if word == list[at] { if_listed } else { choice }
  }

  choice
}

type TagCells = all_tags | some_unknown | ditto

// Stops at a cell of ditto marks.
simd fn Scanner.read_tags(
  self,
  text: [u8],
  column: Size,
  edit out: [Tag],
  edit long_tags: LongTags,
) -> TagCells {
  simd512.enable()
  @copy_column(column, edit out)
  var unknowns = u64(0), unusual = u64(0)
  for edit tag in out {
    var is_unknown = is_all_zeros(tag)
    for mark in unknown_words { is_unknown |= tag == mark }
    unknowns |= u64(is_unknown)
    unusual |= u64(needs_its_text(tag))
    tag = if is_unknown { no_tag } else { tag }
  }

  if unusual != 0 {
    for row, edit tag in out {
      if not needs_its_text(tag) { continue }
      cell = row * @columns.count + column
      trimmed = text[@starts[cell]..@starts[cell + 1] - 1].trim().utf8() else panic("it's ASCII")
      if tag_text.is_ditto(trimmed) { return :ditto }
      if tag_text.is_all_zeros(trimmed) {
        tag = no_tag
        unknowns = 1
      } else {
        tag = long_tags.add(trimmed)
      }
    }
  }

  if unknowns == 0 { :all_tags } else { :some_unknown }
}

// The only ditto mark in a simple block is the apostrophe, so a cell of them ends in one.
inline fn needs_its_text(word: Word) -> Bool { (word == too_long) | (word & 0xff == '\'') }

// The digit 0 is 0x30, which is the only character that's three times its own 0x10 bit.
inline fn is_all_zeros(word: Word) -> Bool { word == 3 * (word & 0x1010_1010_1010_1010) }
