// Reads a flock book into a Flock.
import cores
import io
import parallel
import ./batches { Batch, Rows }
import ./flock { Flock }
import ./plain_flock { PlainFlock }
import ./records { Columns, Record }
import ./simple_csv { Scanner }

// Each core takes a piece of the file, and reads that a block at a time.
type Sizes { piece: Size, block: u16 }

const usual_sizes = Sizes { piece: 3 << 18, block: 1 << 15 }

// The size of "1,,,\n".
const min_row_size = 5

pub data Book { flock: Flock, columns: Columns }

// `wanted` has the tags of any animals to keep even if they aren't parents or up for mating.
pub fn load(path: Path, wanted: [Text]) -> Book {
  if load_in_pieces(path, wanted, usual_sizes) is some(book) { return book }

  text = io.read_text(path)
  Book { flock: parse(text, wanted), columns: records.columns(text) }
}

// This is slower, but it can read any book, and it fails with the first fault of a bad one.
pub fn parse(text: Str, wanted: [Text]) -> Flock { link(records.parse(text), wanted) }

// Fails with the first fault, if the records can't all be true.
pub fn link(all: [Record], wanted: [Text]) -> Flock {
  sorted = parallel.map(all.chunks(batches.max_rows).list(), chunk => {
    var rows = Rows.new()
    for record in chunk { rows.add(record) }
    rows.take_batch()
  })

  if Flock.new(sorted, wanted) is some(flock) { return flock }
  _ = PlainFlock.new(all)
  panic("both ways of linking refuse the same records")
}

// Returns none if the book has to be read whole. That's so for a pipe, a header that isn't on the
// first line, a line that's longer than a block, a block that ends inside quotes, or any failure,
// which is then met again and reported.
fn load_in_pieces(path: Path, wanted: [Text], sizes: Sizes) -> Book? {
  (columns, all) = read_pieces(path, sizes) catch _ { return none }
  Book { flock: try Flock.new(all, wanted), columns }
}

type NotInPieces {}

fn read_pieces(path: Path, sizes: Sizes) -> (Columns, List<Batch>) {
  if io.stat(path)?.kind is not some(:file) { fail NotInPieces {} }

  file = io.open(path)
  file.fail_if_changed(() => {
    header = read_header(file, sizes)
    count = (file.size() - header.line.size).ceil_div(sizes.piece)
    starts = List.filled_by(max(count, 1), number => header.line.size + number * sizes.piece)
    var all = List<Batch>()
    for piece in take cores.map(starts, start => read_piece(file, header, start, sizes)) {
      all.append(piece)
    }

    // Some file systems don't know a file's size.
    if file.read_exact(file.size(), 1) is not none { fail NotInPieces {} }
    (header.columns, all)
  })
}

type Header { line: Text, columns: Columns }

fn read_header(file: io.File, sizes: Sizes) -> Header {
  var buffer = List.filled(sizes.block, u8(0))
  size = file.read_at(0, edit buffer)
  end = buffer[..size].find('\n') else fail NotInPieces {}
  line = buffer[..end + 1].utf8() else fail NotInPieces {}

  // With a lone CR, this one line may have swallowed every row, and then no block would be checked.
  _ = records.parse(line)
  Header { line, columns: records.columns(line) }
}

// Reads the lines that start in one piece.
fn read_piece(file: io.File, header: Header, start: Int, sizes: Sizes) -> List<Batch> {
  var scanner = Scanner.new(header.columns), rows = Rows.new(), found = List<Batch>()
  var buffer = List.filled(simple_csv.buffer_size, u8(0))
  first_size = file.read_at(start - 1, edit buffer[..sizes.block])
  var at = start + buffer[..first_size].find_or_end('\n')
  while at < start + sizes.piece {
    size = read_lines(file, at, start + sizes.piece - at, edit buffer[..sizes.block])
    if size == 0 { break }
    if rows.tags.size + size / min_row_size >= batches.max_rows { found.push(rows.take_batch()) }
    if not scanner.add_block(edit buffer, u16(size), edit rows) {
      block = buffer[..size].utf8() else fail NotInPieces {}
      for record in records.parse(header.line + block) { rows.add(record) }
    }

    at += size
  }

  found.push(rows.take_batch())
  found
}

// Returns the size of the whole lines that fit in the buffer and start within `reach` bytes.
fn read_lines(file: io.File, at: Int, reach: Int, edit buffer: [u8]) -> Size {
  size = file.read_at(at, edit buffer)
  if reach <= size and buffer[reach - 1..size].find('\n') is some(past) { return reach + past }
  if size < buffer.size { return size }
  (buffer.find_last('\n') else fail NotInPieces {}) + 1
}
