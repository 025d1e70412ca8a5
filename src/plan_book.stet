// Reads a flock book for a plan, with its `capacity` and `chosen_ram` columns. The quick reader
// knows nothing of those, so that they cost the other commands nothing.
import io
import ./book
import ./cells { Cell }
import ./flock { Flock }
import ./records { Columns, Header, Reader, Record }
import ./tag_text

// The most ewes that a ram may get.
pub type Capacity = Int where 0 <= it <= max_capacity

pub const max_capacity = 1_000_000

// The ram that the breeder chose for a ewe, and the line of her row.
pub data ChosenRam { line_number: Int, tag: Text }

pub data PlanBook {
  flock: Flock,
  columns: Columns,
  capacities: Map<Text, Capacity>,  // By the ram's tag, if he has one of his own.
  chosen: Map<Text, ChosenRam>,  // By the ewe's tag.
  misnamed: List<Size>,  // The columns that seem to be meant for a plan, but are ignored.
}

pub fn load(path: Path) -> PlanBook { parse(io.read_text(path)) }

// A book may have several faults. The one that's reported is the first by the numbers below.
pub fn parse(text: Str) -> PlanBook {
  // 1. The header, apart from `capacity`.
  var reader = Reader(text)
  reader.header.reject_repeats("chosen_ram")

  // 2. Each row by itself, apart from `capacity`.
  rows = read_rows(edit reader)

  // 3. Which rams are chosen.
  reject_unproposed(rows.chosen, rows.rams)

  // 4. Rows that can't all be true.
  flock = book.link(rows.records, [])

  // 5. The `capacity` column's heading, and then its cells.
  reader.header.reject_repeats("capacity")
  capacities = read_capacities(rows.rams)

  misnamed = misnamed_columns(reader.header)
  PlanBook { flock, columns: reader.columns, capacities, chosen: rows.chosen, misnamed }
}

// What one pass over the book collects.
type PlanRows {
  records: List<Record> = [],
  rams: List<ProposedRam> = [],
  chosen: Map<Text, ChosenRam> = Map(),
}

// His capacity is kept as it was written, since a fault there is the last to be reported.
type ProposedRam { line_number: Int, tag: Text, capacity: Text }

fn read_rows(edit reader: Reader) -> PlanRows {
  capacity_column = reader.header.names.find("capacity")
  chosen_column = reader.header.names.find("chosen_ram")
  var rows = PlanRows {}
  while reader.next() is some(record) {
    line_number = record.line_number
    if record.is_proposed and record.sex is :ram {
      capacity = if capacity_column is some(at) { reader.cell("capacity", at).text } else { "" }
      rows.rams.push(ProposedRam { line_number, tag: record.tag, capacity })
    } else if record.is_proposed and chosen_column is some(at) {
      if tag_text.read_tag(reader.cell("chosen_ram", at)) is some(tag) {
        rows.chosen[record.tag] = ChosenRam { line_number, tag }
      }
    }

    rows.records.push(record)
  }

  rows
}

fn reject_unproposed(chosen: Map<Text, ChosenRam>, rams: [ProposedRam]) {
  proposed = Set.of(rams.map(ram => ram.tag))
  for _, ram in chosen {
    if proposed.has(ram.tag) { continue }
    cell = Cell { line_number: ram.line_number, column: "chosen_ram", text: ram.tag }
    fail cell.problem("a ram that's up for mating")
  }
}

fn read_capacities(rams: [ProposedRam]) -> Map<Text, Capacity> {
  var capacities = Map<Text, Capacity>()
  for ram in rams {
    cell = Cell { line_number: ram.line_number, column: "capacity", text: ram.capacity }
    if read_capacity(cell) is some(own) { capacities[ram.tag] = own }
  }

  capacities
}

// Returns none for a blank.
fn read_capacity(cell: Cell) -> Capacity? {
  digits = cells.normalize(cell.text)
  if digits.is_empty() { return none }
  if digits.parse_digits(10) is some(number) and number <= max_capacity { return number }
  fail cell.problem("digits for 0 to {max_capacity.with_commas()}, or blank")
}

fn misnamed_columns(header: Header) -> List<Size> {
  var found = List<Size>()
  for at, name in header.names {
    if name is "capacity" | "chosen_ram" { continue }
    if name.contains("capacity") or name.contains("chosen") { found.push(at) }
  }

  found
}
