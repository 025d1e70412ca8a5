// Checks all that the rows say about the tags in one shard, and drops the animals that no pedigree
// can have. Most lambs never breed, so that's most of them.
import ./batches { Batch }
import ./records { Sex }
import ./tags { SlotBits, Tag, no_tag }

// What's known about an animal, as a set of the bits below.
pub type Marks = u8

pub const ram: Marks = 1
pub const ewe: Marks = 2
pub const has_row: Marks = 4
pub const proposed: Marks = 8
const needed: Marks = 16

pub fn mark_of(sex: Sex) -> Marks {
  if sex is :ram { ram } else { ewe }
}

// A hash table of positions in a list of tags. The list starts with no_tag, which empty slots
// point at.
pub type Slots { positions: List<u32>, bits: SlotBits }

fn Slots.new(min_size: Size) -> Slots {
  bits = u64(min_size | 1).bit_width()
  Slots { positions: List.filled(1 << bits, u32(0)), bits }
}

pub fn Slots.of(known: [Tag], min_size: Size) -> Slots {
  var slots = Slots.new(min_size)
  for at in 1..known.size { slots.positions[slots.slot_for(known, known[at])] = u32(at) }
  slots
}

// Returns 0 if the tag isn't known.
pub inline fn Slots.find(self, known: [Tag], tag: Tag) -> u32 { @positions[@slot_for(known, tag)] }

pub inline fn Slots.prefetch_slot(self, tag: Tag) { @positions.prefetch(tags.slot_of(tag, @bits)) }

pub inline fn Slots.prefetch_tag(self, known: [Tag], tag: Tag) {
  known.prefetch(@positions[tags.slot_of(tag, @bits)])
}

// Returns the tag's slot, or else the empty one where it belongs.
inline fn Slots.slot_for(self, known: [Tag], tag: Tag) -> Int {
  var slot = tags.slot_of(tag, @bits)
  while @positions[slot] != 0 and known[@positions[slot]] != tag {
    slot = (slot + 1) & (@positions.size - 1)
  }

  slot
}

// The animals that are kept. Each list starts with an item that stands for nobody.
pub data Shard { tags: List<Tag>, marks: List<Marks>, parents: List<[Tag; 2]> }
  where tags.size > 0, marks.size == tags.size, parents.size == tags.size

// Keeps the parents, the animals that are up for mating and the `wanted` ones. Returns none if a
// tag has two rows, or is both a ram and a ewe.
pub fn Shard.new(batches: [Batch], number: u8, wanted: [Tag]) -> Shard? {
  var roll = Roll.new(batches.sum(batch => batch.animals.in_shard(number).size))
  for batch in batches {
    if not roll.add_rows(batch, number) { return none }
  }

  for batch in batches {
    roll.add_parents(batch.sires.in_shard(number), ram)
    roll.add_parents(batch.dams.in_shard(number), ewe)
  }

  for tag in wanted { roll.marks[roll.slots.find(roll.tags, tag)] |= needed }
  roll.marks[0] = 0
  if roll.marks.count(marks => marks & (ram | ewe) == ram | ewe) > 0 { return none }
  roll.needed_animals(batches, number)
}

// Every animal in a shard. Those with rows come first, in the order of the batches.
type Roll { tags: List<Tag>, marks: List<Marks>, slots: Slots }

// With this many slots for each tag, few lookups go on to a second slot.
const slots_per_tag = 6

fn Roll.new(row_count: Size) -> Roll {
  var roll = Roll { tags: [no_tag], marks: [0], slots: Slots.new(slots_per_tag * row_count) }
  roll.tags.reserve(row_count)
  roll.marks.reserve(row_count)
  roll
}

// Returns false if one of the tags already has a row.
fn Roll.add_rows(edit self, batch: Batch, number: u8) -> Bool {
  first = @tags.size
  @tags.extend(batch.animals.in_shard(number))
  for details in batch.details_in_shard(number) {
    @marks.push(
      has_row | mark_of(details.sex()) | (u8(details.is_proposed()) * (proposed | needed))
    )
  }

  for at in first..@tags.size {
    slot = @slots.slot_for(@tags, @tags[at])
    if @slots.positions[slot] != 0 { return false }
    @slots.positions[slot] = u32(at)
  }

  true
}

fn Roll.add_parents(edit self, parents: [Tag], sex: Marks) {
  for tag in parents {
    at = @slots.find(@tags, tag)
    @marks[at] |= sex | needed
    if at == 0 and tag != no_tag { @add_without_row(tag, sex | needed) }
  }
}

// A parent needs an animal even if it has no row, or its lambs wouldn't be related.
fn Roll.add_without_row(edit self, tag: Tag, marks: Marks) {
  @slots.positions[@slots.slot_for(@tags, tag)] = u32(@tags.size)
  @tags.push(tag)
  @marks.push(marks)
  if 2 * @tags.size > @slots.positions.size { @slots = Slots.of(@tags, slots_per_tag * @tags.size) }
}

fn Roll.needed_animals(self, batches: [Batch], number: u8) -> Shard {
  var kept = List.filled(@tags.size + 1, u32(0)), count = 1
  for at, marks in @marks {
    kept[count] = u32(at)
    count += Int(marks & needed != 0)
  }

  kept.truncate(count)
  var parents = List.filled(count, [no_tag; 2]), next = 1, first_row = 1
  for batch in batches {
    details = batch.details_in_shard(number)
    while next < count and kept[next] < first_row + details.size {
      parents[next] = batch.parents(details[kept[next] - first_row])
      next += 1
    }

    first_row += details.size
  }

  Shard { tags: kept.map(at => @tags[at]), marks: kept.map(at => @marks[at]), parents }
}
