// Checks all that the rows say about the tags in one shard, and drops the animals that no pedigree
// can have. Most lambs never breed, so that's most of them.
part proofs/probing, proofs/keeping

import ./batches { Batch, Row, is_parent, rows_in }
import ./records { Sex }
import ./tags { SlotBits, Tag, no_tag }

// What's known about an animal, as a set of the bits below.
pub type Marks = u8

pub const ram: Marks = 1
pub const ewe: Marks = 2
pub const has_row: Marks = 4
pub const proposed: Marks = 8
const needed: Marks = 16
const neither: Marks = 32

pub table mark_of(sex: Sex) -> Marks {
  :ram     => ram
  :ewe     => ewe
  :neither => neither
}

fn has_two_sexes(marks: Marks) -> Bool {
  u8(marks & ram != 0) + u8(marks & ewe != 0) + u8(marks & neither != 0) > 1
}

// A hash table of positions in a list of tags. The list starts with no_tag, which empty slots
// point at.
pub type Slots { positions: List<u32>, bits: SlotBits }
  claim @positions.size == 1 << @bits

fn Slots.new(min_size: Size) -> Slots {
  claim every position in result.positions { position == 0 }

  bits = u64(min_size | 1).bit_width()
  Slots { positions: List.filled(1 << bits, u32(0)), bits }
}

pub fn Slots.of(known: [Tag], min_size: Size) -> Slots {
  proved require known.size > 0 and has_no_repeats(known)
  claim result.finds(known, known.size)

  var slots = Slots.new(min_size)
  for at in 1..known.size { _ = slots.add(known, at) }

  slots
}

// Adds the tag at this position, or returns false if an earlier one is the same.
inline fn Slots.add(edit self, known: [Tag], at: Int) -> Bool {
  proved require 0 < at < known.size and @finds(known, at)
  claim if result { @finds(known, at + 1) } else { not has_no_repeats(known) }

  slot = @slot_for(known, known[at])
  if @positions[slot] != 0 { return false }
  @positions[slot] = u32(at)
  true
}

// Returns 0 if the tag isn't known.
pub inline fn Slots.find(self, known: [Tag], tag: Tag) -> u32 {
  proved require @finds(known, known.size)
  claim result == 0 or known.get(result) == tag
  claim every at in 1..known.size {
    if known[at] == tag { result == at }
  }

  slot = @slot_for(known, tag)
  @positions[slot]
}

pub inline fn Slots.prefetch_slot(self, tag: Tag) { @positions.prefetch(tags.slot_of(tag, @bits)) }

pub inline fn Slots.prefetch_tag(self, known: [Tag], tag: Tag) {
  known.prefetch(@positions[tags.slot_of(tag, @bits)])
}

// Returns the tag's slot, or else the empty one where it belongs.
inline fn Slots.slot_for(self, known: [Tag], tag: Tag) -> Int {
  claim @search_ends_at(known, tag, result)

  var slot = tags.slot_of(tag, @bits)
  while @positions[slot] != 0 and known[@positions[slot]] != tag {
    invariant @search_reaches(known, tag, slot)

    proof mask_wraps_around(slot, @bits)
    slot = (slot + 1) & (@positions.size - 1)
  }

  slot
}

// The animals that are kept. Each list starts with an item that stands for nobody.
pub data Shard { tags: List<Tag>, marks: List<Marks>, parents: List<[Tag; 2]> }
  where tags.size > 0, marks.size == tags.size, parents.size == tags.size

pub spec fn Shard.keeps(self, tag: Tag) -> Bool {
  any at in 1..@tags.size { @tags[at] == tag }
}

pub spec fn Shard.is_true_to(self, batches: [Batch], number: Int) -> Bool {
  rows = rows_in(batches, number)

  // No parent is dropped, and nor is any animal that's up for mating.
  is_complete = (every tag: Tag {
    if is_parent(batches, tag) and tags.shard_of(tag) == number { @keeps(tag) }
  })
    and every row in rows {
      if row.is_proposed { @keeps(row.tag) }
    }

  is_complete and has_no_repeats(@tags) and every at in 1..@tags.size {
    tags.shard_of(@tags[at]) == number and is_as_recorded(rows, @tags[at], @marks[at], @parents[at])
  }
}

// An animal is as its row says. With no row, it has no parents and isn't up for mating.
pub spec fn is_as_recorded(rows: [Row], tag: Tag, marks: Marks, parents: [Tag; 2]) -> Bool {
  if has_two_sexes(marks) { return false }
  if rows.any(row => row.tag == tag) {
    every row in rows {
      if row.tag == tag { parents == row.parents and are_marks_of(marks, row) }
    }
  } else {
    parents == [no_tag, no_tag] and marks & (has_row | proposed) == 0
  }
}

pub spec fn are_marks_of(marks: Marks, row: Row) -> Bool {
  marks & has_row != 0
    and marks & mark_of(row.sex) != 0
    and (marks & proposed != 0) == row.is_proposed
}

// The first item stands for nobody, and doesn't count.
pub spec fn has_no_repeats(known: [Tag]) -> Bool {
  every later in 1..known.size {
    every earlier in 1..later { known[earlier] != known[later] }
  }
}

// Keeps the parents, the animals that are up for mating and the `wanted` ones. Returns none if a
// tag has two rows, or two sexes, as a wether that's named as a sire has.
pub fn Shard.new(batches: [Batch], number: u8, wanted: [Tag]) -> Shard? {
  claim if result is some(kept) { kept.is_true_to(batches, number) }

  var roll = Roll.new(batches.sum(batch => batch.animals.in_shard(number).size))
  for done, batch in batches {
    invariant roll.has_just(rows_in(batches[..done], number), number)

    if not roll.add_rows(batch, number) { return none }
  }

  spec rows = rows_in(batches, number)
  for done, batch in batches {
    invariant every tag: Tag {
      if is_parent(batches[..done], tag) and tags.shard_of(tag) == number { roll.needs(tag) }
    }

    (sires, dams) = (batch.sires.in_shard(number), batch.dams.in_shard(number))
    spec before_sires = roll
    roll.add_parents(sires, ram)
    proof growing_keeps_rows(roll, before_sires, sires, rows, number)

    roll.add_parents(dams, ewe)
  }

  for tag in wanted {
    invariant roll.starts_with(rows, number)
    invariant every other: Tag {
      if is_parent(batches, other) and tags.shard_of(other) == number { roll.needs(other) }
    }

    roll.mark(roll.slots.find(roll.tags, tag), 0)
  }

  // A lookup that finds no animal gives position 0, which is marked like any other to save a
  // branch. Those marks mustn't count as an animal that has two sexes, or that's needed.
  roll.marks[0] = 0
  if roll.marks.count(marks => has_two_sexes(marks)) > 0 { return none }
  roll.needed_animals(batches, number)
}

// Every animal in a shard. Those with rows come first, in the order of the batches.
type Roll { tags: List<Tag>, marks: List<Marks>, slots: Slots }
  claim @tags.size > 0 and @marks.size == @tags.size

// With this many slots for each tag, few lookups go on to a second slot.
const slots_per_tag = 6

fn Roll.new(row_count: Size) -> Roll {
  claim result.tags.size == 1 and result.is_indexed()

  var roll = Roll { tags: [no_tag], marks: [0], slots: Slots.new(slots_per_tag * row_count) }
  roll.tags.reserve(row_count)
  roll.marks.reserve(row_count)
  roll
}

// Returns false if one of the tags already has a row.
fn Roll.add_rows(edit self, batch: Batch, number: u8) -> Bool {
  spec rows = batch.rows_in(number)
  proved require @is_indexed()
  claim if result { @is_indexed() }
  claim (old @tags).is_prefix_of(@tags)
    and (old @marks).is_prefix_of(@marks)
    and @tags.size == old @tags.size + rows.size
  claim every at in old @tags.size..@tags.size { @has_row_at(at, rows[at - old @tags.size]) }

  first = @tags.size
  @tags.extend(batch.animals.in_shard(number))
  for done, details in batch.details_in_shard(number) {
    invariant (old @marks).is_prefix_of(@marks) and @marks.size == first + done
    invariant every at in first..@marks.size { are_roll_marks(@marks[at], rows[at - first]) }

    @marks.push(has_row | mark_of(details.sex) | (u8(details.is_proposed) * (proposed | needed)))
  }

  for at in first..@tags.size {
    if not @slots.add(@tags, at) { return false }
  }

  true
}

fn Roll.add_parents(edit self, parents: [Tag], sex: Marks) {
  proved require @is_indexed() and sex <= ewe
  claim @is_indexed() and @grew_from(old self, parents)
  claim every tag in parents { tag == no_tag or @needs(tag) }

  for done, tag in parents {
    invariant @is_indexed() and @grew_from(old self, parents)
    invariant every other in parents[..done] { other == no_tag or @needs(other) }

    at = @slots.find(@tags, tag)
    @mark(at, sex)
    if at == 0 and tag != no_tag { @add_without_row(tag, sex) }
  }
}

// Marks an animal as needed. `sex` may be blank.
inline fn Roll.mark(edit self, at: u32, sex: Marks) {
  proved require sex <= ewe
  claim @grew_from(old self, []) and @tags == old @tags and identical(@slots, old @slots)
  claim at < @tags.size and (at == 0 or @needs(@tags[at]))

  @marks[at] |= sex | needed
}

// A parent needs an animal even if it has no row, or its lambs wouldn't be related.
fn Roll.add_without_row(edit self, tag: Tag, sex: Marks) {
  proved require @is_indexed() and sex <= ewe and every at in 1..@tags.size { @tags[at] != tag }
  claim @is_indexed() and @grew_from(old self, [tag]) and @needs(tag)

  @tags.push(tag)
  @marks.push(sex | needed)
  _ = @slots.add(@tags, @tags.size - 1)
  if 2 * @tags.size > @slots.positions.size { @slots = Slots.of(@tags, slots_per_tag * @tags.size) }
}

fn Roll.needed_animals(self, batches: [Batch], number: u8) -> Shard {
  spec rows = rows_in(batches, number)
  proved require @starts_with(rows, number) and @marks[0] == 0
  proved require every marks in @marks { not has_two_sexes(marks) }
  proved require every tag: Tag {
    if is_parent(batches, tag) and tags.shard_of(tag) == number { @needs(tag) }
  }

  claim result.is_true_to(batches, number)

  kept = needed_positions(@marks)
  parents = parents_at(kept, batches, number)
  animals = Shard { tags: kept.map(at => @tags[at]), marks: kept.map(at => @marks[at]), parents }
  proof kept_animals_are_true(self, kept, animals, batches, number)
  animals
}

inline fn needed_positions(all: [Marks]) -> List<u32> {
  proved require all.get(0) == 0
  claim are_needed(result, all, all.size)

  var kept = List.filled(all.size + 1, u32(0)), count = 1
  for at, marks in all {
    kept[count] = u32(at)
    count += Int(marks & needed != 0)
  }

  kept.truncate(count)
  kept
}

// `kept` has positions in the roll.
inline fn parents_at(kept: [u32], batches: [Batch], number: u8) -> List<[Tag; 2]> {
  spec rows = rows_in(batches, number)
  proved require rises_from_zero(kept)
  claim result.size == kept.size and every at, pair in result { pair == parents_in(rows, kept[at]) }

  var parents = List.filled(kept.size, [no_tag; 2]), next = 1, first_row = 1
  for done, batch in batches {
    invariant first_row == 1 + rows_in(batches[..done], number).size

    proof one_more_batch(batches, done, number)
    details = batch.details_in_shard(number)
    while next < kept.size and kept[next] < first_row + details.size {
      invariant are_filled(parents, rows, kept, next, first_row)

      parents[next] = batch.parents(details[kept[next] - first_row])
      next += 1
    }

    first_row += details.size
  }

  parents
}
