// Sorts rows into shards, so that all that's said about a tag can be checked in one place.
import parallel
import ./records { Record, Sex }
import ./tags { LongTags, Tag, no_tag, shard_count }

// Some rows of the book, as a list for each column.
pub data Rows {
  tags: List<Tag> = [],
  sires: List<Tag> = [],
  dams: List<Tag> = [],
  sexes: List<Sex> = [],
  are_proposed: List<Bool> = [],
  long_tags: LongTags = LongTags {},
}

pub fn Rows.new() -> Rows {
  var rows = Rows {}
  rows.tags.reserve(max_rows)
  rows.sires.reserve(max_rows)
  rows.dams.reserve(max_rows)
  rows
}

pub fn Rows.add(edit self, record: Record) {
  @tags.push(@long_tags.add(record.tag))
  @sires.push(@long_tags.add(record.sire else ""))
  @dams.push(@long_tags.add(record.dam else ""))
  @sexes.push(record.sex)
  @are_proposed.push(record.is_proposed)
}

pub const max_rows = 1 << 15

// The rest of a row. Its parents are positions in its batch's columns.
pub type Details {
  sire_at: u16 = 0,
  dam_at: u16 = 0,
  pub readonly sex: Sex = :ram,
  pub readonly is_proposed: Bool = false,
}

// Tags, in the order of their shards.
pub type Column { tags: List<Tag>, starts: [u16; shard_count + 1] }
  claim are_bounds(@starts, @tags.size)
  claim every shard in 0..shard_count {
    every at in @starts[shard]..@starts[shard + 1] { tags.shard_of(@tags[at]) == shard }
  }

spec fn are_bounds(starts: [u16; shard_count + 1], size: Int) -> Bool {
  starts[0] == 0 and starts[shard_count] == size and every later in 0..=shard_count {
    every earlier in 0..later { starts[earlier] <= starts[later] }
  }
}

// Calls `moved` with each tag's old position and its new one.
inline fn Column.new(unsorted: [Tag], moved: fn(Int, u16)) -> Column {
  shards = unsorted.map(tag => tags.shard_of(tag))
  starts = shard_starts(shards)
  var sorted = List.filled(unsorted.size, no_tag), next = copy starts
  for from, tag in unsorted {
    invariant every shard in 0..shard_count {
      next[shard] == starts[shard] + shards[..from].count(each => each == shard)
    }

    invariant every shard in 0..shard_count {
      every at in starts[shard]..next[shard] { tags.shard_of(sorted[at]) == shard }
    }

    prove every shard in 0..shard_count {
      shards[..from + 1].count(each => each == shard) <= shards.count(each => each == shard)
    }

    spec home = Int(shards[from])
    prove home == tags.shard_of(tag)
      and home < shard_count
      and starts[home] <= next[home] < starts[home + 1]
    prove every shard in 0..shard_count {
      shard == home or starts[shard + 1] <= starts[home] or starts[home + 1] <= starts[shard]
    }

    edit to = next[shards[from]]
    sorted[to] = tag
    moved(from, to)
    to += 1
  }

  Column { tags: sorted, starts }
}

inline fn shard_starts(shards: [u8]) -> [u16; shard_count + 1] {
  claim are_bounds(result, shards.size) and every shard in shards { shard < shard_count }
  claim every shard in 0..shard_count {
    result[shard + 1] == result[shard] + shards.count(each => each == shard)
  }

  var starts = [u16(0); shard_count + 1]
  for done, shard in shards {
    invariant starts[0] == 0 and starts.sum() == done
    invariant every other in 0..shard_count {
      starts[other + 1] == shards[..done].count(each => each == other)
    }

    starts[Int(shard) + 1] += 1
  }

  spec sizes = starts
  for shard in 0..shard_count {
    invariant starts[0] == 0 and starts[shard] == sizes[..shard + 1].sum()

    starts[shard + 1] += starts[shard]
  }

  starts
}

pub fn Column.in_shard(self, shard: u8) -> [Tag] {
  require shard < shard_count
  claim result == @positions(shard).map(at => @tags.get(at) else no_tag)
  claim every tag in result { tags.shard_of(tag) == shard }
  claim every tag: Tag {
    if @has(tag) and tags.shard_of(tag) == shard { result.has(tag) }
  }

  prove every at, tag in @tags { tags.shard_of(tag) == @shard_at(at, shard_count - 1) }

  @tags[@starts[shard]..@starts[Int(shard) + 1]]
}

// `details` has an item for each of `animals`.
pub type Batch {
  pub readonly animals: Column,
  pub readonly sires: Column,
  pub readonly dams: Column,
  details: List<Details>,
  long_tags: LongTags,
}

// Leaves the rows empty.
pub simd fn Rows.take_batch(edit self) -> Batch {
  require @tags.size <= max_rows

  var dam_at = List.filled(@dams.size, u16(0))
  dams = Column.new(@dams, (row, to) => { dam_at[row] = to })

  sire_of = merge_repeats(edit @sires)
  var sire_at = List.filled(@sires.size, u16(0))
  sires = Column.new(@sires, (from, to) => { sire_at[from] = to })

  var details = List.filled(@tags.size, Details {})
  animals = Column.new(@tags, (row, to) => {
    details[to] = Details {
      sire_at: sire_at[sire_of[row]],
      dam_at: dam_at[row],
      sex: @sexes[row],
      is_proposed: @are_proposed[row],
    }
  })

  @resize(0)
  Batch { animals, sires, dams, details, long_tags: replace(edit @long_tags, LongTags {}) }
}

// Drops the last rows, or adds blank ones.
pub fn Rows.resize(edit self, size: Size) {
  resize_list(edit @tags, size, no_tag)
  resize_list(edit @sires, size, no_tag)
  resize_list(edit @dams, size, no_tag)
  resize_list(edit @sexes, size, Sex.ram)
  resize_list(edit @are_proposed, size, false)
}

fn resize_list<T: Copy>(edit list: List<T>, size: Size, blank: T) {
  from blank

  list.truncate(size)
  list.grow_to(size, blank)
}

const recent_bits = 15

// A ram has many lambs, so this drops most repeats of a tag. It returns where each one is now.
fn merge_repeats(edit sires: List<Tag>) -> List<u16> {
  claim result.size == old sires.size
  claim every row, position in result { sires.get(position) == (old sires)[row] }

  var recent = [u16(0); 1 << recent_bits], positions = List.filled(sires.size, u16(0))
  var kept = min(sires.size, 1)
  for row in 1..sires.size {
    invariant every position in recent { position < max(kept, 1) }
    invariant every later in row..sires.size { sires[later] == (old sires)[later] }
    invariant every done in 0..min(row, sires.size) {
      positions[done] < kept and sires.get(positions[done]) == (old sires)[done]
    }

    sire = sires[row]
    edit position = recent[tags.slot_of(sire, recent_bits)]
    is_new = sires[position] != sire
    sires[kept] = sire

    // Every position so far is below `kept`, so this picks `kept` for a new sire, and otherwise
    // changes nothing. It saves a branch.
    position = max(position, u16(kept * Int(is_new)))
    positions[row] = position
    kept += Int(is_new)
  }

  sires.truncate(kept)
  positions
}

pub fn Batch.details_in_shard(self, shard: u8) -> [Details] {
  claim result.size == @rows_in(shard).size
  claim every at, row in @rows_in(shard) {
    row.parents == @named_by(result[at])
      and row.sex == result[at].sex
      and row.is_proposed == result[at].is_proposed
  }

  @details[@animals.starts[shard]..@animals.starts[Int(shard) + 1]]
}

// Returns the sire and the dam.
pub fn Batch.parents(self, details: Details) -> [Tag; 2] {
  claim result == @named_by(details)

  [@sires.tags[details.sire_at], @dams.tags[details.dam_at]]
}

// What one row of the book says.
pub spec data Row { tag: Tag, parents: [Tag; 2], sex: Sex, is_proposed: Bool }

pub spec fn Batch.row(self, at: Int) -> Row {
  details = @details.get(at) else Details {}
  Row {
    tag: @animals.tags.get(at) else no_tag,
    parents: @named_by(details),
    sex: details.sex,
    is_proposed: details.is_proposed,
  }
}

pub spec fn Batch.named_by(self, details: Details) -> [Tag; 2] {
  [@sires.tags.get(details.sire_at) else no_tag, @dams.tags.get(details.dam_at) else no_tag]
}

pub spec fn Column.positions(self, shard: Int) -> [Int] {
  if 0 <= shard < shard_count { range_list(@starts[shard], @starts[shard + 1]) } else { [] }
}

pub spec fn Batch.rows_in(self, shard: Int) -> [Row] {
  claim every row in result { tags.shard_of(row.tag) == shard }

  @animals.positions(shard).map(at => @row(at))
}

pub spec fn rows_in(all: [Batch], shard: Int) -> [Row] {
  claim every row in result { tags.shard_of(row.tag) == shard }

  last = all.last() else return []
  rows_in(all[..all.size - 1], shard) + last.rows_in(shard)
}

pub spec fn Column.has(self, tag: Tag) -> Bool { @tags.has(tag) }

// The tag is in some batch's column of sires or of dams.
pub spec fn is_parent(all: [Batch], tag: Tag) -> Bool {
  tag != no_tag and any batch in all { batch.sires.has(tag) or batch.dams.has(tag) }
}

// Each tag's row names the next tag as a parent, and the last is the first again.
pub spec fn is_loop(all: [Batch], chain: [Tag]) -> Bool {
  chain.size > 1
    and chain.first() == chain.last()
    and every at in 1..chain.size { names_parent(all, chain[at - 1], chain[at]) }
}

pub spec fn names_parent(all: [Batch], lamb: Tag, parent: Tag) -> Bool {
  parent != no_tag
    and any row in rows_in(all, tags.shard_of(lamb)) { row.tag == lamb and row.parents.has(parent) }
}

pub proof fn rows_name_parents(all: [Batch], shard: Int) {
  claim every row in rows_in(all, shard) {
    every tag in row.parents { tag == no_tag or is_parent(all, tag) }
  }

  if all.size > 0 { rows_name_parents(all[..all.size - 1], shard) }
}

pub proof fn has_a_shard(all: [Batch], tag: Tag) {
  claim if is_parent(all, tag) or rows_in(all, tags.shard_of(tag)).size > 0 {
    tags.shard_of(tag) < shard_count
  }

  if all.size > 0 { has_a_shard(all[..all.size - 1], tag) }
  prove every column: Column {
    every at, each in column.tags { tags.shard_of(each) == column.shard_at(at, shard_count - 1) }
  }
}

spec fn Column.shard_at(self, at: Int, shard: Int) -> Int {
  require 0 <= shard < shard_count, 0 <= at < @starts[shard + 1]
  decreases shard
  claim 0 <= result <= shard and @starts[result] <= at < @starts[result + 1]

  if @starts[shard] <= at { shard } else { @shard_at(at, shard - 1) }
}

// Each batch numbered its own long tags. This renumbers them, so that all of the batches agree.
pub fn merge_long_tags(edit batches: [Batch]) -> LongTags {
  if batches.all(batch => batch.long_tags.shards.is_empty()) { return LongTags {} }

  shards = parallel.filled_by(shard_count, shard => {
    var texts = Set<Text>()
    for batch in batches {
      if batch.long_tags.shards.get(shard) is some(more) { texts.add_all(more) }
    }

    texts
  })

  merged = LongTags { shards }
  batches.parallel_each((_, edit batch) => {
    own = replace(edit batch.long_tags, LongTags {})
    batch.animals.renumber(own, merged)
    batch.sires.renumber(own, merged)
    batch.dams.renumber(own, merged)
  })

  merged
}

fn Column.renumber(edit self, own: LongTags, merged: LongTags) {
  for edit tag in @tags {
    if tags.is_long(tag) {
      number = merged.find(own.long_text(tag)) else panic("it was merged")
      if tags.shard_of(number) != tags.shard_of(tag) { panic("a tag's text decides its shard") }
      tag = number
    }
  }
}
