// Links the rows into one pedigree, and refuses those that can't be true.
part proofs/linking, proofs/reaching

import parallel
import ./ancestry
import ./batches { Batch, is_parent, rows_in }
import ./descent { Generations, max_generations }
import ./records { Sex }
import ./shard { Marks, Shard, Slots }
import ./tags { LongTags, Tag, no_tag, shard_count }

// A position in a Flock's lists. It depends on the order of the rows, so a report mustn't sort by
// it. Use `sort_by_tag`.
pub type Id = u32

// Stands for a missing parent. Its own parents are missing too, so a trace needn't stop at it.
pub const nobody: Id = 0

// Has every parent, every animal that's up for mating, and any that was asked for by its tag.
pub type Flock {
  tags: List<Tag>,
  marks: List<Marks>,
  pub readonly parents: List<[Id; 2]>,  // The sire and then the dam.
  long_tags: LongTags,
}
  claim @parents.size > 0 and @parents[nobody] == [nobody, nobody]
  // No animal is its own ancestor, by a line of any length.
  claim not ancestry.is_looped(@parents)

pub spec fn Flock.follow(self, animal: Id, line: Int) -> Id {
  ancestry.follow(@parents, animal, line)
}

spec fn Flock.keeps(self, tag: Tag) -> Bool {
  any id in 1..@tags.size { @tags[id] == tag }
}

spec fn Flock.is_true_to(self, all: [Batch]) -> Bool {
  // Each parent, and each animal that's up for mating, is here once.
  is_complete = shard.has_no_repeats(@tags) and every tag: Tag {
    is_mate = any row in rows_in(all, tags.shard_of(tag)) { row.tag == tag and row.is_proposed }
    if is_mate or is_parent(all, tag) { @keeps(tag) }
  }

  is_complete
    and @tags.get(nobody) == no_tag
    and @marks.size == @tags.size
    and @parents.size == @tags.size
    and every id in 1..@tags.size { @is_as_recorded(all, id) }
}

// It has the sex, the sire and the dam that its row gives, and is up for mating if that says so.
spec fn Flock.is_as_recorded(self, all: [Batch], id: Int) -> Bool {
  @tags.get(id) is some(tag)
    and @marks.get(id) is some(marks)
    and @parents.get(id) is some(pair)
    and @tags.get(pair[0]) is some(sire)
    and @tags.get(pair[1]) is some(dam)
    and shard.is_as_recorded(rows_in(all, tags.shard_of(tag)), tag, marks, [sire, dam])
}

// Returns none if a tag has two rows or two sexes, or an animal is its own ancestor.
pub fn Flock.new(take all: List<Batch>, wanted: [Text]) -> Flock? {
  long_tags = batches.merge_long_tags(edit all)
  wanted_tags = wanted.filter_map(text => long_tags.find(text))
  Flock.of_merged(all, wanted_tags, long_tags)
}

fn Flock.of_merged(take all: List<Batch>, wanted: [Tag], take long_tags: LongTags) -> Flock? {
  claim if result is some(flock) { flock.is_true_to(all) }

  // This is about all of the rows, and not just those of the animals that are kept.
  claim every chain: List<Tag> {
    if batches.is_loop(all, chain) { result is none }
  }

  spec rows = all
  shards = try check_shards(all, wanted)

  var starts: List<Int> = [1]
  for number, each in shards { starts.push(starts[number] + each.tags.size - 1) }

  parents = link(shards, starts)
  (is_looped, (all_tags, marks)) =
    parallel.both_complete(() => ancestry.has_loop(parents), () => gather(shards, starts))
  if is_looped { return none }

  linked = Flock { tags: all_tags, marks, parents, long_tags }
  proof shards_make_a_true_flock(linked, shards, starts, rows)
  prove every chain: List<Tag> { not batches.is_loop(rows, chain) } by {
    true_flock_rules_out_loops(linked, rows, chain)
  }

  linked
}

fn gather(shards: [Shard], starts: [Int]) -> (List<Tag>, List<Marks>) {
  proved require shards.size == shard_count and are_starts(starts, shards, shard_count)
  claim are_gathered(result.0, result.1, shards, starts, shard_count)

  var all_tags: List<Tag> = [no_tag], marks: List<Marks> = [0]
  all_tags.reserve_exact(starts[shard_count])
  marks.reserve_exact(starts[shard_count])
  for number, each in shards {
    invariant are_gathered(all_tags, marks, shards, starts, number)

    all_tags.extend(each.tags[1..])
    marks.extend(each.marks[1..])
  }

  (all_tags, marks)
}

fn check_shards(take all: List<Batch>, wanted: [Tag]) -> List<Shard>? {
  claim if result is some(shards) { are_shards_of(shards, all) }

  checked = parallel.filled_by(shard_count, number => Shard.new(all, u8(number), wanted))
  var shards = List<Shard>()
  for each in take checked { shards.push(try each) }
  shards
}

// Turns each animal's parents from tags into ids. `starts` has the first id of each shard.
fn link(shards: [Shard], starts: [Int]) -> List<[Id; 2]> {
  require starts[shard_count] <= Id.max_value()
  proved require shards.size == shard_count and are_starts(starts, shards, shard_count)
  proved require every each in shards { shard.has_no_repeats(each.tags) }
  claim are_linked(result, shards, starts, shard_count)

  slots = parallel.map(shards, each => Slots.of(each.tags, 2 * each.tags.size))
  prove slots.size == shards.size
    and every at, each in shards { slots[at].finds(each.tags, each.tags.size) }
  var parents = List.filled(starts[shard_count], [nobody; 2])
  parallel.parts(edit parents, starts, (number, edit part) => {
    invariant are_linked(parents, shards, starts, number)

    // The tables are in other cores' caches, so their slots and tags are all asked for first.
    for pair in shards[number].parents {
      for tag in pair { slots[tags.shard_of(tag)].prefetch_slot(tag) }
    }

    for pair in shards[number].parents {
      for tag in pair {
        slots[tags.shard_of(tag)].prefetch_tag(shards[tags.shard_of(tag)].tags, tag)
      }
    }

    for child, parent_tags in shards[number].parents[1..] {
      invariant every done in 0..child {
        are_ids_of(part[done], shards[number].parents[done + 1], shards, starts)
      }

      for side, tag in parent_tags {
        home = tags.shard_of(tag)
        at = slots[home].find(shards[home].tags, tag)
        part[child][side] = if at == 0 { nobody } else { Id(starts[home] + at - 1) }
        prove is_id_of(part[child][side], tag, shards, starts)
      }
    }
  })

  parents
}

pub fn Flock.find(self, text: Str) -> Id? {
  at = try @tags.find(try @long_tags.find(text))
  if at == nobody { none } else { Id(at) }
}

pub fn Flock.prefetch_tag(self, id: Id) {
  @tags.prefetch(id)
  @marks.prefetch(id)
}

pub fn Flock.add_tag(self, edit out: Text, id: Id) { @long_tags.add_text(edit out, @tags[id]) }

pub fn Flock.tag(self, id: Id) -> Text {
  var text = ""
  @add_tag(edit text, id)
  text
}

pub fn Flock.sex(self, id: Id) -> Sex {
  if @marks[id] & shard.ram != 0 {
    :ram
  } else if @marks[id] & shard.ewe != 0 {
    :ewe
  } else {
    :neither
  }
}

// An animal has no row if it's only named as another's parent.
pub fn Flock.has_row(self, id: Id) -> Bool { @marks[id] & shard.has_row != 0 }

spec fn Flock.proposes(self, sex: Sex, id: Int) -> Bool {
  @marks.get(id) is some(marks) and marks & shard.proposed != 0 and marks & shard.mark_of(sex) != 0
}

// The list has each animal of this sex that's up for mating, once, and no others.
pub spec fn Flock.proposes_just(self, sex: Sex, ids: [Id]) -> Bool {
  every id: Id { ids.count_of(id) == Int(@proposes(sex, id)) }
}

// Returns the rams or the ewes that are up for mating, in tag order.
pub fn Flock.proposed(self, sex: Sex) -> List<Id> {
  claim @proposes_just(sex, result)

  wanted = shard.proposed | shard.mark_of(sex)
  var ids = List<Id>()
  for id, marks in @marks {
    invariant every other: Id {
      ids.count_of(other) == Int(other < id and @proposes(sex, other))
    }

    if marks & wanted == wanted { ids.push(Id(id)) }
  }

  @sort_by_tag(edit ids)
  ids
}

// The animal is up for mating, or is at most this many generations behind one that is.
spec fn Flock.is_near_a_mate(self, id: Int, generations: Generations) -> Bool {
  any mate: Id {
    any line in 1..2 << generations { @is_mate(mate) and @follow(mate, line) == id }
  }
}

spec fn Flock.is_mate(self, id: Int) -> Bool {
  @marks.get(id) is some(marks) and marks & shard.proposed != 0
}

spec fn Flock.is_rowless(self, id: Int) -> Bool {
  id != nobody and @marks.get(id) is some(marks) and marks & shard.has_row == 0
}

// The list has each parent with no row within six generations of a mate, once, and no others.
pub spec fn Flock.are_rowless_parents(self, ids: [Id]) -> Bool {
  every id: Id {
    ids.count_of(id) == Int(@is_rowless(id) and @is_near_a_mate(id, max_generations))
  }
}

// Returns them in tag order.
pub fn Flock.rowless_parents(self) -> List<Id> {
  claim @are_rowless_parents(result)

  var ids = List<Id>()
  for id, is_near in @near_mates() {
    invariant every other: Id {
      ids.count_of(other)
        == Int(other < id and @is_rowless(other) and @is_near_a_mate(other, max_generations))
    }

    if not @has_row(Id(id)) and is_near and id != nobody { ids.push(Id(id)) }
  }

  @sort_by_tag(edit ids)
  ids
}

// Mates share most of their ancestors, so this is much quicker than tracing each one's pedigree.
fn Flock.near_mates(self) -> List<Bool> {
  require @marks.size <= Id.max_value()
  claim @are_near_mates(result, max_generations)

  var are_near = @marks.map(marks => marks & shard.proposed != 0)
  for generations in 0..max_generations {
    // Each pass reaches just one generation further.
    invariant @are_near_mates(are_near, generations)

    spec before = are_near
    are_near = @with_parents(are_near)
    proof one_generation_further(self, before, are_near, generations)
  }

  are_near
}

// Adds their parents to a set of animals, which has an item for each id.
fn Flock.with_parents(self, members: [Bool]) -> List<Bool> {
  claim @adds_parents(result, members, members.size)

  var more = copy members
  for child, is_member in members {
    for parent in @parents[child] { more[parent] |= is_member }
  }

  more
}

// Shorter tags come first, so that 9 is before 10.
pub fn Flock.sort_by_tag(self, edit ids: [Id]) {
  claim is_permutation(ids, old ids)

  // A tag is unsigned and the key is signed. Flipping the top bit keeps the tags in order, where
  // those that have it set, such as the long ones, would otherwise be negative and come first.
  ids.sort_by_int(id => Int.wrap(@tags[id] ^ (1 << 63)))
  first_long = ids.partition_point(id => not tags.is_long(@tags[id]))
  ids[first_long..].sort_by(id => {
    text = @long_tags.long_text(@tags[id])
    (text.size, text)
  })
}
