// Why the shards make a flock that's true to the rows, and so has any loop that they have.
part of flock

spec fn are_shards_of(shards: [Shard], all: [Batch]) -> Bool {
  shards.size == shard_count and every number, each in shards { each.is_true_to(all, number) }
}

// This and the next two are about the first `count` shards.
spec fn are_starts(starts: [Int], shards: [Shard], count: Int) -> Bool {
  0 <= count <= shards.size
    and starts.size == count + 1
    and starts[0] == 1
    and (every number in 0..count {
      starts[number + 1] == starts[number] + shards[number].tags.size - 1
    })
    and every later in 0..starts.size {
      every earlier in 0..later { starts[earlier] <= starts[later] }
    }
}

spec fn are_gathered(
  all_tags: [Tag],
  marks: [Marks],
  shards: [Shard],
  starts: [Int],
  count: Int,
) -> Bool {
  0 <= count <= shards.size
    and starts.get(count) == all_tags.size
    and marks.size == all_tags.size
    and all_tags.get(nobody) == no_tag
    and every number in 0..count {
      every id in starts[number]..starts[number + 1] {
        at = id - starts[number] + 1
        all_tags.get(id) == shards[number].tags.get(at)
          and marks.get(id) == shards[number].marks.get(at)
      }
    }
}

spec fn are_linked(parents: [[Id; 2]], shards: [Shard], starts: [Int], count: Int) -> Bool {
  0 <= count <= shards.size
    and starts.get(shards.size) == parents.size
    and parents.size > 0
    and parents[nobody] == [nobody, nobody]
    and every number in 0..count {
      every id in starts[number]..starts[number + 1] {
        parents.get(id) is some(ids)
          and shards[number].parents.get(id - starts[number] + 1) is some(pair)
          and are_ids_of(ids, pair, shards, starts)
      }
    }
}

spec fn are_ids_of(ids: [Id; 2], pair: [Tag; 2], shards: [Shard], starts: [Int]) -> Bool {
  is_id_of(ids[0], pair[0], shards, starts) and is_id_of(ids[1], pair[1], shards, starts)
}

spec fn is_id_of(id: Id, tag: Tag, shards: [Shard], starts: [Int]) -> Bool {
  opaque

  home = Int(tags.shard_of(tag))
  if home >= shards.size or home + 1 >= starts.size { return false }
  if id == nobody { return not shards[home].keeps(tag) }
  starts[home] <= id < starts[home + 1] and shards[home].tags.get(id - starts[home] + 1) == tag
}

// The shard that an id came from, if it's among the first `count`.
spec fn home_of(id: Int, starts: [Int], count: Int) -> Int {
  require 0 < count < starts.size, starts[0] <= id < starts[count]
  decreases count
  claim 0 <= result < count and starts[result] <= id < starts[result + 1]

  if starts[count - 1] <= id { count - 1 } else { home_of(id, starts, count - 1) }
}

spec fn Flock.is_made_of(self, shards: [Shard], starts: [Int], all: [Batch]) -> Bool {
  are_shards_of(shards, all)
    and are_starts(starts, shards, shard_count)
    and are_gathered(@tags, @marks, shards, starts, shard_count)
    and are_linked(@parents, shards, starts, shard_count)
}

proof fn shards_make_a_true_flock(flock: Flock, shards: [Shard], starts: [Int], all: [Batch]) {
  require flock.is_made_of(shards, starts, all)
  claim flock.is_true_to(all)

  prove every id in 1..flock.tags.size { flock.is_as_recorded(all, id) } by {
    animal_is_true(flock, shards, starts, all, id)
  }

  prove every later in 1..flock.tags.size {
    every earlier in 1..later { flock.tags[earlier] != flock.tags[later] }
  } by {
    animal_is_true(flock, shards, starts, all, earlier)
    animal_is_true(flock, shards, starts, all, later)
    prove shard.has_no_repeats(shards[home_of(later, starts, shard_count)].tags)
  }

  prove every number, each in shards {
    every at in 1..each.tags.size { flock.keeps(each.tags[at]) }
  } by {
    prove flock.tags.get(starts[number] + at - 1) == each.tags[at]
  }

  prove every tag: Tag {
    if is_parent(all, tag) { flock.keeps(tag) }
  } by {
    batches.has_a_shard(all, tag)
    prove shards[tags.shard_of(tag)].keeps(tag)
  }
}

proof fn animal_is_true(flock: Flock, shards: [Shard], starts: [Int], all: [Batch], id: Int) {
  require flock.is_made_of(shards, starts, all), 0 < id < flock.tags.size
  claim flock.is_as_recorded(all, id)
  claim tags.shard_of(flock.tags[id]) == home_of(id, starts, shard_count)

  number = home_of(id, starts, shard_count)
  (home, at) = (shards[number], id - starts[number] + 1)
  prove home.is_true_to(all, number)
  prove are_ids_of(flock.parents[id], home.parents[at], shards, starts)
  batches.rows_name_parents(all, number)
}

// Each animal in a loop is a parent, so it's kept, and a Flock has no loop.
proof fn true_flock_rules_out_loops(flock: Flock, all: [Batch], chain: [Tag]) {
  require flock.is_true_to(all), flock.tags.size <= Id.max_value()
  claim not batches.is_loop(all, chain)

  if not batches.is_loop(all, chain) { return }
  last = chain.size - 1
  prove batches.names_parent(all, chain[last - 1], chain[0])
  batches.rows_name_parents(all, tags.shard_of(chain[last - 1]))
  prove is_parent(all, chain[0]) and flock.keeps(chain[0])
  prove every id in 1..flock.tags.size { flock.tags[id] != chain[0] } by {
    line = line_along(flock, all, chain, Id(id), last)
    ancestry.shows_a_loop(flock.parents, Id(id), line)
  }
}

spec fn line_along(flock: Flock, all: [Batch], chain: [Tag], first: Id, at: Int) -> Int {
  require flock.is_true_to(all),
    batches.is_loop(all, chain),
    0 <= at < chain.size,
    first != nobody,
    flock.tags.get(first) == chain[0]
  decreases at
  claim result > at
    and flock.follow(first, result) != nobody
    and flock.tags.get(flock.follow(first, result)) == chain[at]

  if at == 0 { return 1 }
  line = line_along(flock, all, chain, first, at - 1)
  lamb = flock.follow(first, line)
  prove flock.is_as_recorded(all, lamb) and batches.names_parent(all, chain[at - 1], chain[at])
  2 * line + Int(flock.tags[flock.parents[lamb][0]] != chain[at])
}
