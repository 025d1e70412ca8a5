// Decides which rams suit a ewe, and in what order.
import sorted/numbers
import ./descent { max_generations }
import ./flock { Flock, Id }
import ./pedigree { Pedigree }
import ./score { Limit }

// Returns the rams that are up for mating, in the order that breaks ties. A ram with no records
// scores 0 with anyone, so those with more complete generations come first.
pub fn ranked_rams(flock: Flock) -> List<Id> {
  claim flock.proposes_just(:ram, result)

  var ranked = flock.proposed(:ram).map(ram => (complete_generations(Pedigree(flock, ram)), ram))
  ranked.sort_by_int(((generations, _)) => -generations)
  ranked.map(((_, ram)) => ram)
}

fn complete_generations(pedigree: Pedigree) -> Int {
  if pedigree.gaps().first() is some(nearest) { nearest.generation - 1 } else { max_generations }
}

pub simd fn count_suitable(scores: [u32], limit: Limit) -> Size {
  claim result == scores.count(each => limit.admits(each))

  highest = u32(limit.highest_score())
  scores.count(each => each <= highest)
}

// A ram's position fits in a u32, as its Id does.
const ram_bound = 1 << 32

// The lower score is better, and in a tie, the earlier position.
pub spec fn is_better(scores: [u32], ram: Int, other: Int) -> Bool {
  0 <= ram < scores.size
    and 0 <= other < scores.size
    and (scores[ram] < scores[other] or (scores[ram] == scores[other] and ram < other))
}

// Each ram is better than all those after him, so none is there twice.
pub spec fn is_best_first(scores: [u32], listed: [u32]) -> Bool {
  every later in 0..listed.size {
    every earlier in 0..later { is_better(scores, listed[earlier], listed[later]) }
  }
}

// Only one list meets all of these.
pub spec fn is_best_list(listed: [u32], scores: [u32], limit: Limit, top: Int) -> Bool {
  // No ram's score is above the limit.
  is_safe = every ram in listed { ram < scores.size and limit.admits(scores[ram]) }

  // No ram within the limit is left out, unless the list is full of better ones.
  is_complete = every ram, each in scores {
    if limit.admits(each) and not listed.any(other => other == ram) {
      listed.size == top and every other in listed { is_better(scores, other, ram) }
    }
  }

  is_safe and is_complete and is_best_first(scores, listed) and listed.size <= top
}

// Returns the positions of at most `top` scores that are within the limit, with the lowest first.
pub simd fn best_rams(scores: [u32], limit: Limit, top: Size) -> List<u32> {
  require scores.size <= ram_bound
  claim is_best_list(result, scores, limit, top)

  var listed = unrelated_rams(scores, top)
  if listed.size == top { return listed }

  listed.append(related_rams(scores, u32(limit.highest_score())))

  listed.truncate(top)
  listed
}

// Here and below, every ram is stored and only some are counted, which saves a branch.
inline fn unrelated_rams(scores: [u32], top: Size) -> List<u32> {
  require scores.size <= ram_bound
  claim every ram in result { ram < scores.size and scores[ram] == 0 }
  claim is_best_first(scores, result) and result.size <= top
  claim every ram, each in scores {
    if each == 0 and not result.has(u32(ram)) {
      result.size == top and every other in result { other < ram }
    }
  }

  var listed = List.filled(scores.size, u32(0)), count = 0
  for ram, each in scores {
    if count == top { break }
    listed[count] = u32(ram)
    count += Int(each == 0)
  }

  listed.truncate(count)
  listed
}

inline fn related_rams(scores: [u32], highest: u32) -> List<u32> {
  require scores.size <= ram_bound
  claim every ram in result { ram < scores.size and 0 < scores[ram] <= highest }
  claim is_best_first(scores, result)
  claim every ram, each in scores {
    if 0 < each <= highest { result.has(u32(ram)) }
  }

  var keys = sort_keys(scores, highest)
  numbers.sort_u64s(edit keys)
  prove every later in 0..keys.size {
    every earlier in 0..later { keys[earlier] != keys[later] }
  }

  prove every later in 0..keys.size {
    every earlier in 0..later { keys[earlier] <= keys[later] }
  }

  prove every key in keys {
    ram_of(key) < scores.size and key / ram_bound == scores[ram_of(key)]
  }

  keys.map(key => ram_of(key))
}

// A key has a related ram's score in its high half, and his position in its low half.
inline fn sort_keys(scores: [u32], highest: u32) -> List<u64> {
  require scores.size <= ram_bound
  claim every key in result {
    ram_of(key) < scores.size
      and 0 < scores[ram_of(key)] <= highest
      and key / ram_bound == scores[ram_of(key)]
  }

  claim every later in 0..result.size {
    every earlier in 0..later { result[earlier] != result[later] }
  }

  claim every ram, each in scores {
    if 0 < each <= highest {
      any key in result { ram_of(key) == ram }
    }
  }

  var keys = List.filled(scores.size, u64(0)), count = 0
  for ram, each in scores {
    keys[count] = u64(each) * ram_bound + u64(ram)
    count += Int((each != 0) & (each <= highest))
  }

  keys.truncate(count)
  keys
}

fn ram_of(key: u64) -> u32 { u32(key % ram_bound) }
