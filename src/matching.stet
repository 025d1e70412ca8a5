// Decides which rams suit a ewe, and in what order.
import sorted/numbers
import ./descent { max_generations }
import ./flock { Flock, Id }
import ./pedigree { Pedigree }
import ./score { Limit }

// Returns the rams that are up for mating, in the order that breaks ties. A ram with no records
// scores 0 with anyone, so those with more complete generations come first.
pub fn ranked_rams(flock: Flock) -> List<Id> {
  var ranked = flock.proposed(:ram).map(ram => (complete_generations(Pedigree(flock, ram)), ram))
  ranked.sort_by_int(((generations, _)) => -generations)
  ranked.map(((_, ram)) => ram)
}

fn complete_generations(pedigree: Pedigree) -> Int {
  if pedigree.gaps().first() is some(nearest) { nearest.generation - 1 } else { max_generations }
}

pub simd fn count_suitable(scores: [u32], limit: Limit) -> Size {
  highest = u32(limit.highest_score())
  scores.count(each => each <= highest)
}

// A ram's position fits in a u32, as its Id does.
const ram_bound = 1 << 32

// Returns the positions of at most `top` scores that are within the limit, with the lowest first.
pub simd fn best_rams(scores: [u32], limit: Limit, top: Size) -> List<u32> {
  require scores.size <= ram_bound

  // No ram's score is above the limit.
  claim every ram in result {
    ram < scores.size and scores[ram] * limit.denominator <= limit.numerator * score.whole
  }

  // No ram within the limit is left out, unless the list is full.
  claim every ram, each in scores {
    if each * limit.denominator <= limit.numerator * score.whole {
      result.has(u32(ram)) or result.size == top
    }
  }

  var listed = unrelated_rams(scores, top)
  if listed.size == top { return listed }

  listed.append(related_rams(scores, u32(limit.highest_score())))
  listed.truncate(top)
  listed
}

// Here and below, every ram is stored and only some are counted, which saves a branch.
inline fn unrelated_rams(scores: [u32], top: Size) -> List<u32> {
  require scores.size <= ram_bound
  claim every ram in result { ram < scores.size and scores[ram] == 0 }
  claim every ram, each in scores {
    if each == 0 { result.has(u32(ram)) or result.size == top }
  }

  var listed = List.filled(scores.size, u32(0)), count = 0
  for ram, each in scores {
    if count == top { break }
    listed[count] = u32(ram)
    count += Int(each == 0)
  }

  listed.truncate(count)
  listed
}

inline fn related_rams(scores: [u32], highest: u32) -> List<u32> {
  require scores.size <= ram_bound
  claim every ram in result { ram < scores.size and 0 < scores[ram] <= highest }
  claim every ram, each in scores {
    if 0 < each <= highest { result.has(u32(ram)) }
  }

  var keys = sort_keys(scores, highest)
  numbers.sort_u64s(edit keys)
  keys.map(key => ram_of(key))
}

// A key has a related ram's score in its high half, and his position in its low half.
inline fn sort_keys(scores: [u32], highest: u32) -> List<u64> {
  require scores.size <= ram_bound
  claim every key in result {
    ram_of(key) < scores.size and 0 < scores[ram_of(key)] <= highest
  }

  claim every ram, each in scores {
    if 0 < each <= highest {
      any key in result { ram_of(key) == ram }
    }
  }

  var keys = List.filled(scores.size, u64(0)), count = 0
  for ram, each in scores {
    keys[count] = u64(each) * ram_bound + u64(ram)
    count += Int((each != 0) & (each <= highest))
  }

  keys.truncate(count)
  keys
}

fn ram_of(key: u64) -> u32 { u32(key % ram_bound) }
