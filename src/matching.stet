// Decides which rams suit a ewe, and in what order.
import sorted/numbers
import ./descent { max_generations }
import ./flock { Flock, Id }
import ./pedigree { Pedigree }
import ./score { Limit }

// Returns the rams that are up for mating, in the order that breaks ties. A ram with no records
// scores 0 with anyone, so those with more complete generations come first.
pub fn ranked_rams(flock: Flock) -> List<Id> {
  var ranked = flock.proposed(:ram).map(ram => (complete_generations(Pedigree(flock, ram)), ram))
  ranked.sort_by_int(((generations, _)) => -generations)
  ranked.map(((_, ram)) => ram)
}

fn complete_generations(pedigree: Pedigree) -> Int {
  if pedigree.gaps().first() is some(nearest) { nearest.generation - 1 } else { max_generations }
}

pub simd fn count_suitable(scores: [u32], limit: Limit) -> Size {
  highest = u32(limit.highest_score())
  scores.count(each => each <= highest)
}

// Returns the positions of at most `top` scores that are within the limit, with the lowest first.
pub simd fn best_rams(scores: [u32], limit: Limit, top: Int) -> List<u32> {
  require top >= 0

  // No ram's score is above the limit.
  tested claim every ram in result {
    ram < scores.size and scores[ram] * limit.denominator <= limit.numerator * score.whole
  }

  // No ram within the limit is left out, unless the list is full.
  tested claim every ram, each in scores {
    if each * limit.denominator <= limit.numerator * score.whole {
      result.has(u32(ram)) or result.size == top
    }
  }

  highest = u32(limit.highest_score())
  var listed = List.filled(scores.size, u32(0)), count = 0
  for ram, each in scores {
    if count == top { break }
    listed[count] = u32(ram)
    count += Int(each == 0)
  }

  listed.truncate(count)
  if count == top { return listed }

  var keys = List.filled(scores.size, u64(0)), related = 0
  for ram, each in scores {
    keys[related] = (u64(each) << 32) | u32(ram)
    related += Int((each != 0) & (each <= highest))
  }

  numbers.sort_u64s(edit keys[..related])
  for key in keys[..related].first_items(top - count) { listed.push(u32.wrap(key)) }
  listed
}
