import random
import ./plain_plans { random_puzzle }

test "a mob knows its cheapest move to each place, as ewes come and go" (seed: u64) {
  puzzle = random_puzzle(seed, 40, 4)
  if puzzle.capacities.is_empty() { return }

  var rng = random.new(seed), mob = Mob(0)
  expect mob.lowest_changes() is none
  for ewe in 0..puzzle.ewe_count {
    if ewe == 0 or rng.below(2) == 0 {
      mob.add(puzzle, ewe)
    } else {
      mob.put(puzzle, rng.below(mob.ewes.size), ewe)
    }

    for place in 0..=puzzle.capacities.size {
      changes = mob.ewes.map(member => {
        scores = puzzle.scores_of(member)
        after = Int(scores.get(place) else 0)
        if after > puzzle.highest { barred } else { Change(after - scores[0]) }
      })

      expect mob.lowest_changes()?.get(place) == changes.min()
      expect changes[mob.cheapest_to_move(place)] == changes.min()
    }
  }
}
