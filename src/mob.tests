import random
import ./plain_plans { random_choices }

test "a mob knows its cheapest move to each place, as ewes come and go" (seed: u64) {
  choices = random_choices(seed, 40, 4)
  if choices.capacities.is_empty() { return }

  var rng = random.new(seed), mob = Mob(0)
  expect mob.lowest_changes() is none
  for ewe in 0..choices.ewe_count {
    if ewe == 0 or rng.below(2) == 0 {
      mob.add(choices, ewe)
    } else {
      mob.put(choices, rng.below(mob.ewes.size), ewe)
    }

    for place in 0..=choices.capacities.size {
      changes = mob.ewes.map(member => {
        scores = choices.scores_of(member)
        after = Int(scores.get(place) else 0)
        if after > choices.highest { barred } else { Change(after - scores[0]) }
      })

      expect mob.lowest_changes()?.get(place) == changes.min()
      expect changes[mob.cheapest_to_move(place)] == changes.min()
    }
  }
}
