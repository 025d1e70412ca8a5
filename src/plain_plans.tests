// Finds the best plans the slow way, by trying every plan against the rules in NOTES.md, with no
// costs or prices.
import random
import ./puzzle { Puzzle }
import ./score { whole }

// The seed also chooses how many scores tie, how many pairs are suitable and how much room there
// is.
pub fn random_puzzle(seed: u64, max_ewes: Size, max_rams: Size) -> Puzzle {
  var rng = random.new(seed)
  (ewe_count, ram_count) = (rng.below(max_ewes + 1), rng.below(max_rams + 1))
  (steps, step) = [(1, 0), (2, 1), (3, whole / 2), (5, 1), (1000, 1), (whole, 1)][rng.below(6)]
  room = (1 + rng.below(4)) * ewe_count.ceil_div(max(ram_count, 1))

  // In a real flock, some rams are related to many ewes, and some ewes to many rams.
  ranks = List.filled_by(ram_count, _ => rng.below(steps))
  var scores = List<u32>()
  for _ in 0..ewe_count {
    hers = rng.below(steps)
    for his in ranks {
      scores.push(u32(step * [his, min(his, hers), rng.below(steps)][rng.below(3)]))
    }
  }

  Puzzle {
    ewe_count: u32(ewe_count),
    capacities: List.filled_by(ram_count, _ => rng.below(room + 1)),
    highest: step * max(rng.below(steps), rng.below(steps)),
    chosen: List<u32?>.filled(ewe_count, none),
    scores,
  }
}

// Chooses rams for a few ewes or for most, within the limit and the capacities. The first rams are
// the favorites, so that the mobs start out uneven.
pub fn with_chosen_rams(seed: u64, puzzle: Puzzle) -> Puzzle {
  if puzzle.capacities.is_empty() { return puzzle }

  var rng = random.new(~seed), room = copy puzzle.capacities, chosen = puzzle.chosen
  one_in = 1 + rng.below(4)
  for ewe, edit hers in chosen {
    ram = min(rng.below(room.size), rng.below(room.size))
    if rng.below(one_in) == 0 and room[ram] > 0 and puzzle.scores_of(ewe)[ram] <= puzzle.highest {
      hers = u32(ram)
      room[ram] -= 1
    }
  }

  Puzzle { ..puzzle, chosen }
}

// The number of unplaced ewes, the total score and the sum of squares. The lower is better.
pub type Marks = (Int, Int, Int)

// Returns none if the plan isn't allowed.
pub fn marks_of(puzzle: Puzzle, plan: [u32?]) -> Marks? {
  if plan.size != puzzle.ewe_count { return none }

  var sizes = puzzle.capacities.map(_ => 0), total = 0
  for ewe, place in plan {
    if puzzle.chosen[ewe] is some(wanted) and place != wanted { return none }
    ram = place else continue
    score = puzzle.scores[ewe * sizes.size + ram]
    sizes[ram] += 1
    total += score
    if score > puzzle.highest or sizes[ram] > puzzle.capacities[ram] { return none }
  }

  (plan.size - sizes.sum(), total, sizes.sum(size => size * size))
}

// Returns every way to give each ewe a ram or none, whether or not it's allowed.
pub fn all_plans(puzzle: Puzzle) -> List<List<u32?>> {
  var plans: List<List<u32?>> = [[]]
  for _ in 0..puzzle.ewe_count {
    for plan in replace(edit plans, []) {
      for ram in 0..=puzzle.capacities.size {
        var longer = copy plan
        longer.push(if ram < puzzle.capacities.size { u32(ram) } else { none })
        plans.push(longer)
      }
    }
  }

  plans
}

pub fn best_marks(puzzle: Puzzle) -> Marks? {
  all_plans(puzzle).filter_map(plan => marks_of(puzzle, plan)).min()
}
