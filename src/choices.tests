import random
import ./plain_plans { all_plans, best_marks, marks_of, random_choices }

// The second ewe only suits the first ram.
const crossed = Choices { ewe_count: 2, capacities: [1, 1], highest: 5, scores: [0, 5, 1, 6] }

test "the check takes the best plan at the right prices, and no other plan" {
  prices: List<Cost> = [5 * score_cost + 1, 1]
  expect all_plans(crossed).filter(plan => crossed.is_best_at(plan, prices)) == [[1, 0]]
  expect not crossed.is_best_at([1, 0], [1, 1])
}

test "the check refuses a plan that lacks a ewe or a price, or has a ram that isn't there" {
  prices: List<Cost> = [5 * score_cost + 1, 1]
  expect not crossed.is_best_at([1], prices)
  expect not crossed.is_best_at([1, 0], prices[..1])
  expect not crossed.is_best_at([2, 0], prices)
}

test "no prices get a worse plan past the check" (seed: u64) {
  var rng = random.new(seed)
  choices = random_choices(seed, 3, 2)
  (plans, best) = (all_plans(choices), best_marks(choices))
  for _ in 0..50 {
    prices = choices.capacities.map(_ => {
      unplaced_cost * rng.below(2) + score_cost * (rng.below(3) - 1) + rng.below(7)
    })

    for plan in plans {
      if choices.is_best_at(plan, prices) { expect marks_of(choices, plan) == best }
    }
  }
}
