import random
import ./plain_plans { all_plans, best_marks, marks_of, random_puzzle, with_chosen_rams }

// The second ewe only suits the first ram.
const crossed = Puzzle {
  ewe_count: 2,
  capacities: [1, 1],
  highest: 5,
  chosen: [none, none],
  scores: [0, 5, 1, 6],
}

test "the check takes the best plan at the right prices, and no other plan" {
  prices: List<Cost> = [5 * score_cost + 1, 1]
  expect all_plans(crossed).filter(plan => crossed.is_best_at(plan, prices)) == [[1, 0]]
  expect not crossed.is_best_at([1, 0], [1, 1])
}

test "the check refuses a plan that lacks a ewe or a price, or has a ram that isn't there" {
  prices: List<Cost> = [5 * score_cost + 1, 1]
  expect not crossed.is_best_at([1], prices)
  expect not crossed.is_best_at([1, 0], prices[..1])
  expect not crossed.is_best_at([2, 0], prices)
}

test "the check refuses a plan that moves a ewe from her chosen ram, or leaves her out" {
  puzzle = Puzzle { ..crossed, chosen: [0, none] }
  prices: List<Cost> = [unplaced_cost, 0]
  expect all_plans(puzzle).filter(plan => puzzle.is_best_at(plan, prices)) == [[0, none]]
  expect not puzzle.is_best_at([1, 0], [5 * score_cost + 1, 1])
}

test "no prices get a worse plan past the check" (seed: u64) {
  var rng = random.new(seed)
  free = random_puzzle(seed, 3, 2)
  puzzle = each(free, with_chosen_rams(seed, free))
  (plans, best) = (all_plans(puzzle), best_marks(puzzle))
  for _ in 0..50 {
    prices = puzzle.capacities.map(_ => {
      unplaced_cost * rng.below(2) + score_cost * (rng.below(3) - 1) + rng.below(7)
    })

    for plan in plans {
      if puzzle.is_best_at(plan, prices) { expect marks_of(puzzle, plan) == best }
    }
  }
}

test "a chosen ram clashes if he's above the limit or over his capacity, but not if he's at them" {
  expect Puzzle { ..crossed, chosen: [1, 0] }.first_clash() is none
  expect Puzzle { ..crossed, chosen: [0, 1] }.first_clash() == (1, :above_limit(6))
  expect Puzzle { ..crossed, chosen: [0, 0] }.first_clash() == (0, :over_capacity(2, 1))
}

test "there's a clash just when no plan can keep the chosen rams" (seed: u64) {
  free = random_puzzle(seed, 3, 3)
  for chosen in all_plans(free) {
    puzzle = Puzzle { ..free, chosen }
    expect (puzzle.first_clash() is not none) == (best_marks(puzzle) is none)
  }
}
