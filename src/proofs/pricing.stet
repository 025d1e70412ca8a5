// Why a plan is the best if, at some prices, no ewe and no ram could do better alone.
part of puzzle

spec fn price_of(prices: [Cost], place: u32?) -> Int {
  if place is some(ram) { prices.get(ram) else 0 } else { 0 }
}

spec fn Puzzle.own_cost(self, ewe: Int, place: u32?) -> Int {
  if place is some(ram) { score_cost * @score(ewe, ram) } else { unplaced_cost }
}

spec fn Puzzle.suits_ewe(self, ewe: Int, place: u32?, prices: [Cost]) -> Bool {
  paid = @own_cost(ewe, place) + price_of(prices, place)
  is_suitable = if place is some(ram) { ram < prices.size and @score(ewe, ram) <= @highest }
  is_cheapest = paid <= unplaced_cost and every ram, price in prices {
    if @score(ewe, ram) <= @highest { paid <= score_cost * @score(ewe, ram) + price }
  }

  is_suitable and if @chosen.get(ewe) is some(some(ram)) { place == ram } else { is_cheapest }
}

spec fn suits_ram(size: Int, chosen_count: Int, capacity: Int, price: Int) -> Bool {
  0 <= size <= capacity
    and (size == capacity or price <= 2 * size + 1)
    and (size == chosen_count or price >= 2 * size - 1)
}

spec fn Puzzle.is_settled(self, plan: [u32?], prices: [Cost]) -> Bool {
  plan.size == @ewe_count
    and prices.size == @capacities.size
    and (every ewe, place in plan { @suits_ewe(ewe, place, prices) })
    and every ram, price in prices {
      suits_ram(mob_size(plan, ram), mob_size(@chosen, ram), @capacities[ram], price)
    }
}

// ## What the ewes pay, the rams earn

spec fn earnings(plan: [u32?], prices: [Cost], end: Int) -> Int {
  range_list(0, end).sum(ram => (prices.get(ram) else 0) * mob_size(plan, ram))
}

spec fn payments(plan: [u32?], prices: [Cost]) -> Int { plan.sum(place => price_of(prices, place)) }

proof fn one_rams_earnings(plan: [u32?], prices: [Cost], ram: Int) {
  require 0 <= ram < prices.size
  claim payments(plan, prices[..ram + 1])
    == payments(plan, prices[..ram]) + prices[ram] * mob_size(plan, ram)

  if plan.size > 0 { one_rams_earnings(plan[..plan.size - 1], prices, ram) }
}

proof fn payments_are_earned(plan: [u32?], prices: [Cost], end: Int) {
  require 0 <= end <= prices.size
  decreases end
  claim payments(plan, prices[..end]) == earnings(plan, prices, end)

  if end > 0 {
    payments_are_earned(plan, prices, end - 1)
    one_rams_earnings(plan, prices, end - 1)
  }
}

// ## No other plan costs less

spec fn Puzzle.ewes_cost(self, plan: [u32?]) -> Int {
  unplaced_cost * (plan.size - placed_count(plan)) + score_cost * @total_score(plan)
}

proof fn ewes_pay_no_less(puzzle: Puzzle, plan: [u32?], other: [u32?], prices: [Cost]) {
  require plan.size == other.size
  require every ewe, place in plan { puzzle.suits_ewe(ewe, place, prices) }
  require every ewe, place in other {
    if place is some(ram) {
      ram < prices.size and puzzle.score(ewe, ram) <= puzzle.highest
    }
  }

  require every ewe, place in other {
    if puzzle.chosen.get(ewe) is some(some(ram)) { place == ram }
  }

  claim puzzle.ewes_cost(plan) + payments(plan, prices)
    <= puzzle.ewes_cost(other) + payments(other, prices)

  if plan.size > 0 {
    ewes_pay_no_less(puzzle, plan[..plan.size - 1], other[..plan.size - 1], prices)
    one_more_ewe(puzzle, plan)
    one_more_ewe(puzzle, other)
  }
}

proof fn one_more_ewe(puzzle: Puzzle, plan: [u32?]) {
  require plan.size > 0
  claim puzzle.ewes_cost(plan)
    == puzzle.ewes_cost(plan[..plan.size - 1]) + puzzle.own_cost(plan.size - 1, plan[plan.size - 1])
}

proof fn ram_does_no_better(size: Int, other: Int, chosen_count: Int, capacity: Int, price: Int) {
  require suits_ram(size, chosen_count, capacity, price), chosen_count <= other <= capacity
  claim size * size - price * size <= other * other - price * other

  // This is the difference between the two sides, and its factors never have opposite signs.
  prove (other - size) * (other + size - price) >= 0
}

spec fn squares(plan: [u32?], end: Int) -> Int {
  range_list(0, end).sum(ram => mob_size(plan, ram) * mob_size(plan, ram))
}

proof fn rams_do_no_better(puzzle: Puzzle, plan: [u32?], other: [u32?], prices: [Cost], end: Int) {
  require puzzle.is_settled(plan, prices), puzzle.allows(other), 0 <= end <= prices.size
  decreases end
  claim squares(plan, end) - earnings(plan, prices, end)
    <= squares(other, end) - earnings(other, prices, end)

  if end > 0 {
    ram = end - 1
    rams_do_no_better(puzzle, plan, other, prices, ram)
    ram_does_no_better(
      mob_size(plan, ram),
      mob_size(other, ram),
      mob_size(puzzle.chosen, ram),
      puzzle.capacities[ram],
      prices[ram],
    )
  }
}

// ## Each test outweighs the later ones

spec fn placed_below(plan: [u32?], end: Int) -> Int {
  plan.count(place => place is some(ram) and ram < end)
}

proof fn squares_are_bounded(plan: [u32?], end: Int) {
  require end >= 0, plan.size < 1 << 32
  decreases end
  claim 0 <= squares(plan, end) <= (1 << 32) * placed_below(plan, end)

  if end > 0 {
    squares_are_bounded(plan, end - 1)
    size = mob_size(plan, end - 1)
    prove 0 <= size * size <= (1 << 32) * size
  }
}

proof fn total_is_bounded(puzzle: Puzzle, plan: [u32?]) {
  require puzzle.allows(plan)
  claim 0 <= puzzle.total_score(plan) <= whole * plan.size
}

proof fn no_plan_is_preferred(puzzle: Puzzle, plan: [u32?], other: [u32?], prices: [Cost]) {
  require puzzle.is_settled(plan, prices), puzzle.allows(other)
  claim not puzzle.prefers(other, plan)

  ewes_pay_no_less(puzzle, plan, other, prices)
  rams_do_no_better(puzzle, plan, other, prices, prices.size)
  payments_are_earned(plan, prices, prices.size)
  payments_are_earned(other, prices, prices.size)

  // The payments cancel, and leave just the two plans' costs.
  prove puzzle.ewes_cost(plan) + puzzle.sum_of_squares(plan)
    <= puzzle.ewes_cost(other) + puzzle.sum_of_squares(other)

  squares_are_bounded(plan, prices.size)
  squares_are_bounded(other, prices.size)
  total_is_bounded(puzzle, plan)
}

proof fn settled_plan_is_best(puzzle: Puzzle, plan: [u32?], prices: [Cost]) {
  require puzzle.is_settled(plan, prices)
  claim puzzle.is_best(plan) and puzzle.wastes_no_room(plan)

  prove every other: List<u32?> {
    if puzzle.allows(other) { not puzzle.prefers(other, plan) }
  } by {
    no_plan_is_preferred(puzzle, plan, other, prices)
  }
}
