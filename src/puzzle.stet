// Says which plans are allowed and which of them are best, and checks that a plan is one of those.
//
// Here a ram or a ewe is a position among those that are up for mating, and a plan is a list that
// has each ewe's ram, or none if she's unplaced. So no ewe can be in it twice.
part proofs/pricing

import ./plan_book { Capacity }
import ./score { Score, whole }

// All that decides which plans are allowed, and which are best.
pub data Puzzle {
  ewe_count: u32,
  capacities: List<Capacity>,  // By ram.
  highest: Score,              // The highest score that's suitable.
  chosen: List<u32?>,          // By ewe. It has the ram that the breeder chose for her, if any.

  // By ewe, and then by ram. As one list, it's refused at once if there's no memory for it.
  scores: List<u32>,
} where scores.size == Int(ewe_count) * capacities.size, chosen.size == ewe_count

pub spec fn Puzzle.score(self, ewe: Int, ram: Int) -> Int {
  @scores.get(ewe * @capacities.size + ram) else 0
}

pub fn Puzzle.scores_of(self, ewe: Size) -> [u32] {
  claim result.size == @capacities.size and every ram, each in result { each == @score(ewe, ram) }

  @scores[ewe * @capacities.size..][..@capacities.size]
}

// ## The rules

pub spec fn Puzzle.allows(self, plan: [u32?]) -> Bool {
  // No pair is above the limit.
  are_suitable = every ewe, place in plan {
    if place is some(ram) { ram < @capacities.size and @score(ewe, ram) <= @highest }
  }

  // No ram is over his capacity.
  have_room = every ram, capacity in @capacities { mob_size(plan, ram) <= capacity }

  plan.size == @ewe_count and are_suitable and have_room and keeps_chosen(plan, @chosen)
}

// Each ewe that has a chosen ram is in his mob.
pub spec fn keeps_chosen(plan: [u32?], chosen: [u32?]) -> Bool {
  plan.size == chosen.size and every ewe, ram in chosen { ram is none or plan[ewe] == ram }
}

pub spec fn mob_size(plan: [u32?], ram: Int) -> Int {
  plan.count(place => place is some(his) and his == ram)
}

pub spec fn placed_count(plan: [u32?]) -> Int { plan.count(place => place is not none) }

pub spec fn Puzzle.total_score(self, plan: [u32?]) -> Int {
  range_list(0, plan.size).sum(ewe => if plan[ewe] is some(ram) { @score(ewe, ram) } else { 0 })
}

pub spec fn Puzzle.sum_of_squares(self, plan: [u32?]) -> Int {
  range_list(0, @capacities.size).sum(ram => mob_size(plan, ram) * mob_size(plan, ram))
}

// The breeder's three tests, in order.
pub spec fn Puzzle.prefers(self, plan: [u32?], other: [u32?]) -> Bool {
  if placed_count(plan) != placed_count(other) {
    placed_count(plan) > placed_count(other)
  } else if @total_score(plan) != @total_score(other) {
    @total_score(plan) < @total_score(other)
  } else {
    @sum_of_squares(plan) < @sum_of_squares(other)
  }
}

pub spec fn Puzzle.is_best(self, plan: [u32?]) -> Bool {
  @allows(plan) and every other: List<u32?> {
    if @allows(other) { not @prefers(other, plan) }
  }
}

pub spec fn Puzzle.wastes_no_room(self, plan: [u32?]) -> Bool {
  every ewe, place in plan {
    every ram, capacity in @capacities {
      if place is none and @score(ewe, ram) <= @highest { mob_size(plan, ram) == capacity }
    }
  }
}

// ## Chosen rams that no plan can keep

// Why a ewe can't have her chosen ram. `count` is the number of ewes that he was chosen for.
pub type Clash = above_limit(total: Score) | over_capacity(count: Int, capacity: Capacity)

// Returns the first ewe whose choice has a clash, with that clash.
pub fn Puzzle.first_clash(self) -> (Size, Clash)? {
  // There's a clash just when no plan is allowed. Otherwise the chosen pairs alone make one.
  claim if result is none {
    @allows(@chosen)
  } else {
    every plan: List<u32?> { not @allows(plan) }
  }

  counts = @chosen_counts()
  for ewe, hers in @chosen {
    ram = hers else continue
    (total, capacity) = (@scores_of(ewe)[ram], @capacities[ram])
    if total > @highest { return (ewe, :above_limit(total)) }
    if counts[ram] > capacity { return (ewe, :over_capacity(counts[ram], capacity)) }
  }

  none
}

// ## The check

// The three tests make one cost: `unplaced_cost` for each unplaced ewe, `score_cost` for each unit
// of a score, and the square of each mob's size. There are fewer than 2^32 ewes, so each of those
// outweighs all that the later ones can add up to.
pub type Cost = i128

pub const score_cost: Cost = 1 << 64
pub const unplaced_cost: Cost = score_cost * whole * (1 << 32)

// What one more ewe adds to the square of a mob's size.
pub fn growth_cost(size: Int) -> Cost { 2 * Cost(size) + 1 }

// Suppose that a ewe pays a ram's price on top of her own cost, and that he earns it. If no ewe and
// no ram could do better alone at these prices, then no plan costs less, since the payments cancel.
// A ewe can't leave her chosen ram, and he can't give her up.
pub fn Puzzle.is_best_at(self, plan: [u32?], prices: [Cost]) -> Bool {
  claim if result { @is_best(plan) }

  // No ewe is left out while a ram that suits her has room.
  claim if result { @wastes_no_room(plan) }

  if plan.size != @ewe_count or prices.size != @capacities.size { return false }

  for ewe, place in plan {
    invariant every done in 0..ewe { @suits_ewe(done, plan[done], prices) }

    if not @is_best_for_ewe(ewe, place, prices) { return false }
  }

  chosen_counts = @chosen_counts()
  for ram, size in mob_sizes(plan, prices.size) {
    if not is_best_for_ram(size, chosen_counts[ram], @capacities[ram], prices[ram]) { return false }
  }

  proof settled_plan_is_best(self, plan, prices)
  true
}

fn Puzzle.is_best_for_ewe(self, ewe: Size, place: u32?, prices: [Cost]) -> Bool {
  proved require prices.size == @capacities.size
  claim if result { @suits_ewe(ewe, place, prices) }

  scores = @scores_of(ewe)
  var paid = unplaced_cost
  if place is some(ram) {
    if ram >= scores.size or scores[ram] > @highest { return false }
    paid = score_cost * scores[ram] + prices[ram]
  }

  if @chosen[ewe] is not none { return place == @chosen[ewe] }

  paid <= unplaced_cost
    and every ram, each in scores { each > @highest or paid <= score_cost * each + prices[ram] }
}

fn is_best_for_ram(size: Int, chosen_count: Int, capacity: Capacity, price: Cost) -> Bool {
  size <= capacity
    and (size == capacity or price <= growth_cost(size))
    and (size == chosen_count or price >= growth_cost(size - 1))
}

// Returns how many ewes each ram was chosen for.
pub fn Puzzle.chosen_counts(self) -> List<Int> { mob_sizes(@chosen, @capacities.size) }

fn mob_sizes(plan: [u32?], ram_count: Size) -> List<Int> {
  claim result.size == ram_count and every ram, size in result { size == mob_size(plan, ram) }

  var sizes = List.filled(ram_count, 0)
  for place in plan {
    if place is some(ram) { sizes[ram] += 1 }
  }

  sizes
}
