// Finds the best plan, by the Hungarian method with a price for each ram.
//
// Ewes join one at a time, each by the cheapest *chain*. She goes to some ram, one of his ewes may
// move on to another, and so on, until a mob grows or a ewe is left unplaced. Prices then rise just
// enough that the plan so far passes `Puzzle.is_best_at`. That keeps each move's cost from being
// negative, so Dijkstra's method finds the next chain, and it only has to search the rams.
//
// A ewe with a chosen ram never moves, so she's in no Mob, and only counts toward his mob's size.
import ./mob { Change, Mob, barred }
import ./puzzle { Puzzle, Cost, growth_cost, score_cost, unplaced_cost }

// Returns each ewe's ram, or none if she's unplaced. `puzzle` must have no clash.
pub fn best_plan(puzzle: Puzzle) -> List<u32?> {
  // The search isn't proved. These hold because its answer is checked.
  claim puzzle.is_best(result) and puzzle.wastes_no_room(result)

  var yard = Yard(puzzle)
  for ewe in 0..puzzle.ewe_count {
    if puzzle.chosen[ewe] is none { yard.add(puzzle, ewe) }
  }

  var plan = puzzle.chosen
  for ram, each in yard.mobs {
    for ewe in each.ewes { plan[ewe] = u32(ram) }
  }

  if not puzzle.is_best_at(plan, yard.prices) { panic("each chain leaves the best plan so far") }
  plan
}

// The best plan for the ewes that have joined. Each list is by ram.
type Yard { mobs: List<Mob>, chosen_counts: List<Int>, prices: List<Cost> }

fn Yard.new(puzzle: Puzzle) -> Yard {
  ram_count = puzzle.capacities.size
  Yard {
    mobs: List.filled_by(ram_count, ram => Mob(ram)),
    chosen_counts: puzzle.chosen_counts(),
    prices: List.filled(ram_count, Cost(0)),
  }
}

fn Yard.add(edit self, puzzle: Puzzle, ewe: u32) {
  search = @search(puzzle, ewe)
  for ram in search.visited {
    @prices[ram] = search.cost - score_cost * search.changes[ram]
  }

  // The moves are made from the last to the first, so each fills the slot that the one before left.
  var place = search.end, free_slot: Size? = none
  while search.came_from[place] is some(ram) {
    slot = @mobs[ram].cheapest_to_move(place)
    @move(puzzle, @mobs[ram].ewes[slot], place, free_slot)
    (place, free_slot) = (ram, slot)
  }

  @move(puzzle, ewe, place, free_slot)
}

fn Yard.move(edit self, puzzle: Puzzle, ewe: u32, place: Size, free_slot: Size?) {
  edit mob = @mobs.get(place) else return  // She's unplaced, and no later chain can place her.
  if free_slot is some(slot) { mob.put(puzzle, slot, ewe) } else { mob.add(puzzle, ewe) }
}

// The cheapest chains that have been found for one ewe.
type Search {
  changes: List<Total>,    // By place. It has what the chain to there adds to the total score.
  came_from: List<Size?>,  // By place. It's none if she goes straight there.
  waiting: Heap<Visit> = Heap(),
  visited: List<Size> = [],

  // The cheapest whole chain ends at this place, and has this cost.
  end: Size,
  cost: Cost = unplaced_cost,
}

// With this change, a chain would cost more than leaving her unplaced. A real one's is always less.
const unreached = Int(2 * unplaced_cost / score_cost)

type Total = Int where -unreached <= it <= unreached

// A ram that a chain has reached. `cost` includes his price, and no chain through him costs less.
type Visit { cost: Cost, ram: Size }

fn is_cheaper(visit: Visit, other: Visit) -> Bool { visit.cost < other.cost }

fn Yard.search(self, puzzle: Puzzle, ewe: u32) -> Search {
  ram_count = @mobs.size
  var search = Search {
    changes: List.filled(ram_count + 1, Total(unreached)),
    came_from: List<Size?>.filled(ram_count + 1, none),
    end: ram_count,
  }

  var hers = List.filled(ram_count + 1, barred)
  mob.find_changes(edit hers, puzzle, ewe, 0)
  search.extend(self, puzzle, none, hers)
  while search.waiting.pop(is_cheaper) is some(Visit { cost, ram }) and cost < search.cost {
    // A cheaper chain may have reached him since.
    if cost > score_cost * search.changes[ram] + @prices[ram] { continue }

    search.visited.push(ram)
    if @mobs[ram].lowest_changes() is some(moves) { search.extend(self, puzzle, ram, moves) }
  }

  search
}

// Few moves make a chain cheaper, so this many are tested at once.
const moves_per_test = 32

// Tries one more move, from a ram or from the start. `moves` has its change for each place.
simd fn Search.extend(edit self, yard: Yard, puzzle: Puzzle, from: Size?, moves: [Change]) {
  so_far: Total = if from is some(ram) { @changes[ram] } else { 0 }
  for start in 0..moves.size by moves_per_test {
    end = min(start + moves_per_test, moves.size)
    if not shortens_any(so_far, moves[start..end], @changes[start..end]) { continue }

    for place in start..end {
      if shortens(so_far, moves[place], @changes[place]) {
        (@changes[place], @came_from[place]) = (so_far + moves[place], from)
        @reach(yard, puzzle, place)
      }
    }
  }
}

inline fn shortens(so_far: Total, change: Change, known: Total) -> Bool {
  (change != barred) & (so_far + change < known)
}

inline fn shortens_any(so_far: Total, moves: [Change], known: [Total]) -> Bool {
  require moves.size == known.size

  var found = 0
  for at, change in moves { found |= Int(shortens(so_far, change, known[at])) }
  found != 0
}

// The new chain to this place may end there, or go on by one of its ewes.
fn Search.reach(edit self, yard: Yard, puzzle: Puzzle, place: Size) {
  cost = score_cost * @changes[place]
  if yard.cost_to_end_at(puzzle, place) is some(last) and cost + last < @cost {
    (@end, @cost) = (place, cost + last)
  }

  if yard.prices.get(place) is some(price) and cost + price < @cost {
    @waiting.push(Visit { cost: cost + price, ram: place }, is_cheaper)
  }
}

// Returns none for a ram that's full.
fn Yard.cost_to_end_at(self, puzzle: Puzzle, place: Size) -> Cost? {
  mob = @mobs.get(place) else return unplaced_cost
  size = @chosen_counts[place] + mob.ewes.size
  if size < puzzle.capacities[place] { growth_cost(size) } else { none }
}
