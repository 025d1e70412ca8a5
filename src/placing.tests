import graph
import ./plain_plans { Marks, best_marks, marks_of, random_puzzle, with_chosen_rams }
import ./plan_book { Capacity }
import ./score { whole }

fn plan_for(capacities: [Int], highest: Int, rows: [List<u32>]) -> List<u32?> {
  best_plan(Puzzle {
    ewe_count: u32(rows.size),
    capacities: capacities.map(each => Capacity(each)),
    highest,
    chosen: List<u32?>.filled(rows.size, none),
    scores: rows.join([]),
  })
}

test "one more ewe is placed, even if every score then has to be the highest there is" {
  rows = List.filled_by(50, ewe => List.filled_by(50, ram => {
    u32(if ram == ewe { whole - 1 } else if ram == ewe + 1 { 0 } else { whole })
  }))

  expect plan_for(List.filled(50, 1), whole - 1, rows) == List.filled_by(50, ewe => some(u32(ewe)))
}

test "the least difference in score outweighs the most uneven mobs" {
  expect plan_for([5000, 5000], 1, List.filled(5000, [0, 1])).all(place => place == 0)
}

test "a ewe that was placed gives way to a later one with a lower score" {
  expect plan_for([1], 9, [[3], [2], [4]]) == [none, 0, none]
}

test "no plan of a small flock is better" (seed: u64) {
  for more in 0..10 {
    puzzle = random_puzzle(seed +% u64(more), 5, 3)
    expect marks_of(puzzle, best_plan(puzzle)) == best_marks(puzzle)
  }
}

test "no plan of a small flock that keeps the same chosen rams is better" (seed: u64) {
  for more in 0..10 {
    puzzle = with_chosen_rams(seed +% u64(more), random_puzzle(seed +% u64(more), 5, 3))
    expect marks_of(puzzle, best_plan(puzzle)) == best_marks(puzzle)
  }
}

// Asks the library for a flow from ewes to rams. A ram's nth ewe adds 2n - 1 to his square. A ewe
// with a chosen ram has one of his first places to herself.
fn marks_by_flow(puzzle: Puzzle) -> Marks {
  (ewes, rams) = (Int(puzzle.ewe_count), puzzle.capacities.size)
  (source, sink, weight) = (ewes + rams, ewes + rams + 1, ewes * ewes + 1)
  var edges = List<(Int, Int, Int)>(), taken = List.filled(rams, 0)
  for ewe in 0..ewes {
    edges.push((source, ewe, 0))
    if puzzle.chosen[ewe] is some(ram) {
      taken[ram] += 1
      edges.push((ewe, sink, weight * puzzle.scores_of(ewe)[ram] + 2 * taken[ram] - 1))
      continue
    }

    for ram, each in puzzle.scores_of(ewe) {
      if each <= puzzle.highest { edges.push((ewe, ewes + ram, weight * each)) }
    }
  }

  for ram, capacity in puzzle.capacities {
    for n in taken[ram] + 1..=min(capacity, ewes) { edges.push((ewes + ram, sink, 2 * n - 1)) }
  }

  network = graph.Network.from_edges(sink + 1, edges.map(edge => (edge.0, edge.1)))
    else panic("each edge joins two nodes")
  costs = edges.map(edge => u32(edge.2))
  flow = network.min_cost_flow(source, sink, edges.map(_ => u32(1)), costs, ewes)
  cost = Int(flow.cost(costs))
  (ewes - flow.total, cost / weight, cost % weight)
}

test "a larger flock's plan is as good as the library's cheapest flow" (seed: u64) {
  // The library's costs have 32 bits, which leaves 16 for a score.
  var puzzle = random_puzzle(seed, 200, 25)
  if puzzle.scores.any(each => each >= 1 << 16) {
    puzzle = Puzzle {
      ..puzzle,
      highest: puzzle.highest >> 13,
      scores: puzzle.scores.map(each => each >> 13),
    }
  }

  expect marks_of(puzzle, best_plan(puzzle)) == marks_by_flow(puzzle)

  puzzle = with_chosen_rams(seed, puzzle)
  expect marks_of(puzzle, best_plan(puzzle)) == marks_by_flow(puzzle)
}
