import random
import ./book
import ./model
import ./plain_plans { best_marks, marks_of }
import ./samples { book_with, flock_of, limit_of, random_sheep }
import ./score { whole }

test "a flock's plan is the best by the model's scores, each ram's own capacity and any choices" (
  seed: u64,
) {
  var rng = random.new(seed), own = Map<Text, Capacity>()
  all = random_sheep(seed, 20)
  (rams, ewes) = ([14, 16, 18].sorted_by(at => all[at].tag[..]), [11, 13, 15, 17, 19])
  text = book_with(all, "mate", at => if rams.has(at) or ewes.has(at) { "y" } else { "n" })

  (sixteenths, usual) = (rng.below(9), 1 + rng.below(3))
  var capacities = List.filled(rams.size, Capacity(usual)), scores = List<u32>()
  for at, ram in rams {
    if rng.below(2) == 0 { continue }
    capacities[at] = rng.below(5)
    own[all[ram].tag] = capacities[at]
  }

  ewes_by_tag = ewes.sorted_by(at => all[at].tag[..])
  for ewe in ewes_by_tag {
    for ram in rams {
      units = (model.path_score(all, ram, ewe, 6) * F64(whole)).to_int() else panic("it's finite")
      scores.push(u32(units))
    }
  }

  // These may be above the limit, or over a capacity.
  var chosen = List<u32?>.filled(5, none), by_tag = Map<Text, ChosenRam>()
  for _ in 0..each(0, 1, 3) {
    (ewe, ram) = (rng.below(5), rng.below(3))
    chosen[ewe] = u32(ram)
    by_tag[all[ewes_by_tag[ewe]].tag] = ChosenRam { line_number: 1, tag: all[rams[ram]].tag }
  }

  expected = Puzzle { ewe_count: 5, capacities, highest: sixteenths * whole / 16, chosen, scores }
  (flock, limit) = (book.parse(text, []), limit_of("{sixteenths}/16"))
  if best_marks(expected) is some(best) {
    expect marks_of(expected, Plan(flock, limit, usual, own, by_tag).places) == best
  } else {
    expect Plan(flock, limit, usual, own, by_tag) fails RefusedChoice
  }
}

test "a plan says why each ewe is unplaced, and has her in just one group" {
  flock = flock_of("R - -; E1 R -; E2 - E1; E3 - -; E4 - E2")
  plan = Plan(flock, limit_of("2/16"), 2, Map(), Map())
  expect plan.groups() == Groups { mobs: [[2, 3]], unplaced: [0, 1] }
  expect List.filled_by(4, ewe => plan.score_of(ewe)) == [none, none, 0, whole / 16]
  expect not plan.has_suitable_ram(0) and plan.has_suitable_ram(1)
}

test "ewes that take several rounds to score each get their own scores" {
  ewes = List.filled_by(2 * ewes_per_round + 1, n => "E{n} R{n % 3} -")
  plan = Plan(flock_of("R0 - -; R1 - -; {ewes.join(";")}"), limit_of("0"), 1, Map(), Map())
  for ewe in 0..ewes.size {
    expect plan.puzzle.scores_of(ewe) == [0, 1].map(ram => u32(Int(ewe % 3 == ram) * whole / 4))
  }
}
