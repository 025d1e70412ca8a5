// Shares a flock's ewes out among its rams.
import parallel
import ./flock { Flock, Id }
import ./pairings { Pairings }
import ./pedigree { Pedigree }
import ./placing
import ./plan_book { Capacity, ChosenRam }
import ./puzzle { Clash, Puzzle, mob_size }
import ./ram_index { RamIndex }
import ./score { Limit, Score }

// Rams and ewes are both in tag order, so the order of the records can't decide a tie.
pub type Plan {
  pub readonly index: RamIndex,
  pub readonly ewes: List<Id>,
  pub readonly puzzle: Puzzle,
  pub readonly places: List<u32?>,  // By ewe. It has her ram's position in `index.rams`.
}
  claim @puzzle.ewe_count == @ewes.size and @puzzle.capacities.size == @index.rams.size
  claim @puzzle.is_best(@places) and @puzzle.wastes_no_room(@places)

// A choice that no plan can keep.
pub type RefusedChoice { ewe: Text, ram: ChosenRam, clash: Clash, limit: Limit }

pub RefusedChoice is Shown {
  fn text(self) -> Text {
    var out = "line {@ram.line_number}: "
    match @clash {
      :above_limit(total) => {
        out.add("ewe {@ewe} and her chosen ram {@ram.tag} score ")
        score.add_with_percent(edit out, total)
        out.add(", which is above the limit of {@limit}")
      }
      :over_capacity(count, capacity) => {
        out.add("ram {@ram.tag} is chosen for {count.with_noun("ewe")}, ")
        out.add("but his capacity is {capacity.with_commas()}")
      }
    }

    out
  }
}

// `own` has the capacities that the book gives, by tag. Every other ram has the `usual` one.
// `chosen` is by the ewe's tag, and its rams have to be up for mating.
pub fn Plan.new(
  flock: Flock,
  limit: Limit,
  usual: Capacity,
  own: Map<Text, Capacity>,
  chosen: Map<Text, ChosenRam>,
) -> Plan {
  // It's chosen for just the animals that are up for mating, by their scores and the breeder's
  // limit.
  claim if succeeds {
    identical(result.index.flock, flock)
      and flock.proposes_just(:ram, result.index.rams)
      and flock.proposes_just(:ewe, result.ewes)
  }

  claim if succeeds {
    every at, ewe in result.ewes {
      every ram in 0..result.index.rams.size {
        result.puzzle.score(at, ram) == result.index.pair(ram, ewe).score()
      }
    }
  }

  claim if succeeds {
    every each: Score { (each <= result.puzzle.highest) == limit.admits(each) }
  }

  // No pair is above the limit, and no ram is over his own capacity.
  claim if succeeds {
    every at, place in result.places {
      if place is some(ram) {
        limit.admits(result.index.pair(ram, result.ewes[at]).score())
      }
    }
  }

  claim if succeeds {
    every at, ram in result.index.rams {
      result.puzzle.capacities[at] == (own.get(flock.tag(ram)) else usual)
        and mob_size(result.places, at) <= result.puzzle.capacities[at]
    }
  }

  // A ewe with a chosen ram gets him, and no other ewe is tied to a ram.
  claim if succeeds {
    every at, ewe in result.ewes {
      if chosen.get(flock.tag(ewe)) is some(hers) {
        result.places[at] is some(ram)
          and flock.tag(result.index.rams[ram]) == hers.tag
          and result.puzzle.chosen[at] == ram
      } else {
        result.puzzle.chosen[at] is none
      }
    }
  }

  // It's only refused for a clash.
  claim if fails { Puzzle.first_clash returned some(_) }

  index = RamIndex.new(flock, flock.proposed(:ram))
  ewes = flock.proposed(:ewe)
  puzzle = Puzzle {
    ewe_count: u32(ewes.size),
    capacities: index.rams.map(ram => own.get(flock.tag(ram)) else usual),
    highest: limit.highest_score(),
    chosen: chosen_positions(flock, index.rams, ewes, chosen),
    scores: all_scores(flock, index, ewes),
  }

  if puzzle.first_clash() is some((at, clash)) {
    ewe = flock.tag(ewes[at])
    ram = chosen.get(ewe) else panic("only a chosen ram can clash")
    fail RefusedChoice { ewe, ram, clash, limit }
  }

  places = placing.best_plan(puzzle)
  Plan { index, ewes, puzzle, places }
}

// Returns the position in `rams` of each ewe's chosen ram, or none if she has none.
fn chosen_positions(
  flock: Flock,
  rams: [Id],
  ewes: [Id],
  chosen: Map<Text, ChosenRam>,
) -> List<u32?> {
  tags = rams.map(ram => flock.tag(ram))
  ewes.map(ewe => {
    chosen.get(flock.tag(ewe)).map(ram => u32(tags.find(ram.tag) else panic("he's up for mating")))
  })
}

// The cores score this many ewes between them at a time, so that few scores are held twice.
const ewes_per_round = 1 << 10

fn all_scores(flock: Flock, index: RamIndex, ewes: [Id]) -> List<u32> {
  proved require identical(index.flock, flock)
  claim are_scores(result, index, ewes)

  var scores = List<u32>()
  scores.reserve_exact(ewes.size * index.rams.size)
  var done = 0
  while done < ewes.size {
    round = ewes[done..].first_items(ewes_per_round)
    for at, hers in parallel.map(round, ewe => her_scores(flock, index, ewe)) {
      invariant are_scores(scores, index, ewes[..done + at])

      scores.extend(hers)
    }

    done += round.size
  }

  scores
}

spec fn are_scores(scores: [u32], index: RamIndex, ewes: [Id]) -> Bool {
  scores.size == ewes.size * index.rams.size and every at, ewe in ewes {
    every ram in 0..index.rams.size {
      scores.get(at * index.rams.size + ram) is some(each) and each == index.pair(ram, ewe).score()
    }
  }
}

fn her_scores(flock: Flock, index: RamIndex, ewe: Id) -> List<u32> {
  proved require identical(index.flock, flock)
  claim index.are_scores(result, ewe)

  var pairings = Pairings(index)
  pairings.score(index, Pedigree(flock, ewe))
  pairings.scores
}

// Returns a ewe's score with her ram, or none if she's unplaced.
pub fn Plan.score_of(self, ewe: Size) -> Score? { Score(@puzzle.scores_of(ewe)[try @places[ewe]]) }

pub fn Plan.has_suitable_ram(self, ewe: Size) -> Bool {
  claim result == any ram in 0..@index.rams.size { @puzzle.score(ewe, ram) <= @puzzle.highest }

  @puzzle.scores_of(ewe).any(each => each <= @puzzle.highest)
}

// The ewes of each ram, and those that have none, as positions in `Plan.ewes` and in its order.
pub data Groups { mobs: List<List<Size>>, unplaced: List<Size> }

pub spec fn is_group(group: [Size], places: [u32?], ram: Int?) -> Bool {
  every ewe: Size {
    belongs = ewe < places.size
      and if places[ewe] is some(his) { ram == Int(his) } else { ram is none }
    group.count_of(ewe) == Int(belongs)
  }
}

pub fn Plan.groups(self) -> Groups {
  // Each ewe is listed once, with her own ram or as unplaced, and no other is listed.
  claim result.mobs.size == @index.rams.size
  claim every ram, mob in result.mobs { is_group(mob, @places, ram) }
  claim is_group(result.unplaced, @places, none)

  var mobs = List.filled(@index.rams.size, List<Size>()), unplaced = List<Size>()
  for ewe, place in @places {
    invariant every ram, mob in mobs { is_group(mob, @places[..ewe], ram) }

    if place is some(ram) { mobs[ram].push(ewe) } else { unplaced.push(ewe) }
  }

  Groups { mobs, unplaced }
}
