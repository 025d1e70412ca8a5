// Shares a flock's ewes out among its rams.
import parallel
import ./choices { Choices }
import ./flock { Flock, Id }
import ./pairings { Pairings }
import ./pedigree { Pedigree }
import ./placing
import ./ram_index { RamIndex }
import ./records { Capacity }
import ./score { Limit, Score }

// Rams and ewes are both in tag order, so the order of the records can't decide a tie.
pub type Plan {
  pub readonly index: RamIndex,
  pub readonly ewes: List<Id>,
  pub readonly choices: Choices,
  pub readonly places: List<u32?>,  // By ewe. It has her ram's position in `index.rams`.
}

// `own` has the capacities that the book gives, by tag. Every other ram has the `usual` one.
pub fn Plan.new(flock: Flock, limit: Limit, usual: Capacity, own: Map<Text, Capacity>) -> Plan {
  index = RamIndex.new(flock, flock.proposed(:ram))
  ewes = flock.proposed(:ewe)
  choices = Choices {
    ewe_count: u32(ewes.size),
    capacities: index.rams.map(ram => own.get(flock.tag(ram)) else usual),
    highest: limit.highest_score(),
    scores: all_scores(flock, index, ewes),
  }

  places = placing.best_plan(choices)
  Plan { index, ewes, choices, places }
}

// The cores score this many ewes between them at a time, so that few scores are held twice.
const ewes_per_round = 1 << 10

fn all_scores(flock: Flock, index: RamIndex, ewes: [Id]) -> List<u32> {
  var scores = List<u32>()
  scores.reserve_exact(ewes.size * index.rams.size)
  for round in ewes.chunks(ewes_per_round) {
    for hers in parallel.map(round, ewe => her_scores(flock, index, ewe)) { scores.extend(hers) }
  }

  scores
}

fn her_scores(flock: Flock, index: RamIndex, ewe: Id) -> List<u32> {
  var pairings = Pairings(index)
  pairings.score(index, Pedigree(flock, ewe))
  pairings.scores
}

// Returns a ewe's score with her ram, or none if she's unplaced.
pub fn Plan.score_of(self, ewe: Size) -> Score? { Score(@choices.scores_of(ewe)[try @places[ewe]]) }

pub fn Plan.has_suitable_ram(self, ewe: Size) -> Bool {
  @choices.scores_of(ewe).any(each => each <= @choices.highest)
}

// The ewes of each ram, and those that have none, as positions in `Plan.ewes` and in its order.
pub data Groups { mobs: List<List<Size>>, unplaced: List<Size> }

pub fn Plan.groups(self) -> Groups {
  var mobs = List.filled(@index.rams.size, List<Size>()), unplaced = List<Size>()
  for ewe, place in @places {
    if place is some(ram) { mobs[ram].push(ewe) } else { unplaced.push(ewe) }
  }

  Groups { mobs, unplaced }
}
