// Decides which rams suit a ewe, and in what order.
import ./descent { max_generations }
import ./flock { Flock, Id }
import ./kinship { Chart, Inbreeding }
import ./pedigree { Gap }
import ./score { Limit, Score }

// A ram or a ewe, with all that's needed to pair it.
pub data Mate { tag: Text, chart: Chart, gaps: List<Gap> }

pub fn Mate.new(flock: Flock, inbreeding: Inbreeding, id: Id) -> Mate {
  Mate { tag: flock.tag(id), chart: inbreeding.chart(flock, id), gaps: pedigree.gaps(flock, id) }
}

fn Mate.complete_generations(self) -> Int {
  if @gaps.first() is some(nearest) { nearest.generation - 1 } else { max_generations }
}

// `ram` is a position in the list of rams.
pub data Suggestion { ram: Size, score: Score }

// Returns the rams that are within the limit, with the lowest score first. A ram with no records
// scores 0 with anyone, so ties go to the one with more complete generations.
pub fn suitable_rams(rams: [Mate], ewe: Mate, limit: Limit) -> List<Suggestion> {
  // Each suggestion has that pair's own score, which isn't above the limit.
  claim every suggestion in result {
    suggestion.ram < rams.size
      and suggestion.score == kinship.pair_score(rams[suggestion.ram].chart, ewe.chart)
      and suggestion.score * limit.denominator <= limit.numerator * score.whole
  }

  // No ram within the limit is left out.
  claim every at, ram in rams {
    if limit.allows(kinship.pair_score(ram.chart, ewe.chart)) {
      any suggestion in result { suggestion.ram == at }
    }
  }

  var suggestions = List<Suggestion>()
  for at, ram in rams {
    pair_score = kinship.pair_score(ram.chart, ewe.chart)
    if limit.allows(pair_score) { suggestions.push(Suggestion { ram: at, score: pair_score }) }
  }

  suggestions.sort_by(each => (each.score, -rams[each.ram].complete_generations()))
  suggestions
}
