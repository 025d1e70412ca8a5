// Scores a pair by the inbreeding of their lamb, with Wright's path method.
//
// A line from the ram and a line from the ewe make a *join* if they end at the same ancestor, and
// have no other animal in common. If they're m and n steps long, the join adds
// (1/2)^(m + n + 1) * (1 + F) to the score, where F is the ancestor's own inbreeding.
import parallel
import ./ancestor_table { AncestorTable }
import ./descent { Fan, Generations, Line, Parent, max_generations }
import ./flock { Flock, Id }
import ./pedigree
import ./score { Score, whole }

// One animal's pedigree, made ready to be compared with many others.
pub type Chart { entries: List<Entry>, ancestors: AncestorTable }

type Entry { line: Line, animal: Id, inbreeding: Score }

pub fn Chart.lines_to(self, ancestor: Id) -> List<Line> {
  @entries.filter(entry => entry.animal == ancestor).map(entry => entry.line)
}

// All the joins that one of the ram's lines makes, and what they add to the score.
pub data Joins { ancestor: Id, inbreeding: Score, ram_line: Line, ewe_lines: Fan, score: Score }

pub fn pair_score(ram: Chart, ewe: Chart) -> Score {
  var total: Score = 0
  each_join(ram, ewe, joins => { total += joins.score })
  total
}

// The part of a pair's score that comes through one ancestor.
pub data Share { ancestor: Id, score: Score }

// Returns the largest share first, and equal ones in tag order.
pub fn shares(flock: Flock, ram: Chart, ewe: Chart) -> List<Share> {
  var found = List<Share>()
  each_join(ram, ewe, joins => {
    if joins.score == 0 { return }
    if edit found.first_where(share => share.ancestor == joins.ancestor) is some(share) {
      share.score += joins.score
    } else {
      found.push(Share { ancestor: joins.ancestor, score: joins.score })
    }
  })

  found.sort_by(share => {
    tag = flock.tag(share.ancestor)
    (-share.score, tag.size, tag)
  })

  found
}

// Each of the ram's lines is tested against all of the ewe's at once, so a pair takes at most 127
// steps, however inbred the flock is. A line that joins nothing is visited too, with a score of 0,
// which is quicker than a branch to skip it.
pub inline fn each_join(ram: Chart, ewe: Chart, visit: fn(Joins)) {
  // For each of the ram's lines, the ewe's lines that pass through any animal on it. The item at 0
  // stays empty, and stands for what comes before the ram himself.
  var crossed = [Fan(0); descent.bits_bound]
  for entry in ram.entries {
    overlapping = crossed[entry.line.bits >> 1]
    hers = ewe.ancestors.get(entry.animal)
    crossed[entry.line.bits] = overlapping | hers.fan
    ewe_lines = hers.fan & ~overlapping

    // The side that's nearer to the ancestor sees more of its pedigree, so its figure is higher.
    inbreeding = max(entry.inbreeding, hers.inbreeding)
    score = weigh(entry.line, ewe_lines, inbreeding)
    visit(Joins { ancestor: entry.animal, inbreeding, ram_line: entry.line, ewe_lines, score })
  }
}

// A line of n steps has (1/2)^n of a fan's 64 bits, so counting bits adds up all the ewe's lines.
pub fn weigh(ram_line: Line, ewe_lines: Fan, inbreeding: Score) -> Score {
  product = (whole + inbreeding) * ewe_lines.count_ones()
  halvings = ram_line.length() + 1 + max_generations
  score = product >> halvings
  if score << halvings != product { panic("a Score has enough bits for six generations") }
  score
}

// The own inbreeding of some mates and their ancestors. Nothing that's more than six generations
// behind a mate counts, so an ancestor's figure depends on how many of them are left behind it.
pub type Inbreeding { by_generations_left: List<Map<Id, Score>> }

// It starts with the oldest generation, since each one needs those before it.
pub fn Inbreeding.new(flock: Flock, mates: [Id]) -> Inbreeding {
  var known = Inbreeding { by_generations_left: [] }
  for animals in reverse generations_behind(flock, mates) { known.add_generation(flock, animals) }
  known
}

// Returns the mates, then their parents, and so on to the sixth generation.
fn generations_behind(flock: Flock, mates: [Id]) -> List<List<Id>> {
  var generations: List<List<Id>> = [mates]
  for younger in 0..max_generations {
    var parents = Set<Id>()
    for child in generations[younger] {
      for parent in Parent.all {
        if flock.parent(child, parent) is some(id) { parents.add(id) }
      }
    }

    generations.push(parents.keys())
  }

  generations
}

fn Inbreeding.add_generation(edit self, flock: Flock, animals: [Id]) {
  generations_left = @by_generations_left.size
  scores = parallel.map(animals, id => (id, @score_parents(flock, id, generations_left)))
  @by_generations_left.push(Map.of_pairs(scores))
}

fn Inbreeding.score_parents(self, flock: Flock, child: Id, generations: Generations) -> Score {
  if generations == 0 { return 0 }
  sire = flock.parent(child, :sire) else return 0
  dam = flock.parent(child, :dam) else return 0
  pair_score(@chart(flock, sire, generations - 1), @chart(flock, dam, generations - 1))
}

// A chart of all six generations can only be made for one of the mates.
pub fn Inbreeding.chart(
  self,
  flock: Flock,
  animal: Id,
  generations: Generations = max_generations,
) -> Chart {
  var chart = Chart { entries: [], ancestors: AncestorTable.new() }
  for place in pedigree.places(flock, animal, generations) {
    // An ancestor's nearest place comes first, and decides its inbreeding.
    generations_left = generations - place.line.length()
    inbreeding = chart.ancestors.add(
      place.animal,
      place.line.fan(),
      () => @by_generations_left[generations_left][place.animal],
    )
    chart.entries.push(Entry { line: place.line, animal: place.animal, inbreeding })
  }

  chart
}
