// Two slow ways to score a pair, which share no code with the program. They use floats, which hold
// these sums of powers of a half exactly.
import ./samples { Sheep }

// The tabular method, which knows nothing of paths, and has no limit on generations. The item at
// [a][b] is the inbreeding of a lamb of a and b.
pub fn kinship_table(all: [Sheep]) -> List<List<F64>> {
  var kinship = List.filled(all.size, List.filled(all.size, 0.0))
  for young, sheep in all {
    for elder in 0..young {
      kinship[young][elder] = parents(sheep).sum(parent => kinship[parent][elder]) / 2.0
      kinship[elder][young] = kinship[young][elder]
    }

    inbreeding = if parents(sheep) is [sire, dam] { kinship[sire][dam] } else { 0.0 }
    kinship[young][young] = (1.0 + inbreeding) / 2.0
  }

  kinship
}

// Wright's formula, with each path written out as a list of animals.
pub fn path_score(all: [Sheep], ram: Int, ewe: Int, generations: Int) -> F64 {
  his_paths = paths(all, ram, generations)
  her_paths = paths(all, ewe, generations)
  var total = 0.0
  for ancestor, sheep in all {
    his = his_paths.filter(path => path.last() == ancestor)
    hers = her_paths.filter(path => path.last() == ancestor)
    var weight = 0.0
    for up in his {
      for down in hers {
        if up.count(animal => down.has(animal)) == 1 { weight += 0.5.powi(up.size + down.size - 1) }
      }
    }

    if weight == 0.0 { continue }
    nearest = (his + hers).map(path => path.size - 1).min() else panic("there's a path")
    total += weight
    if nearest < generations and parents(sheep) is [sire, dam] {
      total += weight * path_score(all, sire, dam, generations - nearest - 1)
    }
  }

  total
}

pub fn paths(all: [Sheep], start: Int, generations: Int) -> List<List<Int>> {
  var found: List<List<Int>> = [[start]]
  if generations == 0 { return found }
  for parent in parents(all[start]) {
    for path in paths(all, parent, generations - 1) { found.push([start] + path) }
  }

  found
}

fn parents(sheep: Sheep) -> List<Int> { [sheep.sire, sheep.dam].filter_map(parent => parent) }
