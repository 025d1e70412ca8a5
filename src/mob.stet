// One ram's ewes while a plan is being made, and which of them is the cheapest to move to each
// other place. A *place* is a ram, or else the position after the last ram, for the ewes that are
// unplaced.
import ./puzzle { Puzzle }

// What a move adds to the total score, which may be negative.
pub type Change = i32

// Stands for a move to a ram that isn't suitable.
pub const barred: Change = Change.max_value()

// Finds a ewe's change for each place, if she has this score now.
pub simd fn find_changes(edit changes: [Change], puzzle: Puzzle, ewe: Size, current: u32) {
  scores = puzzle.scores_of(ewe)
  highest = u32(puzzle.highest)
  for ram, edit change in changes[..scores.size] {
    change = if scores[ram] <= highest { Change(scores[ram]) - Change(current) } else { barred }
  }

  changes[scores.size] = -Change(current)
}

// A mob can be large, so its ewes are in a tree, where slot n is above slots 2n + 1 and 2n + 2.
pub type Mob {
  ram: Size,
  pub readonly ewes: List<u32> = [],  // By slot.

  // By slot, and then by place. It has the lowest change for that slot's ewe or any below her.
  lowest: List<List<Change>> = [],
}

pub fn Mob.new(ram: Size) -> Mob { Mob { ram } }

pub fn Mob.add(edit self, puzzle: Puzzle, ewe: u32) {
  @ewes.push(ewe)
  @lowest.push(List.filled(puzzle.capacities.size + 1, barred))
  @refresh(puzzle, @ewes.size - 1)
}

// The ewe that was in this slot leaves the mob.
pub fn Mob.put(edit self, puzzle: Puzzle, slot: Size, ewe: u32) {
  @ewes[slot] = ewe
  @refresh(puzzle, slot)
}

// Returns the lowest change for each place, or none if the mob is empty.
pub fn Mob.lowest_changes(self) -> read List<Change>? { @lowest.first() }

// Returns the slot of a ewe whose move to this place has the lowest change.
pub fn Mob.cheapest_to_move(self, place: Size) -> Size {
  var slot = 0
  while slots_below(@lowest, slot).find_where(row => row[place] == @lowest[0][place])
      is some(side) {
    slot = 2 * slot + 1 + side
  }

  slot
}

fn slots_below(lowest: [List<Change>], slot: Size) -> [List<Change>] {
  lowest[min(2 * slot + 1, lowest.size)..].first_items(2)
}

// Brings a slot up to date, and all of those above it.
simd fn Mob.refresh(edit self, puzzle: Puzzle, changed: Size) {
  var slot = changed
  loop {
    var row = replace(edit @lowest[slot], [])
    find_changes(edit row, puzzle, @ewes[slot], puzzle.scores_of(@ewes[slot])[@ram])
    for below in slots_below(@lowest, slot) {
      for place, edit change in row { change = min(change, below[place]) }
    }

    @lowest[slot] = row
    if slot == 0 { return }
    slot = (slot - 1) / 2
  }
}
