// Finds an animal among the ancestors in one pedigree. Scoring spends most of its time here, and
// whether an animal will be found is hard to predict. So unlike a Map, this table answers a miss
// with a blank ancestor, by the same instructions as a hit.
import ./descent { Fan }
import ./flock { Id }
import ./score { Score }

// A pedigree has at most 127 animals, so nearly every lookup ends at its first slot.
const slot_bits = 12
const slot_count = 1 << slot_bits

// The fan covers all of the lines that end at this ancestor. They can't overlap, or it would be its
// own ancestor.
pub data Ancestor { animal: Id, fan: Fan = 0, inbreeding: Score = 0 }

// A slot holds a position in `ancestors`. An empty one holds 0, where the blank ancestor is.
pub type AncestorTable { slots: List<u8>, ancestors: List<Ancestor> } where slots.size == slot_count

pub fn AncestorTable.new() -> AncestorTable {
  AncestorTable { slots: List.filled(slot_count, u8(0)), ancestors: [Ancestor { animal: Id(0) }] }
}

// The fan is empty if the animal isn't in this pedigree.
pub inline fn AncestorTable.get(self, animal: Id) -> read Ancestor {
  @ancestors[@slots[@find_slot(animal)]]
}

// Adds a line to an ancestor, and returns its inbreeding, which is only asked for the first time.
pub fn AncestorTable.add(edit self, animal: Id, fan: Fan, inbreeding: fn() -> Score) -> Score {
  slot = @find_slot(animal)
  if @slots[slot] == 0 {
    @slots[slot] = u8(@ancestors.size)
    @ancestors.push(Ancestor { animal, inbreeding: inbreeding() })
  }

  edit ancestor = @ancestors[@slots[slot]]
  ancestor.fan |= fan
  ancestor.inbreeding
}

// Returns the animal's slot, or else the empty one where it belongs.
inline fn AncestorTable.find_slot(self, animal: Id) -> Int {
  var slot = home_slot(animal)
  while (@slots[slot] != 0) & (@ancestors[@slots[slot]].animal != animal) {
    slot = (slot + 1) % slot_count
  }

  slot
}

// The factor is 2^32 over the golden ratio.
fn home_slot(animal: Id) -> Int { Int((u32(Int(animal)) *% 0x9e37_79b9) >> (32 - slot_bits)) }
