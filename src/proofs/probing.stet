// Why a Slots finds each tag that was added to it.
part of shard

// The search for a tag starts at its own slot, and passes over those that have other tags.
spec fn Slots.search_reaches(self, known: [Tag], tag: Tag, slot: Int) -> Bool {
  start = first_slot(tag, @bits)
  0 <= slot < @positions.size and every passed, position in @positions {
    is_on_the_way = if start <= slot {
      start <= passed < slot
    } else {
      start <= passed or passed < slot
    }

    if is_on_the_way { 0 < position < known.size and known[position] != tag }
  }
}

spec fn first_slot(tag: Tag, bits: SlotBits) -> Int {
  opaque

  claim 0 <= result < 1 << bits

  tags.slot_of(tag, bits)
}

spec fn Slots.search_ends_at(self, known: [Tag], tag: Tag, slot: Int) -> Bool {
  @search_reaches(known, tag, slot)
    and (@positions[slot] == 0 or known.get(@positions[slot]) == tag)
}

// It has the positions from 1 to just below `count`, each where the search for its tag ends.
pub spec fn Slots.finds(self, known: [Tag], count: Int) -> Bool {
  0 < count <= known.size
    and (every position in @positions { position < count })
    and every at in 1..count { @has_position(known, at) }
}

spec fn Slots.has_position(self, known: [Tag], at: Int) -> Bool {
  opaque

  0 < at < known.size and any slot, position in @positions {
    position == at and @search_reaches(known, known[at], slot)
  }
}

proof fn mask_wraps_around(slot: Int, bits: SlotBits) {
  require 0 <= slot < 1 << bits
  claim (slot + 1) & ((1 << bits) - 1) == if slot + 1 == 1 << bits { 0 } else { slot + 1 }
}

proof fn search_finds_it(slots: Slots, known: [Tag], count: Int, tag: Tag, slot: Int) {
  require slots.finds(known, count), slots.search_ends_at(known, tag, slot)
  claim every at in 1..count {
    if known[at] == tag { slots.positions[slot] == at }
  } by {
    unfold slots.has_position(known, at)
  }
}

proof fn filling_a_slot(before: Slots, after: Slots, known: [Tag], added: Int, slot: Int) {
  require added < known.size,
    before.finds(known, added),
    before.search_reaches(known, known[added], slot)
  require after.bits == before.bits, before.positions[slot] == 0
  require every other, position in after.positions {
    position == if other == slot { added } else { before.positions[other] }
  }

  claim after.finds(known, added + 1)

  prove after.positions[slot] == added and after.search_reaches(known, known[added], slot)
  prove after.has_position(known, added)
  prove every at in 1..added { after.has_position(known, at) } by {
    unfold before.has_position(known, at)
    prove every other, position in before.positions {
      if position == at and before.search_reaches(known, known[at], other) {
        after.positions[other] == at and after.search_reaches(known, known[at], other)
      }
    }
  }
}

proof fn longer_list_is_found(slots: Slots, known: [Tag], longer: [Tag]) {
  require slots.finds(known, known.size), known.is_prefix_of(longer)
  claim slots.finds(longer, known.size)

  prove every at in 1..known.size { slots.has_position(longer, at) } by {
    unfold slots.has_position(known, at)
    prove every slot in 0..slots.positions.size {
      if slots.search_reaches(known, known[at], slot) {
        slots.search_reaches(longer, longer[at], slot)
      }
    }
  }
}

proof fn found_tags_differ(slots: Slots, known: [Tag]) {
  require slots.finds(known, known.size)
  claim has_no_repeats(known)

  prove every later in 1..known.size {
    every earlier in 1..later { known[earlier] != known[later] }
  } by {
    unfold slots.has_position(known, earlier)
    unfold slots.has_position(known, later)
  }
}
