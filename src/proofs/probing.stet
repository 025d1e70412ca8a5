// Why a Slots finds each tag that was added to it.
part of shard

// The search for a tag starts at its own slot, and passes over those that have other tags.
spec fn Slots.search_reaches(self, known: [Tag], tag: Tag, slot: Int) -> Bool {
  start = first_slot(tag, @bits)
  0 <= slot < @positions.size and every passed, position in @positions {
    is_on_the_way = if start <= slot {
      start <= passed < slot
    } else {
      start <= passed or passed < slot
    }

    if is_on_the_way { 0 < position < known.size and known[position] != tag }
  }
}

spec fn first_slot(tag: Tag, bits: SlotBits) -> Int {
  opaque

  claim 0 <= result < 1 << bits

  tags.slot_of(tag, bits)
}

spec fn Slots.search_ends_at(self, known: [Tag], tag: Tag, slot: Int) -> Bool {
  @search_reaches(known, tag, slot)
    and (@positions[slot] == 0 or known.get(@positions[slot]) == tag)
}

// It has the positions from 1 to just below `count`, each where the search for its tag ends.
pub spec fn Slots.finds(self, known: [Tag], count: Int) -> Bool {
  0 < count <= known.size
    and (every position in @positions { position < count })
    and every at in 1..count { @has_position(known, at) }
}

spec fn Slots.has_position(self, known: [Tag], at: Int) -> Bool {
  opaque

  0 < at < known.size and any slot, position in @positions {
    position == at and @search_reaches(known, known[at], slot)
  }
}

proof fn mask_wraps_around(slot: Int, bits: SlotBits) {
  require 0 <= slot < 1 << bits
  claim (slot + 1) & ((1 << bits) - 1) == if slot + 1 == 1 << bits { 0 } else { slot + 1 }
}

proof fn found_tags_differ(slots: Slots, known: [Tag]) {
  require slots.finds(known, known.size)
  claim has_no_repeats(known)
}
