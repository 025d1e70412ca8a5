// Why a shard keeps every parent and mate, as its row has it.
part of shard

spec fn Roll.is_indexed(self) -> Bool { @slots.finds(@tags, @tags.size) }

spec fn are_roll_marks(marks: Marks, row: Row) -> Bool {
  are_marks_of(marks, row) and (not row.is_proposed or marks & needed != 0)
}

spec fn Roll.has_row_at(self, at: Int, row: Row) -> Bool {
  0 < at < @tags.size and @tags[at] == row.tag and are_roll_marks(@marks[at], row)
}

spec fn Roll.starts_with(self, rows: [Row], number: Int) -> Bool {
  @is_indexed() and rows.size < @tags.size and every at in 1..@tags.size {
    tags.shard_of(@tags[at]) == number
      and if at <= rows.size {
        @has_row_at(at, rows[at - 1])
      } else {
        @marks[at] & (has_row | proposed) == 0
      }
  }
}

spec fn Roll.has_just(self, rows: [Row], number: Int) -> Bool {
  @starts_with(rows, number) and @tags.size == 1 + rows.size
}

spec fn Roll.needs(self, tag: Tag) -> Bool {
  any at in 1..@tags.size { @tags[at] == tag and @marks[at] & needed != 0 }
}

// Naming an animal as a parent only adds a sex, and that it's needed.
spec fn gained_marks(marks: Marks, before: Marks) -> Bool {
  marks & before == before and (marks ^ before) & (has_row | proposed) == 0
}

proof fn gaining_keeps_a_row(marks: Marks, before: Marks) {
  require gained_marks(marks, before)
  claim every row: Row {
    if are_roll_marks(before, row) { are_roll_marks(marks, row) }
  }

  claim marks & (has_row | proposed) == before & (has_row | proposed)
}

proof fn growing_keeps_rows(roll: Roll, before: Roll, parents: [Tag], rows: [Row], number: Int) {
  require before.starts_with(rows, number), roll.grew_from(before, parents), roll.is_indexed()
  require every tag in parents { tags.shard_of(tag) == number }
  claim roll.starts_with(rows, number)

  prove every at in 1..before.tags.size {
    if at <= rows.size {
      roll.has_row_at(at, rows[at - 1])
    } else {
      roll.marks[at] & (has_row | proposed) == 0
    }
  } by {
    gaining_keeps_a_row(roll.marks[at], before.marks[at])
  }
}

spec fn Roll.grew_from(self, before: Roll, parents: [Tag]) -> Bool {
  before.tags.is_prefix_of(@tags)
    and (every at, marks in before.marks { gained_marks(@marks[at], marks) })
    and (every at in before.tags.size..@tags.size {
      parents.has(@tags[at]) and @marks[at] & (has_row | proposed) == 0
    })
    and every tag: Tag {
      if before.needs(tag) { @needs(tag) }
    }
}

proof fn one_more_batch(batches: [Batch], done: Int, number: Int) {
  require 0 <= done < batches.size
  decreases batches.size - done
  claim rows_in(batches[..done + 1], number)
    == rows_in(batches[..done], number) + batches[done].rows_in(number)
  claim rows_in(batches[..done + 1], number).is_prefix_of(rows_in(batches, number))

  if done + 1 < batches.size { one_more_batch(batches, done + 1, number) }
}

spec fn rises_from_zero(kept: [u32]) -> Bool {
  kept.get(0) == 0 and every later in 0..kept.size {
    every earlier in 0..later { kept[earlier] < kept[later] }
  }
}

// After a 0 for nobody, it has each position below `end` that's marked as needed.
spec fn are_needed(kept: [u32], all: [Marks], end: Int) -> Bool {
  rises_from_zero(kept) and (every at in kept { at < max(end, 1) }) and every at, marks in all {
    if at < end and marks & needed != 0 {
      any position in kept { position == at }
    }
  }
}

spec fn parents_in(rows: [Row], position: Int) -> [Tag; 2] {
  if 0 < position <= rows.size { rows[position - 1].parents } else { [no_tag, no_tag] }
}

spec fn are_filled(
  parents: [[Tag; 2]],
  rows: [Row],
  kept: [u32],
  next: Int,
  first_row: Int,
) -> Bool {
  parents.size == kept.size
    and 0 < next <= kept.size
    and (next == kept.size or kept[next] >= first_row)
    and every at, pair in parents {
      pair == if at < next { parents_in(rows, kept[at]) } else { [no_tag, no_tag] }
    }
}

proof fn kept_animals_are_true(
  roll: Roll,
  kept: [u32],
  animals: Shard,
  batches: [Batch],
  number: Int,
) {
  spec rows = rows_in(batches, number)

  require roll.starts_with(rows, number), are_needed(kept, roll.marks, roll.marks.size)
  require every marks in roll.marks { not has_two_sexes(marks) }
  require every tag: Tag {
    if is_parent(batches, tag) and tags.shard_of(tag) == number { roll.needs(tag) }
  }

  require animals.tags.size == kept.size,
    every at, position in kept {
      animals.tags[at] == roll.tags[position]
        and animals.marks[at] == roll.marks[position]
        and animals.parents[at] == parents_in(rows, position)
    }

  claim animals.is_true_to(batches, number)

  found_tags_differ(roll.slots, roll.tags)
  prove every tag: Tag {
    if roll.needs(tag) { animals.keeps(tag) }
  }
}
