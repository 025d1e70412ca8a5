import random

// This many sires share some of `merge_repeats`'s slots, and reach the highest positions.
test "a full batch gives back just the rows that it was made from" {
  sire_count = each(300, 1 << 40)
  var rng = random.new(1), rows = Rows.new()
  for row in 0..max_rows {
    rows.tags.push(Tag(row + 1))
    rows.sires.push(Tag(rng.below(sire_count)))
    rows.dams.push(Tag(rng.below(max_rows)))
    rows.sexes.push(Sex.all[rng.below(3)])
    rows.are_proposed.push(rng.below(2) == 0)
  }

  given = copy rows
  batch = rows.take_batch()
  expect batch.animals.tags.sorted() == given.tags
  for at, details in batch.details {
    row = Int(batch.animals.tags[at]) - 1
    expect batch.parents(details) == [given.sires[row], given.dams[row]]
    expect details.sex == given.sexes[row]
    expect details.is_proposed == given.are_proposed[row]
  }
}
