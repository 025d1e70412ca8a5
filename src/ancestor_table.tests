test "an ancestor's lines are merged, and it keeps its first inbreeding" {
  var table = AncestorTable.new()
  expect table.get(Id(0)).fan == 0
  expect table.add(Id(0), 0b0011, () => 5) == 5
  expect table.add(Id(0), 0b1000, () => 2) == 5
  expect table.get(Id(0)) == Ancestor { animal: Id(0), fan: 0b1011, inbreeding: 5 }
  expect table.get(Id(1)).fan == 0
}

test "a whole pedigree can collide in the last slot" {
  ids = List.filled_by(600_000, n => Id(n)).filter(id => home_slot(id) == slot_count - 1)
  var table = AncestorTable.new()
  for at, id in ids[..127] { _ = table.add(id, u64(at + 1), () => 0) }
  for at, id in ids[..127] { expect table.get(id).fan == u64(at + 1) }
  expect table.get(ids[127]).fan == 0
}
