fn line_of(steps: [Parent]) -> Line {
  var line = own_line
  for step in steps { line = line.then(step) }
  line
}

test "a line is a marker bit, and then 0 for each sire and 1 for each dam" {
  expect "{own_line}" == "1"
  expect "{line_of([:sire, :dam])}" == "101"
  expect "{line_of([:dam, :sire, :sire, :sire, :sire, :dam])}" == "1100001"
}

test "the sire's side is the low half of a fan" {
  expect own_line.fan() == u64.max_value()
  expect line_of([:sire]).fan() == 0xffff_ffff
  expect line_of([:sire, :dam]).fan() == 0xffff_0000
  expect line_of([Parent.sire; 6]).fan() == 1
  expect line_of([Parent.dam; 6]).fan() == 1 << 63
}
