// Returns whether the scanner took the block, and the rows that it added.
fn scan(header: Str, block: Str) -> (Bool, Rows) {
  var text = List.filled(buffer_size, u8(',')), rows = Rows.new()
  text[..block.size].copy_from(block.bytes)
  var scanner = Scanner(records.columns(header))
  is_read = scanner.add_block(edit text, u16(block.size), edit rows)
  (is_read, rows)
}

// book.tests compares what's read. It would still pass if every block went to the plain reader.
test "usual rows are read the quick way, and others are left alone" {
  (block, is_usual) = each(
    ("18466/26,ewe,7/20,,yes\n", true),
    ("18466/26, F ,7/20,n/a,y\r\n", true),
    ("18466/26,ewe,7/20,',yes\n", false),
    ("18466/26,ewe,\"7/20\",,yes\n", false),
  )

  (is_read, rows) = scan("tag,sex,sire,dam,mate", block)
  expect is_read == is_usual
  if is_usual {
    expect rows.tags == [tags.short("18466/26")] and rows.sires == [tags.short("7/20")]
    expect rows.dams == [no_tag] and rows.sexes == [:ewe] and rows.are_proposed == [true]
  } else {
    expect rows.tags.is_empty()
  }
}

test "wethers and unsexed lambs are read the quick way, and aren't up for mating" {
  block = "1,Wether,,,no\n2,,,,\n3,ram,,,yes\n"
  (is_read, rows) = scan("tag,sex,sire,dam,{each("mate", "note")}", block)
  expect is_read
  expect rows.sexes == [:neither, :neither, :ram] and rows.are_proposed == [false, false, true]
}

test "an apostrophe in a tag or a note doesn't cost a block the quick way" {
  (is_read, rows) = scan("tag,sex,sire,dam,note", "O'B1,ewe,7',,'\n")
  expect is_read
  expect rows.tags == [tags.short("O'B1")] and rows.sires == [tags.short("7'")]
}
