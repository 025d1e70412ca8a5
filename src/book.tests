import random
import system { FakeDisk }
import ./samples { listing, plain_listing }

with Fs, Disk, FileInfo, FileControl = FakeDisk.new()

fn listing_in_pieces(text: [u8], sizes: Sizes) -> Text? {
  io.save("book", text)
  listing(try load_in_pieces("book", [], sizes))
}

fn pick(edit rng: random.Rng, choices: [Text]) -> Text { choices[rng.below(choices.size)] }

// Returns a valid book. The seed chooses its columns, its line endings and how tidy it is.
fn random_book(seed: u64) -> Text {
  var rng = random.new(seed), order = List.filled_by(4 + rng.below(3), at => at)
  rng.shuffle(edit order)
  ending = pick(edit rng, ["\n", "\r\n"])
  untidy_percent = [0, 2, 20][rng.below(3)]
  names = List.filled_by(40, n => "{pick(edit rng, ["", "a", "STUD-X", "982 0001234"])}{n + 1}")
  var text = order.map(at => ["tag", "sex", "sire", "dam", "mate", "note"][at]).join(",")
  for child in 0..30 {
    parents = [0, 1].map(side => {
      unknown = pick(edit rng, ["", "0", "-", "?", "na", "N/A", "Unknown"])
      if rng.below(4) == 0 { unknown } else { names[(child / 2 + 1 + rng.below(5)) * 2 + side] }
    })

    sex = pick(edit rng, if child % 2 == 0 { ["ram", "M", "Male"] } else { ["EWE", "f", "female"] })
    mate = pick(edit rng, ["yes", "Y", "no", "n", ""])
    note = if rng.below(100) < untidy_percent { "māhanga" } else { "twin" }
    cells: List<Text> = [names[child], sex, parents[0], parents[1], mate, note]
    if rng.below(100) < untidy_percent { text.add(ending) }
    text.add(ending)
    text.add(
      order
        .map(at => {
          around = if rng.below(100) < untidy_percent {
            pick(edit rng, [" ", "  ", "\t", "\""])
          } else {
            ""
          }

          "{around}{cells[at]}{around}"
        })
        .join(",")
    )
  }

  text + pick(edit rng, ["", ending])
}

test "wherever a book is cut, it's read as the plain code reads it" (
  seed: u64,
  piece: u8,
  block: u8,
) {
  text = random_book(seed)
  sizes = Sizes { piece: 7 + 3 * Int(piece), block: 100 + u16(block) }
  expect listing_in_pieces(text, sizes) == plain_listing(text)
}

test "a damaged book is read as the plain code reads it, or not at all" (seed: u64) {
  var rng = random.new(seed), bytes = random_book(seed).into_bytes()
  at = rng.below(bytes.size)
  match rng.below(3) {
    0 => bytes[at] = u8(rng.below(256))
    1 => bytes[at] = ",\n\r\" 0"[rng.below(6)]
    else => bytes.swap(at, rng.below(bytes.size))
  }

  if listing_in_pieces(bytes, Sizes { piece: 300, block: 120 }) is some(found) {
    expect bytes.utf8().map(text => plain_listing(text)) == found
  }
}

test "a block that looks simple is refused for any mistake" {
  rows = each(
    "1,m,,,y,2\nm,,,y\n",
    "1,m,,\r,y\n",
    "1,m,,,y\r",
    "?,m,,,y\n",
    ",m,,,y\n",
    "1,,,,y\n",
    "1,y,,,y\n",
    "1,m,,,m\n",
    "1,a tall ram,,,y\n",
    "1,m,\u{7f},,y\n",
    "1,m,a\"b,,y\n",
  )
  expect listing_in_pieces("tag,sex,sire,dam,mate\n{rows}", usual_sizes) is none
}

test "a book that can't be cut into blocks is read whole" {
  note = each("x".repeat(40_000), "\"{"\n9,m,,,".repeat(6000)}\"")
  text = "tag,sex,sire,dam,note\n1,m,,,{note}\n2,f,1,,\n"
  expect listing_in_pieces(text, usual_sizes) is none
  expect listing(load("book", [])) == "1 ram - - row mate\n2 ewe 1 - row mate\n"
}

test "a piece of short rows makes several batches, which agree on long tags" {
  rows =
    List.filled_by(40_000, n => "{n + 1},f,{if n % 9000 == 0 { "STUD RAM {n}" } else { "" }},,\n")
  text = "tag,sex,sire,dam,mate\nSTUD RAM 36000,m,,1,\n{rows.join("")}STUD RAM 0,m,,,\n"
  found = listing_in_pieces(text, usual_sizes) else panic("it's a valid book")
  expect read_pieces("book", usual_sizes).size == 2
  expect found.starts_with("1 ewe STUD RAM 0 - row\nSTUD RAM 0 ram - - row\n")
  expect found.ends_with("STUD RAM 27000 ram - -\nSTUD RAM 36000 ram - 1 row\n")
}
