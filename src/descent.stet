// Lines of descent as bit strings, and the masks that say where two of them overlap.

pub const max_generations = 6

pub type Generations = Int where 0 <= it <= max_generations

pub table Parent | bit: u8 {
  sire           | 0
  dam            | 1
}

// The way from an animal back to one of its ancestors. Under a leading marker bit, it has a bit for
// each step, with the first step highest. So 1 is the animal itself, 10 is its sire, and 101 is its
// sire's dam.
pub type Line { pub readonly bits: Bits }

pub type Bits = u8 where 1 <= it < bits_bound

// The size of a table that's indexed by a line's bits.
pub const bits_bound = 2 << max_generations

pub const own_line = Line { bits: 1 }

pub fn Line.new(bits: Bits) -> Line { Line { bits } }

pub Line is Shown {
  fn text(self) -> Text { Int(@bits).to_radix(2, 1) }
}

// The number of steps in a line of up to six, by its bits.
pub spec fn steps(line: Int) -> Int {
  Int(line >= 2)
    + Int(line >= 4)
    + Int(line >= 8)
    + Int(line >= 16)
    + Int(line >= 32)
    + Int(line >= 64)
}

pub fn Line.length(self) -> Generations {
  claim @bits >> result == 1
  claim result == steps(@bits)

  @bits.bit_width() - 1
}

// Returns the line that goes one step further back.
pub fn Line.then(self, parent: Parent) -> Line {
  require @length() < max_generations
  claim result.length() == @length() + 1
  claim result.without_last_step() == self and result.last_step() == parent

  Line { bits: (@bits << 1) | parent.bit }
}

pub fn Line.without_last_step(self) -> Line {
  require self != own_line

  Line { bits: @bits >> 1 }
}

pub fn Line.last_step(self) -> Parent {
  require self != own_line

  if @bits & 1 == Parent.sire.bit { :sire } else { :dam }
}

// A set of the 64 places in the sixth generation of a pedigree.
pub type Fan = u64

// Returns the places in the sixth generation that this line can lead on to, which are a wedge of a
// fan chart. The one mask gives both what the line overlaps and what it weighs.
pub fn Line.fan(self) -> Fan {
  // Each step halves the fan, as it halves the genes that are passed down.
  claim result.count_ones() << @length() == 64 by bits

  width = 64 >> @length()
  position = Int(@bits) - (1 << @length())
  (u64.max_value() >> (64 - width)) << (position * width)
}

// Each line's fan, by its bits.
pub const fans = fan_table()

fn fan_table() -> [Fan; bits_bound] {
  var all = [Fan(0); bits_bound]
  for bits in 1..bits_bound { all[bits] = Line(Bits(bits)).fan() }
  all
}

// A line's fan, by its bits.
pub spec fn wedge(line: Int) -> Fan {
  opaque

  if 1 <= line < bits_bound { Line { bits: Bits(line) }.fan() } else { 0 }
}

pub proof fn table_has_each_fan() {
  claim every line in 0..bits_bound { fans[line] == wedge(line) }
}

spec fn starts_with(line: Line, start: Line) -> Bool {
  any extra_steps in 0..7 { line.bits >> extra_steps == start.bits }
}

// Masking by a line's fan removes the whole of each line that goes through its end, and nothing of
// a line that branches off before that.
pub proof fn fans_show_overlaps(line: Line, other: Line) {
  claim (line.fan() & ~other.fan() == 0) == starts_with(line, other) by bits
  claim (line.fan() & other.fan() != 0)
    == (starts_with(line, other) or starts_with(other, line)) by bits
}
