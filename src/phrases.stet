// Texts that are made once and then copied millions of times.
import hint

// The most that's copied in one move. A buffer needs this much room beyond a phrase's end.
pub const slack = 128

// `starts` ends with the end of the last phrase.
pub type Phrases { bytes: List<u8>, starts: List<Size>, pub readonly max_size: Size }

// `write` appends the phrase that has the given number.
pub inline fn Phrases.new(count: Size, write: fn(edit Text, Int)) -> Phrases {
  var text = "", starts: List<Size> = [0], max_size = 0
  for number in 0..count {
    write(edit text, number)
    max_size = max(max_size, text.size - starts[number])
    starts.push(text.size)
  }

  var bytes = text.into_bytes()
  bytes.grow_by(slack, 0)
  Phrases { bytes, starts, max_size }
}

// Copies a phrase to `at`, and returns where it ends. One of up to `usual_size` bytes takes a
// single move of that many, so what comes after it is overwritten.
pub inline fn Phrases.put<usual_size>(self, number: Int, edit out: [u8], at: Size) -> Size {
  start = @starts[number]
  size = @starts[number + 1] - start
  out[at..at + usual_size].copy_from(@bytes[start..start + usual_size])
  if size > usual_size {
    hint.cold_path()
    out[at..at + size].copy_from(@bytes[start..start + size])
  }

  at + size
}
