// Coefficients of inbreeding as exact fractions, and the breeder's limit on them.
import ./descent { max_generations }

// Every score is a sum of powers of a half. The smallest comes from an ancestor that's 0 steps from
// one mate and 6 from the other, whose own parents are 0 and 5 steps from a shared one, and so on
// down to half siblings. That's 7 + 6 + 5 + 4 + 3 + 3 = 28 halvings.
const fraction_bits = (max_generations + 1) * (max_generations + 2) / 2

// The number of units in a score of 1.
pub const whole = 1 << fraction_bits

pub type Score = Int where 0 <= it <= whole

// Appends the score in its lowest terms, as in 3/32.
pub fn add_fraction(edit out: Text, score: Score) {
  (numerator, denominator) = lowest_terms(score)
  add_terms(edit out, numerator, denominator)
}

fn add_terms(edit out: Text, numerator: Int, denominator: Int) {
  if denominator == 1 { out.add("{numerator}") } else { out.add("{numerator}/{denominator}") }
}

fn lowest_terms(score: Score) -> (Int, Int) {
  claim result.1 > 0 and result.0 * whole == score * result.1 by bits
  claim result.0 % 2 == 1 or result.1 == 1 by bits

  halvings = u32(score | whole).trailing_zeros()
  (score >> halvings, whole >> halvings)
}

// Appends the fraction and its percentage, as in 1/16 (6.25%).
pub fn add_with_percent(edit out: Text, score: Score) {
  add_fraction(edit out, score)
  add_percent(edit out, score, whole)
}

// Appends nothing for 0. A ~ marks a rounded percentage.
inline fn add_percent(edit out: Text, numerator: i128, denominator: i128) {
  if numerator == 0 { return }

  hundredths = Int((numerator * 10_000 + denominator / 2) / denominator)
  mark = if hundredths * denominator == numerator * 10_000 { "" } else { "~" }
  out.add(" ({mark}{hundredths / 100}.{hundredths / 10 % 10}{hundredths % 10}%)")
}

// Appends the exact average as a score is written, though its denominator needn't be a power of 2.
pub fn add_average(edit out: Text, scores: [Score]) {
  require scores.size > 0

  (numerator, denominator) = average(scores)
  add_terms(edit out, numerator, denominator)
  add_percent(edit out, numerator, denominator)
}

// Returns a numerator and a denominator, in their lowest terms.
fn average(scores: [Score]) -> (Int, Int) {
  require scores.size > 0
  claim result.1 > 0 and result.0 * (scores.size * whole) == scores.sum() * result.1

  (total, units) = (scores.sum(), scores.size * whole)
  common = total.gcd(units)
  (total / common, units / common)
}

// Returns every digit, as in 0.0625. They come to an end, since `whole` is a power of 2.
pub fn decimal(score: Score) -> Text {
  var out = "{score / whole}", rest = score % whole
  if rest != 0 { out.push('.') }
  while rest != 0 {
    out.add_int(10 * rest / whole)
    rest = 10 * rest % whole
  }

  out
}

// The highest score that the breeder accepts. It's kept as it was written, and never rounded.
pub data Limit { numerator: Int, denominator: Int, written: Text }
  where 0 <= numerator <= denominator, denominator > 0

pub spec fn Limit.admits(self, score: Int) -> Bool { score * @denominator <= @numerator * whole }

// Every score is a whole number of units, so comparing one with this doesn't round.
pub fn Limit.highest_score(self) -> Score {
  claim every score: Score { (score <= result) == @admits(score) }

  Int(i128(@numerator) * whole / @denominator)
}

pub Limit is Shown {
  fn text(self) -> Text { @written }
}

pub Limit is FromText {
  misfit = "must be a fraction such as 1/16 or a percentage such as 6.25%, up to 100%"

  // A bare number is refused, since a breeder who meant 0.5% by 0.5 would be offered close kin.
  fn read(text: Str) -> Limit? {
    // The limit is exactly the number that was written, and the report repeats those words.
    claim if result is some(limit) {
      limit.written == text
        and written_value(text.bytes) is some((numerator, denominator))
        and limit.numerator == numerator
        and limit.denominator == denominator
    }

    // A limit of up to 100% is accepted, unless it has too many digits.
    claim if written_value(text.bytes) is some((numerator, denominator)) {
      (result is not none) == (numerator <= denominator and 0 < denominator <= Int.max_value())
    }

    (numerator, denominator) = if text == "0" {
      (0, 1)
    } else if text.strip_suffix("%") is some(number) {
      try parse_percent(number)
    } else {
      try parse_fraction(text)
    }

    if denominator == 0 or numerator > denominator { return none }
    Limit { numerator, denominator, written: text }
  }
}

// What a limit's text means, as a numerator and a denominator.
spec fn written_value(text: [u8]) -> (Int, Int)? {
  if text == "0" { return (0, 1) }
  if text.last() == '%' {
    (integer, after_point) = text[..text.size - 1].cut('.')
    decimals = after_point else []
    if not is_number(integer + decimals) { return none }
    return (value_of_digits(integer + decimals, 10), 100 * 10.power(decimals.size))
  }

  (above, some(below)) = text.cut('/') else return none
  if not is_number(above) or not is_number(below) { return none }
  (value_of_digits(above, 10), value_of_digits(below, 10))
}

spec fn is_number(text: [u8]) -> Bool {
  text.size > 0 and every byte in text { '0' <= byte <= '9' }
}

fn parse_fraction(text: Str) -> (Int, Int)? {
  (numerator, some(denominator)) = text.cut('/') else return none
  (try numerator.parse_digits(10), try denominator.parse_digits(10))
}

fn parse_percent(number: Str) -> (Int, Int)? {
  (integer, after_point) = number.cut('.')
  decimals = after_point else ""
  (try "{integer}{decimals}".parse_digits(10), try 10.checked_pow(decimals.size + 2))
}
