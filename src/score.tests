import ./samples { limit_of }

fn shown(score: Score) -> Text {
  var out = ""
  add_with_percent(edit out, score)
  out
}

fn Limit.allows(self, score: Score) -> Bool { score <= @highest_score() }

test "a score is shown in its lowest terms, and a rounded percentage is marked" {
  expect shown(0) == "0"
  expect shown(whole / 16) == "1/16 (6.25%)"
  expect shown(3 * whole / 32) == "3/32 (~9.38%)"
  expect shown(whole / 8192) == "1/8192 (~0.01%)"
  expect shown(whole - 1) == "268435455/268435456 (~100.00%)"
  expect shown(whole) == "1 (100.00%)"
}

fn shown_average(scores: [Score]) -> Text {
  var out = ""
  add_average(edit out, scores)
  out
}

test "an average is exact and in its lowest terms" {
  expect shown_average([0, 0]) == "0"
  expect shown_average([whole / 16, 0]) == "1/32 (~3.13%)"
  expect shown_average([whole / 16, 0, 0]) == "1/48 (~2.08%)"
  expect shown_average([whole / 2, 0, 0, 0, 0]) == "1/10 (10.00%)"
  expect shown_average([1, 0, 0]) == "1/805306368 (~0.00%)"
}

test "the average of equal scores is written as one of them is" (score: Score, more: u8) {
  expect shown_average(List.filled(1 + Int(more), score)) == shown(score)
}

test "an average's percentage is right when its terms are very large" {
  var scores = List.filled(4_000_001, Score(whole))
  scores[0] = whole - 1
  expect shown_average(scores) == "1073742092435455/1073742092435456 (~100.00%)"
}

test "a decimal has every digit, and no zero at its end" (score: Score) {
  expect decimal(0) == "0" and decimal(whole) == "1" and decimal(whole / 16) == "0.0625"
  expect decimal(1) == "0.0000000037252902984619140625"

  // A float holds a score exactly.
  all_places = (F64(score) / F64(whole)).to_fixed(fraction_bits)
  expect decimal(score) == all_places[..1] + all_places[1..].trim_chars("0").trim_suffix(".")
}

test "a limit allows its own value, and nothing above it" {
  sixteenth = limit_of(each("1/16", "2/32", "6.25%", "06.2500000000000000%"))
  expect sixteenth.allows(whole / 16) and not sixteenth.allows(whole / 16 + 1)

  zero = limit_of(each("0", "0%", "0/7"))
  expect zero.allows(0) and not zero.allows(1)

  expect limit_of("1/3").allows(whole / 3) and not limit_of("1/3").allows(whole / 3 + 1)
  expect not limit_of("6.2499999999999999%").allows(whole / 16)
  expect not limit_of("9223372036854775806/9223372036854775807").allows(whole)
  expect limit_of("100%").allows(whole)
}

test "a limit that's unclear or out of range is refused" {
  expect Limit.read(each("", "5", "0.5", "1", "%", ".%", "1.2.3%", "1/", "/2", "1/2%")) is none
  expect Limit.read(each("-1%", "100.1%", "3/2", "1/0", "0/0", "1/99999999999999999999")) is none
}

test "a percentage may have 16 decimal places, and no more" {
  expect limit_of("100.0000000000000000%").allows(whole)
  expect Limit.read("0.00000000000000000%") is none
}
