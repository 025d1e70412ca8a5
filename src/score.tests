fn shown(score: Score) -> Text {
  var out = ""
  add_with_percent(edit out, score)
  out
}

fn limit(text: Str) -> Limit { Limit.read(text) else panic("that's a limit") }

fn Limit.allows(self, score: Score) -> Bool { score <= @highest_score() }

test "a score is shown in its lowest terms, and a rounded percentage is marked" {
  expect shown(0) == "0"
  expect shown(whole / 16) == "1/16 (6.25%)"
  expect shown(3 * whole / 32) == "3/32 (~9.38%)"
  expect shown(whole / 8192) == "1/8192 (~0.01%)"
  expect shown(whole - 1) == "268435455/268435456 (~100.00%)"
  expect shown(whole) == "1 (100.00%)"
}

test "a limit allows its own value, and nothing above it" {
  sixteenth = limit(each("1/16", "2/32", "6.25%", "06.2500000000000000%"))
  expect sixteenth.allows(whole / 16) and not sixteenth.allows(whole / 16 + 1)

  zero = limit(each("0", "0%", "0/7"))
  expect zero.allows(0) and not zero.allows(1)

  expect limit("1/3").allows(whole / 3) and not limit("1/3").allows(whole / 3 + 1)
  expect not limit("6.2499999999999999%").allows(whole / 16)
  expect not limit("9223372036854775806/9223372036854775807").allows(whole)
  expect limit("100%").allows(whole)
}

test "a limit that's unclear or out of range is refused" {
  expect Limit.read(each("", "5", "0.5", "1", "%", ".%", "1.2.3%", "1/", "/2", "1/2%")) is none
  expect Limit.read(each("-1%", "100.1%", "3/2", "1/0", "0/0", "1/99999999999999999999")) is none
}

test "a percentage may have 16 decimal places, and no more" {
  expect limit("100.0000000000000000%").allows(whole)
  expect Limit.read("0.00000000000000000%") is none
}
