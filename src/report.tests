import random
import system { FakeStdout }
import ./book
import ./model
import ./plain_report
import ./samples { Sheep, book_with, csv_of, entries_of, flock_of, limit_of, random_sheep }

with Stdout = FakeStdout.new()

fn report_of(flock: Flock, limit: Str, top: Count? = none) -> Text {
  start = Stdout.out.size
  write(flock, Options { limit: limit_of(limit), top })
  Stdout.out[start..].utf8_lossy()
}

// What a line should have after "[missing: ", by the model alone.
fn model_flag(all: [Sheep], start: Int) -> Text? {
  var gaps = List<Text>(), seen = Set<Int>()
  for path in model.paths(all, start, 5).sorted_by(path => path.size) {
    at = path[path.size - 1]
    if not seen.add(at) { continue }
    if all[at].sire is none { gaps.push("sire of {all[at].tag} in generation {path.size}") }
    if all[at].dam is none { gaps.push("dam of {all[at].tag} in generation {path.size}") }
  }

  nearest = try gaps.first()
  if gaps.size == 1 { "{nearest}]" } else { "{nearest}, and {gaps.size - 1} more]" }
}

type Sixteenths = Int where 0 <= it <= 16

test "a ewe's list has just the rams that the model allows, with its scores and flags" (
  seed: u64,
  limit: Sixteenths,
) {
  all = random_sheep(seed, 30)
  ewe = 29
  report = report_of(flock_of(entries_of(all)), "{limit}/16")
  section = report.cut_text("Ewe {all[ewe].tag}: ").1 else panic("every ewe is listed")
  lines = section.cut_text("\n\n").0.lines()
  expect lines[0].cut_text("[missing: ").1 == model_flag(all, ewe)

  for ram in 0..all.size by 2 {
    expected = model.path_score(all, ram, ewe, 6)
    listed = lines.filter_map(line => line.strip_prefix("  Ram {all[ram].tag}: "))
    expect listed.size == Int(expected <= F64(limit) / 16.0)
    for line in listed {
      (numerator, denominator) = line.cut(',').0.cut(' ').0.cut('/')
      expect numerator.to_float() == (denominator else "1").to_float().map(n => n * expected)
      expect line.cut_text("[missing: ").1 == model_flag(all, ram)
    }
  }
}

test "a report is just what the plain code writes" (seed: u64, numerator: Sixteenths, top: u8?) {
  var rng = random.new(seed), all = random_sheep(seed, 50)
  for edit sheep in all { sheep.tag += "Ā".repeat([0, 0, 0, 2, 5, 70][rng.below(6)]) }

  flock = book.parse(book_with(all, "mate", _ => if rng.below(3) == 0 { "y" } else { "n" }), [])
  limit = limit_of("{numerator}/16")
  count = top.map(n => Count(1 + n % 8))
  expect report_of(flock, limit.written, count) == plain_report.report(flock, limit, count)
}

test "the parents with no row are just those on the model's paths, whatever the options" (
  seed: u64,
  limit: Sixteenths,
  top: Count?,
) {
  var rng = random.new(seed), all = random_sheep(seed, 60)
  for edit sheep in all { sheep.tag += ["", "", "-", "-OF-THE-STUD"][rng.below(4)] }

  var dropped = Set<Int>(), near = Set<Int>()
  text = book_with(all, "mate", at => {
    if rng.below(6) == 0 {
      dropped.add(at)
      none
    } else if rng.below(20) == 0 {
      for path in model.paths(without_rows(all, dropped), at, 6) { near.extend(path) }
      "y"
    } else {
      "n"
    }
  })

  expected = near.intersection(dropped)
    .keys()
    .sorted_by(at => (all[at].tag.size, all[at].tag[..]))
    .map(at => "  {if all[at].is_ram { "sire" } else { "dam" }} {all[at].tag}")
  report = report_of(book.parse(text, []), "{limit}/16", top)
  listed = report.cut_text("(check these tags):\n").1 else ""
  expect listed.cut_text("\n\n").0.trim_end() == expected.join("\n")
}

fn without_rows(take all: List<Sheep>, dropped: Set<Int>) -> List<Sheep> {
  for at in dropped { all[at] = Sheep { ..all[at], sire: none, dam: none } }
  all
}

test "a parent is listed if any one line reaches it in six generations, even with no ewes" {
  sires = List.filled_by(6, n => "R{n + 1},m,R{n + 2},,n\n")
  text = "tag,sex,sire,dam,mate\nR0,m,R1,E,y\n{sires.join("")}"
  heading = "0 ewes and 1 ram, with a limit of 0 over six generations\n"
  expect report_of(book.parse(text + "E,f,R2,,n", []), "0") == heading
  expect report_of(book.parse(text + "E,f,R3,,n", []), "0")
    == heading + "\nParents with no row (check these tags):\n  sire R7\n"
}

test "the finest score is printed exactly, and is above a limit that's one unit less" {
  flock = flock_of(samples.finest_pair())
  line = "  Ram R6: 2131017/268435456 (~0.79%), through R6 (2131017/268435456)  [missing"
  expect report_of(flock, "2131017/268435456").contains(line)
  expect not report_of(flock, "2131016/268435456").contains("Ram R6: 2131017/")
}

test "a report of several pages has each ewe once and in order, whichever page is ready first" {
  flock = flock_of(List.filled_by(50, n => "E{n} R{n % 3} -; R{n} - -").join(";"))
  expect 50 * 50 > lines_per_page

  limit = limit_of("1/8")
  simulate(only: [], () => write(flock, Options { limit, top: none }))
  expect Stdout.out.utf8_lossy() == plain_report.report(flock, limit, none)
}

test "a count of a thousand rams has commas" {
  flock = flock_of(List.filled_by(1001, n => "R{n} - -;").join("") + "E - -")
  expect report_of(flock, "0", 1000).contains("1,001 of 1,001 rams suitable, best 1,000 listed")
}

test "shuffling the records changes nothing" (seed: u64) {
  entries = entries_of(random_sheep(seed, 30))
  var shuffled = entries.split(';').list(), rng = random.new(seed)
  rng.shuffle(edit shuffled)
  expect report_of(flock_of(shuffled.join(";")), "1/2") == report_of(flock_of(entries), "1/2")
}

test "a flock may have no rams, or no ewes" {
  expect report_of(flock_of("E - -"), "0").contains("Ewe E: 0 of 0 rams suitable")
  expect report_of(flock_of("R - -"), "0")
    == "0 ewes and 1 ram, with a limit of 0 over six generations\n"
}

test "damaged records are refused or reported, and never cause a panic" (at: u8, new_byte: u8?) {
  var input = copy csv_of("E1 R1 E2; R1 R2 E2; R2 - -; E2 R2 -").bytes
  index = Int(at) % input.size
  if new_byte is some(byte) { input[index] = byte } else { input.truncate(index) }
  flock = book.parse(input.utf8_lossy(), []) catch _ { return }
  _ = report_of(flock, "100%")
}
