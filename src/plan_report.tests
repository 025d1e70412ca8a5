import random
import system { FakeStdout }
import unix { FakeStderr }
import ./kinship { Scorer }
import ./plain_report { flag }
import ./samples { id_of, limit_of, random_sheep, rows_of }

with Stdout = FakeStdout.new(), Stderr = FakeStderr {}

// Returns what's written to standard output, and to standard error.
fn printed(text: Str, options: Options) -> (Text, Text) {
  (out, err) = (Stdout.out.size, Stderr.bytes.size)
  var notices = Notices()
  write(plan_book.parse(text), options, edit notices)
  (Stdout.out[out..].utf8_lossy(), Stderr.bytes[err..].utf8_lossy())
}

// Some tags are long, some parents have no row, and some rams have a capacity of their own.
fn random_rows(edit rng: random.Rng) -> List<Text> {
  var all = random_sheep(u64(rng.below(1 << 32)), 60)
  for edit sheep in all { sheep.tag += ["", "", "Ā", "-OF-THE-STUD"][rng.below(4)] }
  rows_of(all, at => {
    if rng.below(30) == 0 { return none }
    mate = if rng.below(if all[at].is_ram { 6 } else { 2 }) == 0 { "y" } else { "n" }
    "{mate},{if rng.below(3) == 0 { "{rng.below(6)}" } else { "" }},"
  })
}

// Chooses rams for some of the ewes, within the limit and the capacities. Returns them by her tag.
fn choose_rams(edit rng: random.Rng, edit rows: [Text], options: Options) -> Map<Text, Text> {
  PlanBook { flock, capacities, .. } = plan_book.parse(book_of(rows))
  var room = copy capacities, chosen = Map<Text, Text>(), scorer = Scorer.new()
  (rams, ewes) = (flock.proposed(:ram), flock.proposed(:ewe))
  for edit row in rows {
    ewe = flock.find(row.cut(',').0) else continue
    ram = rng.choice(rams) else continue
    if not ewes.has(ewe) or rng.below(2) == 0 { continue }

    total = scorer.pair_score(flock, Pedigree(flock, ram), Pedigree(flock, ewe))
    edit left = room.get_or_insert(flock.tag(ram), options.capacity)
    if left == 0 or total > options.limit.highest_score() { continue }

    left -= 1
    chosen[flock.tag(ewe)] = flock.tag(ram)
    row = row.replace("\n", "{flock.tag(ram).lower_ascii()}\n")
  }

  chosen
}

fn book_of(rows: [Text]) -> Text { "tag,sex,sire,dam,mate,capacity,chosen_ram\n{rows.join("")}" }

fn random_options(edit rng: random.Rng) -> Options {
  limit = limit_of("{rng.below(9)}/16")
  Options { limit, capacity: 1 + rng.below(6), is_csv: false }
}

test "shuffling the records changes nothing in a plan, in either form" (seed: u64, is_csv: Bool) {
  var rng = random.new(seed), rows = random_rows(edit rng)
  options = Options { ..random_options(edit rng), is_csv }
  if each(false, true) { _ = choose_rams(edit rng, edit rows, options) }
  in_order = printed(book_of(rows), options)

  rows.push("W,wether,NO ROW,,,sold,sold\n")
  rng.shuffle(edit rows)
  expect printed(book_of(rows), options) == in_order
}

fn generation_in(flag_text: Str) -> Text {
  (flag_text.cut_text("generation ").1 else "").first_bytes(1)
}

// Which ram each ewe has is taken from the CSV, and all the rest from the plain code for `suggest`.
test "both forms give the same plan, with the reasons and flags that suggest gives" (seed: u64) {
  var rng = random.new(seed), scorer = Scorer.new(), rows = random_rows(edit rng)
  options = random_options(edit rng)
  chosen = if each(false, true) {
    choose_rams(edit rng, edit rows, options)
  } else {
    Map<Text, Text>()
  }

  text = book_of(rows)
  PlanBook { flock, capacities, .. } = plan_book.parse(text)
  suggested = plain_report.report(flock, options.limit, none)
  (sheet, top) = printed(text, Options { ..options, is_csv: true })
  cells = csv.rows(sheet, ',')[1..]
  expect cells.map(row => row[0]) == flock.proposed(:ewe).map(ewe => flock.tag(ewe))

  var lines = Map<Text, Text>(), scores = List<score.Score>()
  for row in cells {
    ewe = id_of(flock, row[0])
    hers = suggested.cut_text("\nEwe {row[0]}: ").1 else panic("every ewe is listed")
    expect row[3] == generation_in(flag(flock, ewe))

    var words = if hers.starts_with("0 of") {
      "no suitable ram"
    } else {
      "every suitable ram is full"
    }

    if flock.find(row[1]) is some(ram) {
      his = hers.cut_text("\n\n").0.cut_text("  Ram {row[1]}: ").1 else panic("he's suitable")
      words = his.cut('\n').0.trim_suffix(flag(flock, ram))
      total = scorer.pair_score(flock, Pedigree(flock, ram), Pedigree(flock, ewe))
      scores.push(total)
      expect row[2].to_float() == F64(total) / F64(score.whole)
      expect row[4] == generation_in(flag(flock, ram))
    } else {
      expect row[1] == "" and row[2] == "" and row[4] == ""
    }

    if chosen.get(row[0]) is some(ram) { expect row[1] == ram }
    mark = if chosen.has(row[0]) { " (chosen)" } else { "" }
    lines.get_or_insert(row[1], "").add("  Ewe {row[0]}{mark}: {words}{flag(flock, ewe)}\n")
  }

  var totals = "Placed {scores.size} of {cells.size.with_noun("ewe")}"
  if not scores.is_empty() {
    totals.add(": average score ")
    score.add_average(edit totals, scores)
    totals.add(", highest ")
    score.add_with_percent(edit totals, scores.sorted()[scores.size - 1])
  }

  var expected = suggested.cut_text("\nEwe ").0.replace("generations\n", "generations\n{totals}\n")
  expect top == expected
  for ram in flock.proposed(:ram) {
    tag = flock.tag(ram)
    size = cells.count(row => row[1] == tag)
    capacity = capacities.get(tag) else options.capacity
    expect size <= capacity
    expected.add("\nRam {tag}: {size.with_noun("ewe")}, capacity {capacity}{flag(flock, ram)}\n")
    expected.add(lines.get(tag) else "")
  }

  if lines.get("") is some(unplaced) { expected.add("\nNot placed:\n{unplaced}") }
  expect printed(text, options) == (expected, "")
}

test "a flock with no ewes has empty mobs, and one with no animals has just a summary" {
  options = Options { limit: limit_of("0"), capacity: 1, is_csv: false }
  expect printed(book_of(["1,ram,,,y,,\n"]), options).0.contains("\n\nRam 1: 0 ewes, capacity 1  [")

  top = "0 ewes and 0 rams, with a limit of 0 over six generations\nPlaced 0 of 0 ewes\n"
  expect printed(book_of([]), options) == (top, "")
  expect printed(book_of([]), Options { ..options, is_csv: true })
    == ("ewe,ram,score,ewe_missing,ram_missing\n", top)
}
