// These tests run the real main on a simulated machine. So do those in commands/, which share these
// helpers.
import server/scenarios { CommandResult, run_command }
import ./samples { csv_of }

pub fn with_book(text: Str, scene: fn()) {
  scenarios.run(main, autostart: false, files: [("in", text)], scene)
}

pub fn with_records(entries: Str, scene: fn()) { with_book(csv_of(entries), scene) }

pub const mate_warning =
  "flock: warning: no column named mate, so every ram and ewe is up for mating\n"

pub const family = "E1 R1 EA; R1 RA EB; R2 RA EC; R3 RB -"

// ## The command line

test "a bad command line or a missing file exits with 2" with scenarios {
  with_records(family, () => {
    for arguments in ["", "suggest in", "suggest in --limit 5", "suggest in --limit 0 --top 0"] {
      expect run_command(arguments).exit_code == 2
    }

    expect run_command("suggest x --limit 0")
      == CommandResult { exit_code: 2, stderr: "flock: \"x\": no such file or folder\n" }
  })
}

test "a bare number is refused as a limit, since 0.5 could mean 50% or 0.5%" with scenarios {
  with_book("tag,sex,sire,dam,mate\n1,ram,,,yes\n2,ewe,,,yes\n", () => {
    refusal = run_command("suggest in --limit 0.5")
    expect (refusal.exit_code, refusal.stdout) == (2, "")
    expect refusal.stderr.contains("must be a fraction")
  })
}

test "plan needs a file, a limit and a capacity from 1 to 1,000,000" with scenarios {
  with_records(family, () => {
    for capacity in ["", "--capacity 0", "--capacity 1000001", "--capacity 2.5"] {
      expect run_command("plan in --limit 0 {capacity}").exit_code == 2
    }

    expect run_command("plan in --capacity 1").exit_code == 2
    expect run_command("plan x --limit 0 --capacity 1").exit_code == 2
    expect run_command("plan in --limit 0 --capacity 1000000").stdout.contains("capacity 1,000,000")
  })
}

// ## README.md's examples

const example: [u8] = embed "../example.csv"
const readme: [u8] = embed "../README.md"

test "the example gives the report that's in the README" with scenarios {
  scenarios.run(main, autostart: false, files: [("example.csv", example.utf8_lossy())], () => {
    report = run_command("suggest example.csv --limit 1/16").stdout
    indented =
      report.lines().map(line => if line.is_empty() { "" } else { "    {line}" }).join("\n")
    expect readme.contains("--limit 1/16\n{indented}\n\nThe limit")
  })
}

test "the example gives the plans that are in the README" with scenarios {
  (option, redirect) = each(("", ""), (" --csv", " 2> summary.txt"))
  scenarios.run(main, autostart: false, files: [("example.csv", example.utf8_lossy())], () => {
    command = "plan example.csv --limit 1/16 --capacity 1{option}"
    lines = run_command(command).stdout
    indented = lines.lines().map(line => if line.is_empty() { "" } else { "    {line}" }).join("\n")
    expect readme.contains("{command}{redirect}\n{indented}\n\n")
  })
}
